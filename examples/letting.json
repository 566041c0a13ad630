{
  "sharing": {"any_sex_under": 10, "same_sex_under": 16},
  "homes": [
    {"id": "1 Ash Lane", "bedrooms": 1, "monthly_cost": 500, "vacant": true},
    {"id": "2 Beech Way", "bedrooms": 1, "monthly_cost": 500, "adaptations": ["hoist"]},
    {"id": "3 Cherry Walk", "bedrooms": 1, "monthly_cost": 500, "vacant": true},
    {"id": "4 Damson Yard", "bedrooms": 1, "monthly_cost": 500, "adaptations": ["hoist"]}
  ],
  "households": [
    {
      "id": "Lee", "lives_in": "2 Beech Way", "waiting_since": "2020-03-02", "max_monthly_cost": 500,
      "members": [{"name": "Jo", "born": "1980-05-01"}],
      "offer": {"home": "1 Ash Lane"}
    },
    {
      "id": "Kay", "lives_in": "4 Damson Yard", "waiting_since": "2021-06-14", "max_monthly_cost": 500,
      "members": [{"name": "Al", "born": "1975-11-23"}],
      "offer": {"home": "3 Cherry Walk", "accepted": true}
    },
    {
      "id": "Zed", "waiting_since": "2022-09-05", "max_monthly_cost": 500,
      "members": [{"name": "Di", "born": "1992-02-17"}],
      "offer": {"home": "4 Damson Yard", "accepted": true}
    },
    {
      "id": "Roy", "waiting_since": "2027-01-04", "max_monthly_cost": 500,
      "access_needs": ["hoist"],
      "members": [{"name": "Ed", "born": "1968-08-30"}]
    }
  ]
}
