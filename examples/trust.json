{
  "sharing": {"any_sex_under": 10, "same_sex_under": 16},
  "max_spare_bedrooms": 0,
  "homes": [
    {"id": "4 Alder Close", "bedrooms": 4, "monthly_cost": 1150, "vacant": true},
    {"id": "9 Birch Row", "bedrooms": 3, "monthly_cost": 940.50},
    {"id": "2 Cedar Court", "bedrooms": 2, "monthly_cost": 780, "adaptations": ["step_free", "wheelchair"]}
  ],
  "households": [
    {
      "id": "Okafor", "lives_in": "9 Birch Row", "waiting_since": "2023-03-14", "max_monthly_cost": 1200,
      "members": [
        {"name": "Ada", "born": "1984-02-11", "partner": "Ben"},
        {"name": "Ben", "born": "1982-09-30", "partner": "Ada"},
        {"name": "Chi", "born": "2010-04-02", "sex": "female"},
        {"name": "Dayo", "born": "2013-07-19", "sex": "male"},
        {"name": "Efe", "born": "2019-12-05", "sex": "female"}
      ]
    },
    {
      "id": "Novak", "lives_in": "2 Cedar Court", "waiting_since": "2024-01-08", "max_monthly_cost": 1000,
      "members": [
        {"name": "Iva", "born": "1988-06-21"},
        {"name": "Jan", "born": "2015-03-03", "sex": "male"},
        {"name": "Katya", "born": "2018-10-27", "sex": "female"}
      ]
    },
    {
      "id": "Haddad", "waiting_since": "2025-05-20", "max_monthly_cost": 950,
      "members": [
        {"name": "Lina", "born": "1991-01-15"},
        {"name": "Omar", "born": "2020-08-09", "sex": "male", "needs_own_room": true},
        {"name": "Sami", "born": "2022-11-30", "sex": "male"}
      ]
    },
    {
      "id": "Brandt", "waiting_since": "2022-10-03", "max_monthly_cost": 850,
      "members": [
        {"name": "Mia", "born": "1995-04-18"},
        {"name": "Noah", "born": "2021-02-22", "sex": "male"},
        {"name": "Pia", "born": "2023-06-01", "sex": "female"}
      ]
    },
    {
      "id": "Reyes", "waiting_since": "2026-02-16", "max_monthly_cost": 800,
      "access_needs": ["step_free", "wheelchair"],
      "members": [
        {"name": "Rosa", "born": "1979-12-12"},
        {"name": "Teo", "born": "2012-05-25", "sex": "male"}
      ]
    }
  ]
}
