// The small trusts that tests generate, and the histories of their lettings.
import ./chains { plan }
import ./records { Adaptation, Home, Household, Money, RecordedOffer, Records }
import ./register { Register }
import ./samples { adapted, applicant, date, needing, occupied, records_of, today, vacant }
import ./sharing_model { PersonSketch, RulesSketch, family }

// Each has few values, so that households often compete and tie.
type Few = Int where 0 <= it <= 2
type FamilySize = Int where 1 <= it <= 5
type Access = standard | also_standard | step_free | sensory | both

data HomeSketch { size: Few, cost: Few, access: Access }

data HouseholdSketch {
  people: [PersonSketch; 5],
  size: FamilySize,
  limit: Few,
  access: Access,
  wait: Few,
  declined: Few?,
}

// A trust with families, costs, sizes and a few access needs, and no recorded offer.
pub data Trust {
  vacancies: [HomeSketch; 3],
  vacancy_count: Few,
  residents: [(HomeSketch, HouseholdSketch); 8],
  applicants: [HouseholdSketch; 3],
  sharing: RulesSketch,
  residents_first: Bool,
  max_spare_bedrooms: Few?,
  is_listed_backward: Bool,
}

table adaptations(access: Access) -> List<Adaptation> {
  :standard or :also_standard => []
  :step_free                  => [:step_free]
  :sensory                    => [:sensory]
  :both                       => [:step_free, :sensory]
}

fn HomeSketch.home(self, number: Int) -> Home {
  home = occupied("home {number}", @size + 1, Money.units(@cost * 100))
  adapted(home, adaptations(@access))
}

fn HouseholdSketch.household(self, number: Int) -> Household {
  household = applicant("household {number}", 2020 - @wait)

  // A younger partner would be refused, so one turns 16 today.
  var members = family(@people[..@size])
  for edit person in members {
    if person.partner is not none { person.born = min(person.born, date("2011-01-06")) }
  }

  first_born = members.map(person => person.born).min() else panic("it has a member")
  Household {
    ..needing(household, adaptations(@access)),
    members,
    waiting_since: max(household.waiting_since, first_born),  // An earlier date would be refused.
    max_monthly_cost: Money.units((@limit + 1) * 100 - 1),
    declined: if @declined is some(home) { Set.of(["home {home}"]) } else { Set() },
  }
}

pub fn Trust.records(self) -> Records {
  var homes = List<Home>(), households = List<Household>()
  for sketch in @vacancies[..@vacancy_count + 1] {
    homes.push(Home { ..sketch.home(homes.size), vacant: true })
  }

  for (home_sketch, sketch) in @residents {
    home = home_sketch.home(homes.size)
    households.push(Household { ..sketch.household(households.size), lives_in: home.id })
    homes.push(home)
  }

  for sketch in @applicants { households.push(sketch.household(households.size)) }
  if @is_listed_backward {
    homes.reverse()
    households.reverse()
  }

  // Ages that are the wrong way round would be refused.
  var sharing = @sharing.rules()
  if sharing.any_sex_under > sharing.same_sex_under {
    swap(edit sharing.any_sex_under, edit sharing.same_sex_under)
  }

  Records {
    sharing,
    residents_first: @residents_first,
    max_spare_bedrooms: @max_spare_bedrooms,
    homes,
    households,
  }
}

// A trust in which access alone decides who's eligible. Its occupied homes have more adaptations
// than its vacant ones, so households in need often depend on moves, in several chains.
pub data AdaptedTrust {
  vacancies: [[Adaptation?; 2]; 3],
  // Each has the one adaptation that its home lacks, if any, and then its household.
  residents: [(Adaptation?, NeedsSketch); 6],
  applicants: [NeedsSketch; 4],
  residents_first: Bool,
}

data NeedsSketch { needs: [Adaptation; 2], count: Few, wait: Few }

fn NeedsSketch.household(self, number: Int) -> Household {
  needing(applicant("household {number}", 2020 - @wait), @needs[..@count])
}

pub fn AdaptedTrust.records(self) -> Records {
  var homes = List<Home>(), households = List<Household>()
  for sketch in @vacancies {
    homes.push(adapted(vacant("home {homes.size}"), sketch.filter_map(adaptation => adaptation)))
  }

  for (lacking, sketch) in @residents {
    home = adapted(occupied("home {homes.size}"), Adaptation.all.filter(other => other != lacking))
    households.push(Household { ..sketch.household(households.size), lives_in: home.id })
    homes.push(home)
  }

  for sketch in @applicants { households.push(sketch.household(households.size)) }
  Records { ..records_of(homes, households), residents_first: @residents_first }
}

type Need = Int where 0 <= it <= 2
type Progress = Int where 0 <= it <= 6

data LinkSketch { adaptations: [Bool; 3], wait: Need }

// A trust whose chains were offered to households with no access need, before several with one
// joined the list. So many offers are contested at once.
pub data ContestedTrust {
  // Each has three homes, and counts the offers and answers that are recorded for them.
  chains: [([LinkSketch; 3], Progress); 3],
  latecomers: [(Need, Need)?; 5],
  is_listed_backward: Bool,
}

const contested_needs: List<Adaptation> = [:hoist, :wheelchair, :sensory]

pub fn ContestedTrust.records(self) -> Records {
  var homes = List<Home>(), households = List<Household>()
  for (links, progress) in @chains {
    for at, link in links {
      id = "home {homes.size}"
      adaptations =
        Set.of([0, 1, 2].filter(need => link.adaptations[need]).map(need => contested_needs[need]))
      homes.push(Home { ..occupied(id), adaptations, vacant: at == 0 })

      var household = applicant("household {households.size}", 2020 - link.wait)
      if at < 2 { household.lives_in = "home {homes.size}" }
      if progress > 2 * at {
        household.offer = RecordedOffer { home: id, accepted: progress > 2 * at + 1 }
      }

      households.push(household)
    }
  }

  for (need, wait) in @latecomers.filter_map(latecomer => latecomer) {
    households.push(needing(applicant("household {households.size}", 2020 - wait), [
      contested_needs[need],
    ]))
  }

  if @is_listed_backward { households.reverse() }
  records_of(homes, households)
}

pub type Choice = Int where 0 <= it <= 10

// A change that staff make to the records. Each choice counts round the things that there are.
type Event =
  | advance(chain: Choice, count: Choice)  // A few offers and answers are recorded in turn.
  | refuse(household: Choice)
  | stray_offer(household: Choice, home: Choice, accepted: Bool)

// What has happened so far in the lettings of a Trust or an AdaptedTrust.
pub data History {
  events: [Event; 6],
  // These households only join the list after the events, so the offers may have passed them over.
  latecomers: [Choice?; 3],
}

// Records the offer at a chain's first link that isn't accepted, or else a yes to it.
fn advance(edit records: Records, chain: Int) {
  chains = plan(Register(records, today()))
  link = chains[chain % chains.size].links.first_where(link => link.status != :accepted) else return
  record(edit records, link.household, link.home, link.status == :unanswered)
}

// Records an offer, and removes any other of that home.
pub fn record(edit records: Records, household: Int, home: Int, accepted: Bool) {
  id = records.homes[home].id
  for edit other in records.households {
    if other.offer?.home == id { other.offer = none }
  }

  records.households[household].offer = RecordedOffer { home: id, accepted }
}

pub fn History.apply(self, start: Records) -> Records {
  var records = copy start
  latecomers = List
    .filled_by(start.households.size, at => at)
    .filter(at => @latecomers.any(late => late == at))
  for at in reverse latecomers { _ = records.households.remove(at) }

  size = records.households.size
  for event in @events {
    match event {
      :advance(chain, count) => for _ in 0..=count % 6 { advance(edit records, chain) }
      :refuse(choice) => {
        edit household = records.households[choice % size]
        if household.offer.take() is some(offer) { household.declined.add(offer.home) }
      }
      :stray_offer(household, home, accepted) =>
        record(edit records, household % size, home % records.homes.size, accepted)
    }
  }

  for at in latecomers { records.households.insert(at, start.households[at]) }
  records
}
