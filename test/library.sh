#!/bin/sh
# Adds the library to a new project, as a user would, and calls it with records built in code.
set -eu

library=$(cd "$(dirname "$0")/.." && pwd)
scratch=$(mktemp -d)
trap 'rm -rf "$scratch"' EXIT

stet new "$scratch/caller" tool empty
cd "$scratch/caller"
stet add "$library" trust/vacancy_chains

cat > src/main.stet <<'END'
import time { Date }
import trust/vacancy_chains { Home, Household, Person, RecordedOffer, Records, Register, SharingRules }

fn day(text: Str) -> Date { Date.parse(text) else panic("that's a date") }

fn main() {
  lee = Household {
    id: "Lee",
    members: [Person { name: "Di", born: day("1990-05-01"), sex: :female }],
    waiting_since: day("2020-01-01"),
    max_monthly_cost: 1000,
  }
  records = Records {
    sharing: SharingRules { any_sex_under: 10, same_sex_under: 16 },
    homes: [Home { id: "A", bedrooms: 1, monthly_cost: 900, vacant: true }],
    households: [lee],
  }

  register = Register(records, day("2027-01-06"))
  link = vacancy_chains.plan(register)[0].links[0]
  Console.print("{register.homes[link.home].id}: {register.entries[link.household].household.id}")
  _ = Register(records, day("2019-01-01")) catch problem { Console.print(problem.text()) }

  offered = Household { ..lee, offer: RecordedOffer { home: "A" }, max_monthly_cost: 800 }
  trust = Register(Records { ..records, households: [offered] }, day("2027-01-06"))
  chains = vacancy_chains.plan(trust)
  for withdrawal in vacancy_chains.withdrawals(trust, chains) {
    Console.print("{trust.homes[withdrawal.home].id}: {withdrawal.reason.description}")
  }

  if vacancy_chains.next_step(chains[0]) is :nobody(home) { Console.print("{trust.homes[home].id}: nobody") }

  kay = Household { ..lee, id: "Kay", waiting_since: day("2025-01-01"), lives_in: "B" }
  homes = records.homes + [Home { id: "B", bedrooms: 1, monthly_cost: 900 }]
  for residents_first in [false, true] {
    mixed = Register(Records { ..records, residents_first, homes, households: [lee, kay] }, day("2027-01-06"))
    first = vacancy_chains.plan(mixed)[0].links[0]
    Console.print("residents first {residents_first}: {mixed.entries[first.household].household.id}")
  }

  // Kay frees B, which Roy may need if Ann doesn't leave D.
  roy = Household { ..lee, id: "Roy", waiting_since: day("2026-01-01") }
  movers = [Household { ..kay, offer: RecordedOffer { home: "A", accepted: true } }, Household { ..lee, id: "Ann", lives_in: "D" }]
  first_homes = [Home { ..homes[0], id: "C" }, Home { ..homes[1], id: "D" }]
  waiting = Register(Records { ..records, homes: first_homes + homes, households: [roy] + movers }, day("2027-01-06"))
  if vacancy_chains.next_step(vacancy_chains.plan(waiting)[1]) is :hold(hold) {
    Console.print("hold {waiting.homes[hold.home].id} for {waiting.entries[hold.held_for[0]].household.id}")
  }
}
END

stet run src/main.stet > out
diff - out <<'END'
A: Lee
household Lee starts waiting after the date of the plan
A: not eligible
A: nobody
residents first false: Lee
residents first true: Kay
hold B for Roy
END
