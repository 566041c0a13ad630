// Calls the library on the example trust, and prints each move.
import time { Date }
import vacancy_chains { Records, Register }

const example: [u8] = embed "trust.json"

fn main() {
  date = Date.of(2027, 1, 6) else panic("that's a date")
  trust = Register(Records.from_json(example), date)
  for chain in vacancy_chains.plan(trust) {
    for link in chain.links {
      household = trust.entries[link.household].household
      hold = if link.held_for.is_empty() { "" } else { " (held)" }
      Console.print("{trust.homes[link.home].id}: {household.id}{hold}")
    }
  }
}
