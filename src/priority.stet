// Who may be offered a home, and who comes first.
import ./promises { is_ahead, is_in_priority_order, may_have }
import ./records { Home }
import ./register { Entry, Register }

pub fn is_eligible(register: Register, entry: Entry, home: Home) -> Bool {
  spare = home.bedrooms - entry.bedrooms.size
  if spare < 0 or (register.max_spare_bedrooms is some(limit) and spare > limit) { return false }

  home.monthly_cost <= entry.household.max_monthly_cost
    and home.adaptations.has_all(entry.household.access_needs)
    and not entry.household.declined.has(home.id)
}

fn is_resident(entry: Entry) -> Bool { entry.household.lives_in is not none }

fn outranks(register: Register, a: Entry, b: Entry) -> Bool {
  // Need comes before residence, or an adapted home could go to a resident who doesn't need it.
  if a.need_rank != b.need_rank { return a.need_rank > b.need_rank }
  if register.residents_first and is_resident(a) != is_resident(b) { return is_resident(a) }
  a.household.waiting_since < b.household.waiting_since
}

// Whether one entry has a higher priority than another. A tie goes to the one that's listed first.
pub fn comes_before(register: Register, household: Size, rival: Size) -> Bool {
  proved require household < register.entries.size and rival < register.entries.size
  claim result == is_ahead(register, household, rival)

  a = register.entries[household]
  b = register.entries[rival]
  if household < rival { not outranks(register, b, a) } else { outranks(register, a, b) }
}

// Returns the position of the eligible entry with the highest priority, among those that are
// available. A tie goes to the one that's listed first.
pub fn next_in_line(register: Register, home: Size, is_available: [Bool]) -> Size? {
  proved require home < register.homes.size and is_available.size == register.entries.size
  claim if result is some(chosen) { may_have(register, chosen, home) and is_available[chosen] }
  claim every other in 0..register.entries.size {
    if may_have(register, other, home) and is_available[other] {
      result is some(chosen) and not is_ahead(register, other, chosen)
    }
  }

  var best: Size? = none
  for position, entry in register.entries {
    invariant if best is some(chosen) {
      chosen < position and may_have(register, chosen, home) and is_available[chosen]
    }

    invariant every other in 0..position {
      if may_have(register, other, home) and is_available[other] {
        best is some(chosen) and not is_ahead(register, other, chosen)
      }
    }

    if best is some(leader) and not outranks(register, entry, register.entries[leader]) { continue }

    if is_available[position] and is_eligible(register, entry, register.homes[home]) {
      best = position
    }
  }

  best
}

// Puts entries in order of priority. They have to come in the order listed, since that breaks ties.
pub fn by_priority(register: Register, households: [Size]) -> List<Size> {
  proved require every i, household in households {
    household < register.entries.size and every j in 0..i { households[j] < household }
  }

  claim every household: Size { result.has(household) == households.has(household) }
  claim is_in_priority_order(register, result)

  var line = copy households
  line.sort_with((a, b) => outranks(register, register.entries[a], register.entries[b]))

  // Nobody outranks anyone before them, and the sort is stable, so ties stay in the order listed.
  prove every household in line { household < register.entries.size }
  prove every i in 0..line.size {
    every j in 0..i {
      not outranks(register, register.entries[line[i]], register.entries[line[j]])
    }
  }

  prove every i in 0..line.size {
    every j in 0..i {
      outranks(register, register.entries[line[j]], register.entries[line[i]]) or line[j] < line[i]
    }
  }

  line
}
