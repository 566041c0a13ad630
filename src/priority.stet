// Who may be offered a home, and who comes first.
import ./records { Home, Household }
import ./register { Entry, Register }

pub fn is_eligible(register: Register, entry: Entry, home: Home) -> Bool {
  spare = home.bedrooms - entry.bedrooms.size
  if spare < 0 or (register.max_spare_bedrooms is some(limit) and spare > limit) { return false }

  home.monthly_cost <= entry.household.max_monthly_cost
    and home.adaptations.has_all(entry.household.access_needs)
    and not entry.household.declined.has(home.id)
}

// Compares two households that are eligible for the same home. It has every adaptation that either
// needs, so the one with more access needs is the one that would use more of it.
fn outranks(a: Household, b: Household) -> Bool {
  if a.access_needs.size != b.access_needs.size { return a.access_needs.size > b.access_needs.size }
  a.waiting_since < b.waiting_since
}

// Returns the position of the eligible entry with the highest priority, among those whose position
// passes `is_available`. A tie goes to the one that's listed first.
pub fn next_in_line(register: Register, home: Home, is_available: pure fn(Size) -> Bool) -> Size? {
  var best: Size? = none
  for position, entry in register.entries {
    if best is some(leader) and not outranks(entry.household, register.entries[leader].household) {
      continue
    }

    if is_available(position) and is_eligible(register, entry, home) { best = position }
  }

  best
}
