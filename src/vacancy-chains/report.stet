// Describes needs and plans as text for staff.
import unicode
import vacancy_chains { Bedroom, Chain, Link, Register, Step }

pub fn needs(register: Register) -> Text {
  var rows: List<List<Text>> = [["Household", "Waiting since", "Can pay", "Access", "Bedrooms"]]
  for entry in register.entries {
    household = entry.household
    access = household.access_needs.map(need => need.name).join(", ")
    rows.push([
      household.id,
      "{household.waiting_since}",
      "{household.max_monthly_cost}",
      if access.is_empty() { "-" } else { access },
      "{entry.bedrooms.size}: {entry.bedrooms.map(sleepers).join(", ")}",
    ])
  }

  "Needs on {register.date}\n\n" + unicode.format_table(rows, [:left, :left, :right])
}

fn sleepers(bedroom: Bedroom) -> Text {
  match bedroom {
    :single(person) => person.name
    :shared(elder, younger) => "{elder.name} + {younger.name}"
  }
}

fn withdrawal_lines(register: Register, plan: [Chain]) -> Text {
  lines = vacancy_chains.withdrawals(register, plan).map(withdrawal => {
    home = register.homes[withdrawal.home].id
    household = register.entries[withdrawal.household].household.id
    "Withdraw {home} from {household}: {withdrawal.reason.description}\n"
  })

  if lines.is_empty() { "" } else { "\n" + lines.join("") }
}

pub fn offers(register: Register, plan: [Chain]) -> Text {
  var text = "Offers on {register.date}\n" + withdrawal_lines(register, plan)
  if plan.is_empty() { text.add("\nNo home is vacant.\n") }
  for index, chain in plan {
    text.add("\nChain {index + 1} houses {chain.links.size.with_noun("household", "households")}\n")
    if not chain.links.is_empty() { text.add(link_table(register, chain.links)) }
    for link in chain.links { text.add(hold_line(register, link.home, link.held_for)) }

    if chain.unfilled is some(home) {
      text.add(hold_line(register, home, chain.unfilled_held_for))
      text.add(
        "{register.homes[home].id} is left empty: no eligible household is without an offer.\n"
      )
    }
  }

  text
}

fn link_table(register: Register, links: [Link]) -> Text {
  var rows: List<List<Text>> = [["Home", "Offered to", "Moving from", "Fallback"]]
  for link in links {
    household = register.entries[link.household].household
    rows.push([
      register.homes[link.home].id,
      household.id,
      household.lives_in else "-",
      link.fallback.map(position => register.entries[position].household.id) else "-",
    ])
  }

  unicode.format_table(rows, [])
}

fn hold_line(register: Register, home: Size, held_for: [Size]) -> Text {
  if held_for.is_empty() { return "" }

  households = names(register, held_for)
  "Hold {register.homes[home].id} until these are sure of their own offers: {households}\n"
}

fn names(register: Register, households: [Size]) -> Text {
  households.map(position => register.entries[position].household.id).join(", ")
}

pub fn next_steps(register: Register, plan: [Chain]) -> Text {
  var text = "Next steps on {register.date}\n" + withdrawal_lines(register, plan) + "\n"
  if plan.is_empty() { text.add("No home is vacant.\n") }
  for index, chain in plan {
    text.add("Chain {index + 1}: {instruction(register, vacancy_chains.next_step(chain))}\n")
  }

  text
}

fn instruction(register: Register, step: Step) -> Text {
  homes = register.homes
  entries = register.entries
  match step {
    :offer(link) => "offer {homes[link.home].id} to {entries[link.household].household.id}"
    :wait(link) =>
      "wait for {entries[link.household].household.id} to answer on {homes[link.home].id}"
    :hold(hold) => "hold {homes[hold.home].id} for {names(register, hold.held_for)}"
    :nobody(home) => "nobody to offer {homes[home].id} to"
    :all_accepted => "all accepted"
  }
}
