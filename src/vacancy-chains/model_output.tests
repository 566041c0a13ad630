// Compares what the command prints with the model's offers, written out apart from report.stet.
import vacancy_chains { Records }
import server/scenarios
import ./main { output_of }
import ../model { Offer, empty_home_held_for, model_offers, model_withdrawals }
import ../trusts { AdaptedTrust, History, Trust }

fn expected_withdrawals(records: Records) -> List<Text> {
  lines = model_withdrawals(records).map(withdrawal => "Withdraw {withdrawal}")
  if lines.is_empty() { [] } else { [""] + lines }
}

// The lines that `plan` should print, from the model's offers, with one space between columns.
fn expected_lines(records: Records) -> List<Text> {
  offers = model_offers(records)
  var lines: List<Text> = ["Offers on 2027-01-06"] + expected_withdrawals(records)
  for number, vacancy in records.homes.filter(home => home.vacant) {
    moves = offers.filter(offer => offer.chain == number)
    noun = if moves.size == 1 { "household" } else { "households" }
    lines.append(["", "Chain {number + 1} houses {moves.size} {noun}"])
    if not moves.is_empty() { lines.push("Home Offered to Moving from Fallback") }

    var empty: Text? = vacancy.id
    for move in moves {
      empty = records.households.first_where(household => household.id == move.household)?.lives_in
      lines.push("{move.home} {move.household} {empty else "-"} {move.fallback else "-"}")
    }

    for move in moves.filter(move => not move.held_for.is_empty()) {
      lines.push(
        "Hold {move.home} until these are sure of their own offers: {move.held_for.join(", ")}"
      )
    }

    if empty is some(home) {
      held_for = empty_home_held_for(records, offers, number, home)
      if not held_for.is_empty() {
        lines.push("Hold {home} until these are sure of their own offers: {held_for.join(", ")}")
      }

      lines.push("{home} is left empty: no eligible household is without an offer.")
    }
  }

  lines
}

fn empty_step(records: Records, offers: [Offer], chain: Int, home: Str) -> Text {
  held_for = empty_home_held_for(records, offers, chain, home).join(", ")
  if held_for.is_empty() { "nobody to offer {home} to" } else { "hold {home} for {held_for}" }
}

// The lines that `next` should print, from the model's offers.
fn expected_steps(records: Records) -> List<Text> {
  offers = model_offers(records)
  var lines: List<Text> = ["Next steps on 2027-01-06"] + expected_withdrawals(records) + [""]
  for number, vacancy in records.homes.filter(home => home.vacant) {
    var step = empty_step(records, offers, number, vacancy.id)
    for move in offers.filter(offer => offer.chain == number) {
      left = records.households.first_where(household => household.id == move.household)?.lives_in
      step = match move.status {
        :accepted => left.map(home => empty_step(records, offers, number, home)) else "all accepted"
        :unanswered => "wait for {move.household} to answer on {move.home}"
        :proposed if move.held_for.is_empty() => "offer {move.home} to {move.household}"
        :proposed => "hold {move.home} for {move.held_for.join(", ")}"
      }

      if move.status != :accepted { break }
    }

    lines.push("Chain {number + 1}: {step}")
  }

  lines
}

test "plan prints the model's offers, from a generated trust's JSON" (
  trust: Trust,
  adapted_trust: AdaptedTrust,
) with scenarios {
  records = each(trust.records(), adapted_trust.records())
  expect output_of("plan", records).lines().map(line => line.words().list().join(" "))
    == expected_lines(records)
}

test "plan and next print what the model does, partway through a letting" (
  trust: Trust,
  adapted_trust: AdaptedTrust,
  history: History,
) with scenarios {
  records = history.apply(each(trust.records(), adapted_trust.records()))
  expect output_of("plan", records).lines().map(line => line.words().list().join(" "))
    == expected_lines(records)
  expect output_of("next", records) == expected_steps(records).join("\n") + "\n"
}
