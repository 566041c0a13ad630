// Runs the real main on a simulated machine, for the tests in this folder.
import server/scenarios { CommandResult, run_command }

pub const example: Str = embed "../../examples/trust.json"

// Runs the command on a new machine, whose only file is the example.
pub fn run_tool(arguments: Str, input: Str = "") -> CommandResult {
  var outcome = CommandResult {}
  scenarios.run(main, autostart: false, files: [("trust.json", example)], () => {
    outcome = run_command(arguments, input: input)
  })

  outcome
}

// What a command prints for the records. It has to succeed, and report no error.
pub fn output_of(command: Str, records: Records, on: Str = "2027-01-06") -> Text {
  outcome = run_tool("{command} - --on {on}", json.encode(records))
  expect outcome.exit_code == 0 and outcome.stderr == ""
  outcome.stdout
}

// What `next` should print for these steps, after any withdrawals.
pub fn steps(chains: [Text], withdrawn: [Text] = [], on: Str = "2027-01-06") -> Text {
  var text = "Next steps on {on}\n\n"
  if not withdrawn.is_empty() { text.add(withdrawn.join("\n") + "\n\n") }
  text + chains.join("\n") + "\n"
}

test "a missing file or a bad date exits with 2" with scenarios {
  expect run_tool("plan x --on 2027-01-06")
    == CommandResult { exit_code: 2, stderr: "vacancy-chains: \"x\": no such file or folder\n" }
  expect run_tool("plan trust.json").exit_code == 2
  expect run_tool(each("next x --on 2027-01-06", "next trust.json")).exit_code == 2
  expect run_tool("plan trust.json --on 2027-02-30").exit_code == 2
}

test "damaged records are planned or refused, with no panic" (position: u16, new_byte: u8?) {
  var input = copy example.bytes
  index = Int(position) % input.size
  if new_byte is some(byte) { input[index] = byte } else { input.truncate(index) }
  date = Date.of(2027, 1, 6) else panic("that's a date")
  trust = Register(Records.from_json(input), date) catch _ { return }
  expect report.offers(trust, vacancy_chains.plan(trust)).starts_with("Offers on 2027-01-06\n")
}
