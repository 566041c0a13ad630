// The command. It reads a trust's records, and prints what the library makes of them.
import cli
import io
import json
import system
import time { Date }
import vacancy_chains { Problem, Records, Register }
import ./report

// Offers a land trust's vacant homes, and follows the chain of moves from each.
data Options {
  on: Date,  // the date that decides everyone's age, such as 2027-01-06
  command: Command,
}

type Command =
  | plan(file: cli.FileOrDash)   // print the chain of offers from each vacant home
  | next(file: cli.FileOrDash)   // print the offers to withdraw, and each chain's next step
  | needs(file: cli.FileOrDash)  // print each household's needs

Options is cli.Cli { on as "--on DATE", command as "COMMAND" }

fn load(file: cli.FileOrDash, on: Date) -> Register {
  source = io.reader_or_stdin(file.path()).read_all()
  Register(Records.from_json(source), on)
}

fn run(options: Options) -> Text {
  match options.command {
    :plan(file) => {
      trust = load(file, options.on)
      report.offers(trust, vacancy_chains.plan(trust))
    }
    :next(file) => {
      trust = load(file, options.on)
      report.next_steps(trust, vacancy_chains.plan(trust))
    }
    :needs(file) => report.needs(load(file, options.on))
  }
}

fn stop(exit_code: u8, message: Str) -> u8 {
  io.report(exit_code, "vacancy-chains: {system.unquoted_line(message)}")
}

fn main() -> u8 {
  options = cli.read<Options>("vacancy-chains") catch e { return cli.report(e) }
  output = run(options) catch e {
    return match e {
      json.Error(mistake) => stop(1, "{mistake}")
      Problem(problem) => stop(1, problem.text())
      io.Error(failure) => stop(2, "{failure}")
    }
  }

  io.with_stdout(print => print(output)) catch e { return stop(3, "the output is incomplete: {e}") }

  0
}
