// team-bonus PLANT WEEK [--json]
//
// Reads the plant's and the week's records, and prints the week's bonus statement.
import cli
import io
import json { Json }
import system
import team_bonus { Plant, Problem, TooLarge, Week }

// Works out a week's team bonuses, and each worker's share.
data Options {
  plant: cli.File,  // the bonus scheme, teams and standard minutes, in JSON
  week: cli.File,   // the week's vehicles, attendance, stoppages and defects, in JSON
  is_json: Bool,    // print the statement as JSON, for another program
}

Options is cli.Cli { plant as "PLANT", week as "WEEK", is_json as "--json" }

// Each case holds the message for the user.
type Failure = refused(Text) | read_failed(Text) | write_failed(Text)

// Unknown fields are refused, since a misspelled "stoppages" would otherwise excuse nothing.
fn read_records<T: Json + Owned>(file: cli.File) -> T {
  contents = io.read(file.path()) catch e { fail Failure.read_failed("{e}") }
  json.decode_strict<T>(contents) catch e { fail Failure.refused("{file}: {e.public_message()}") }
}

fn run(options: Options) {
  plant = read_records<Plant>(options.plant)
  week = read_records<Week>(options.week)
  statement = team_bonus.calculate(plant, week) catch e {
    fail Failure.refused(match e {
      Problem(problem) => problem.text()
      TooLarge(_) => "a count, a standard or a rate is too large to calculate with"
    })
  }

  output = if options.is_json {
    json.pretty(json.encode(statement)) + "\n"
  } else {
    team_bonus.explain(statement)
  }

  io.with_stdout(add => add(output)) catch e {
    fail Failure.write_failed("the output is incomplete: {e.text()}")
  }
}

fn report_error(exit_code: u8, message: Str) -> u8 {
  io.report(exit_code, "team-bonus: {system.unquoted_line(message)}")
}

fn main() -> u8 {
  options = cli.read<Options>("team-bonus") catch e { return cli.report(e) }
  run(options) catch failure {
    return match failure {
      :refused(message) => report_error(1, message)
      :read_failed(message) => report_error(2, message)
      :write_failed(message) => report_error(3, message)
    }
  }

  0
}
