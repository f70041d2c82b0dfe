// The command line, the files and the exit codes.
import cli
import csv
import io
import system
import ./draw
import ./entrants
import ./report

// Makes a reproducible draw for a knockout tournament.
type Command =
  | make(entrants: cli.File, Make)  // draw a CSV list with the columns name, club and seed

data Make {
  number: Int,  // any whole number, which decides the chance placements
}

Command is cli.Cli
Make is cli.Cli { number as "-n --number N" }

// What was asked can't be done with this list or draw.
data Refusal { message: Text }

fn make(list: cli.File, options: Make) -> Text {
  file = io.read(list.path())
  field = entrants.read(file) catch e {
    reason = match e {
      entrants.ListError(mistake) => mistake.message()
      csv.ParseError(mistake) => "line {mistake.line}: {mistake.kind.message()}"
    }

    fail Refusal { message: "{list.text()}: {reason}" }
  }

  report.of_draw(draw.make(field, options.number))
}

fn run(command: Command) -> Text {
  match command {
    :make(list, options) => make(list, options)
  }
}

fn report_error(exit_code: u8, message: Str) -> u8 {
  io.report(exit_code, "draw: {system.unquoted_line(message)}")
}

fn main() -> u8 {
  command = cli.read<Command>("draw", reject_repeats: true) catch e { return cli.report(e) }
  output = run(command) catch e {
    return match e {
      Refusal(refusal) => report_error(1, refusal.message)
      io.Error(error) => report_error(2, error.unquoted())
    }
  }

  io.with_stdout(add => add(output)) catch e {
    return report_error(3, "the command was carried out, but its output was lost: {e}")
  }

  0
}
