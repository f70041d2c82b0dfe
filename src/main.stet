// The command line, the files and the exit codes.
import cli
import csv
import io
import system
import ./draw { Draw }
import ./entrants
import ./limits
import ./names
import ./players { Player }
import ./report
import ./rows
import ./saved
import ./warnings

// A file is only ever replaced whole, while other runs wait, and is never removed.
claim never uses files except [io.read, io.update]

// Makes a reproducible draw for a knockout tournament.
type Command =
  | make(entrants: cli.File, Make)  // draw a CSV list with the columns name, club and seed
  | show(draw: cli.File)            // print a saved draw
  // take a player out of a saved draw, and revise it
  | withdraw(draw: cli.File, name: Text, Withdraw)

data Make {
  number: Int,      // any whole number, which decides the chance placements
  apart: Bool,      // keep clubmates apart in the later rounds too
  save: cli.File?,  // keep the draw in this new file, for show and withdraw
}

data Withdraw {
  reserve: Text?,  // bring this player in, in place of an unseeded one
  club: Text?,     // the reserve's club
} where club is none or reserve is not none, "--club needs --reserve"

Command is cli.Cli
Make is cli.Cli { number as "-n --number N", save as "-s --save DRAW" }
Withdraw is cli.Cli { reserve as "--reserve NAME", club as "--club CLUB" }

// What was asked can't be done with this list or draw.
data Refusal { message: Text }

// What a command prints, and the draw whose bracket is in it.
type Outcome {
  printout: Text,
  drawn: Draw,
  input_warnings: List<Text> = [],  // about what this command was given, and not the bracket
}
  claim @printout.ends_with(report.of_draw(@drawn))

fn shown(take drawn: Draw, take input_warnings: List<Text> = []) -> Outcome {
  Outcome { printout: report.of_draw(drawn), drawn, input_warnings }
}

fn make(list: cli.File, options: Make) -> Outcome {
  claim before draw.make(_, number) { number == options.number }
  claim before draw.make_apart(_, number) { options.apart and number == options.number }
  claim if succeeds { result.drawn.is_apart == options.apart }

  file = io.read(list.path())
  listing = entrants.read(file) catch e {
    reason = match e {
      entrants.ListError(mistake) => mistake.message()
      rows.RowsInQuotes(mistake) => mistake.message()
      csv.ParseError(mistake) => "line {mistake.line}: {mistake.kind.message()}"
    }

    fail Refusal { message: "{list.text()}: {reason}" }
  }

  drawn = if options.apart {
    draw.make_apart(listing.entrants, options.number) catch _ {
      limit = limits.max_players.with_commas()
      fail Refusal { message: "{list.text()}: --apart can draw at most {limit} players" }
    }
  } else {
    draw.make(listing.entrants, options.number)
  }

  if options.save is some(target) { save_new(target, drawn) }
  shown(drawn, warnings.about_list(listing.wrapped_rows))
}

// Saving the very same draw again is harmless, so a command can be repeated.
fn save_new(target: cli.File, drawn: Draw) {
  contents = saved.encode(drawn)
  io.update(target.path(), existing => {
    if existing is some(other) and other != contents {
      fail Refusal { message: "{target.text()} already holds something else, so nothing was saved" }
    }

    contents
  })
}

// Other runs wait while the file is being revised, so no withdrawal is lost.
fn withdraw(file: cli.File, name: Str, options: Withdraw) -> Outcome {
  // Nobody is withdrawn on a name that only looks like theirs.
  claim before Draw.without(_, leaver) { players.key(leaver.name) == players.key(name) }
  claim before Draw.with_reserve(_, leaver, _) { players.key(leaver.name) == players.key(name) }

  var outcome: Outcome? = none
  io.update(file.path(), existing => {
    before = load(file, existing else fail io.error(file.path(), :missing))
    leaver = before.player_named(name)

    // The reserve is read only now, so that a wrong name for the leaver is reported first.
    revised = if options.reserve is some(reserve) {
      withdraw_for_reserve(before, leaver, read_reserve(reserve, options.club else ""))
    } else {
      withdraw_alone(before, leaver)
    }

    outcome = revised
    saved.encode(revised.drawn)
  }) catch draw.WithdrawalError(reason) {
    fail Refusal { message: "can't withdraw {players.quoted(name)}: {reason.message()}" }
  }

  outcome else panic("the file was revised")
}

fn withdraw_alone(before: Draw, leaver: Player) -> Outcome {
  after = before.without(leaver)
  Outcome { printout: report.of_withdrawal(leaver, before, after), drawn: after }
}

fn withdraw_for_reserve(before: Draw, leaver: Player, entrant: Player) -> Outcome {
  proved require entrant.seed is none and names.has_no_blank(entrant)

  after = before.with_reserve(leaver, entrant)
  reserve = after.player_named(entrant.name)  // This has the draw's spelling of their club.
  Outcome {
    printout: report.of_withdrawal(leaver, before, after, reserve),
    input_warnings: warnings.about_reserve(reserve, after),
    drawn: after,
  }
}

fn read_reserve(name: Str, club: Str) -> Player {
  claim if succeeds { result.seed is none and names.has_no_blank(result) }

  // An argument that isn't UTF-8 arrives with escapes in it, which mustn't pass for a name.
  entrants.read_unseeded(system.raw_name_bytes(name), system.raw_name_bytes(club)) catch e {
    fail Refusal { message: "the reserve's {e.message}" }
  }
}

fn load(file: cli.File, contents: [u8]) -> Draw {
  saved.decode(contents) catch e {
    fail Refusal { message: "{file.text()} isn't a valid draw: {e.reason}" }
  }
}

fn run(command: Command) -> Outcome {
  match command {
    :make(list, options) => make(list, options)
    :show(file) => shown(load(file, io.read(file.path())))
    :withdraw(file, name, options) => withdraw(file, name, options)
  }
}

fn warn(outcome: Outcome) {
  claim every warning in outcome.input_warnings + warnings.about_bracket(outcome.drawn) {
    any io.print_error(line) returned _ { line.ends_with(warning) }
  }

  lines = outcome.input_warnings + warnings.about_bracket(outcome.drawn)
  for warning in lines { io.print_error("draw: warning: {warning}") }
}

fn report_error(exit_code: u8, message: Str) -> u8 {
  io.report(exit_code, "draw: {system.unquoted_line(message)}")
}

fn main() -> u8 {
  // No bracket is printed until its warnings have been.
  claim never uses Stdout except [io.with_stdout, cli.read, cli.report]
  claim before io.with_stdout(_) {
    any run(_) returned outcome { warn(outcome) returned _ }
  }

  command = cli.read<Command>("draw", reject_repeats: true) catch e { return cli.report(e) }
  outcome = run(command) catch e {
    return match e {
      Refusal(refusal) => report_error(1, refusal.message)
      io.Error(error) => report_error(2, error.unquoted())
    }
  }

  // The warnings go first, since a reader such as `head` can end the program in mid-bracket.
  warn(outcome)
  io.with_stdout(add => add(outcome.printout)) catch e {
    return report_error(3, "the command was carried out, but its output was lost: {e}")
  }

  0
}
