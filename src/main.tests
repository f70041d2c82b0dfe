// These tests run the real main on a simulated machine.
import random
import server/scenarios {
  CommandResult, check_all_or_nothing, check_concurrent, read_file, run_command, write_file,
}
import ./harness { failure, refused_withdrawal, with_draw, with_list }
import ./model { six }

// A change to these files means that draws which were already published can't be reproduced.
const six_drawn: Str = embed "../test/published/six.out"
const six_revised: Str = embed "../test/published/six-without-ann.out"

test "make prints the bracket for its number" with scenarios {
  with_list(six, () => {
    expect run_command("make list.csv --number 42") == CommandResult { stdout: six_drawn }
  })
}

test "make draws by the very number that it's given" (number: Int) with scenarios {
  expected = report.of_draw(draw.make(entrants.read(six).entrants, number))
  with_list(six, () => {
    expect run_command("make list.csv --number {number}") == CommandResult { stdout: expected }
  })
}

test "make --apart draws by the very number that it's given" (number: Int) with scenarios {
  expected = report.of_draw(draw.make_apart(entrants.read(six).entrants, number))
  expect expected.starts_with("Draw number {number}, clubs apart: 6 players, 3 seeds, 2 byes\n")
  with_list(six, () => {
    expect run_command("make list.csv -n {number} --apart") == CommandResult { stdout: expected }
  })
}

test "the order of the list doesn't affect the draw" (order: Int) with scenarios {
  var rows = six.lines(), rng = random.new(order)
  rng.shuffle(edit rows[1..])
  with_list(six, () => {
    write_file("shuffled.csv", rows.join("\n"))
    expect run_command("make shuffled.csv -n 42") == CommandResult { stdout: six_drawn }
  })
}

test "unavoidable clashes are reported" with scenarios {
  with_list(six, () => {
    // Only a bye for Bo or Cy would part them, and that belongs to the seed.
    write_file("three.csv", "name,club,seed\nAl,East,1\nBo,West,2\nCy,west,\n")
    expect run_command("make three.csv -n 1").stdout
      .ends_with("\nUnavoidable club clashes in the first round:\n  Match 2: Bo v Cy (West)\n")
  })
}

test "make says what's wrong with its input" with scenarios {
  with_list(six, () => {
    write_file("tie.csv", "name,club,seed\nAl,,1\nBo,,1\n")
    write_file("short.csv", "name,club,seed\nAl\n")
    expect run_command("make tie.csv -n 1")
      == failure(1, "tie.csv: line 3: this seed is also on line 2")
    expect run_command("make short.csv -n 1")
      == failure(1, "short.csv: line 2: a row has a different number of cells than the header")
    expect run_command("make x -n 1") == failure(2, "x: no such file or folder")
    expect run_command("make list.csv").exit_code == 2
    expect run_command("make list.csv -n 1.5").exit_code == 2
  })
}

test "a mistake's line number counts wrapped rows and blank lines" with scenarios {
  with_list("name,club,seed\n\"Al\nAmes\",,1\n\nBo,,1\n", () => {
    expect run_command("make list.csv --number 1")
      == failure(1, "list.csv: line 5: this seed is also on line 2")
  })
}

const make_six = "make list.csv -n 42 --save d.json"

test "show prints the draw that make saved" with scenarios {
  with_list(six, () => {
    expect run_command(make_six) == CommandResult { stdout: six_drawn }
    expect run_command("show d.json") == CommandResult { stdout: six_drawn }
  })
}

test "make can be repeated, but replaces neither another draw nor the list" with scenarios {
  with_list(six, () => {
    _ = run_command(make_six)
    expect run_command(make_six) == CommandResult { stdout: six_drawn }
    target = each("d.json", "list.csv")
    before = read_file(target)
    expect run_command("make list.csv -n 43 --save {target}")
      == failure(1, "{target} already holds something else, so nothing was saved")
    expect read_file(target) == before
  })
}

test "a saved draw that was edited to break a rule is refused" with scenarios {
  with_list(six, () => {
    _ = run_command(make_six)
    file = read_file("d.json") else panic("it was saved")
    write_file("d.json", file.replace("Eli Fox", "Ann Lee"))
    expect run_command("show d.json")
      == failure(1, "d.json isn't a valid draw: a name is in it twice")
    expect run_command("show list.csv").exit_code == 1
  })
}

// Returns a saved draw with these players in its matches, two by two.
fn edited_draw(entries: [(Str, Str)], withdrawn: Str = "", number: Int = 1) -> Text {
  lines = entries.map(((name, club)) => "\{\"name\": \"{name}\", \"club\": \"{club}\"}")
  matches = lines.chunks(2).map(pair => "\{\"first\": {pair[0]}, \"second\": {pair[1]}}")
  "\{\"number\": {number}, \"withdrawn\": [{withdrawn}], \"matches\": [{matches.join(", ")}]}"
}

test "clubmates in an edited draw are clubmates however their club is spelled" with scenarios {
  spelling = each("north", " North", "NO\u{ad}RTH")
  with_list(six, () => {
    write_file("d.json", edited_draw([("Bo", spelling), ("Al", "North")]))
    expect run_command("show d.json").stdout
      .ends_with("\nUnavoidable club clashes in the first round:\n  Match 1: Bo v Al (North)\n")

    write_file("d.json", edited_draw([("Al", "North"), ("Bo", spelling), ("Cy", "X"), ("Di", "Y")]))
    expect run_command("show d.json")
      == failure(1, "d.json isn't a valid draw: clubmates meet who could be kept apart")

    // These clashes would look avoidable if there were two clubs.
    write_file("d.json", edited_draw([
      ("Al", "North"),
      ("Bo", "North"),
      ("Cy", spelling),
      ("Di", spelling),
    ]))
    expect run_command("show d.json").stdout
      .ends_with("  Match 1: Al v Bo (North)\n  Match 2: Cy v Di (North)\n")

    // This one keeps the rules, and a withdrawal has to keep Al and Bo apart.
    write_file("d.json", edited_draw([("Al", "North"), ("Cy", "X"), ("Bo", spelling), ("Di", "X")]))
    revised = run_command("withdraw d.json Di").stdout
    expect revised.contains("Bo (North)")
    expect revised.ends_with("\nNo clubmates meet in the first round.\n")
  })
}

const retyped_shown: Str = embed "../test/published/retyped-clubs.out"

test "an edited draw is printed with the clubs that a list would give" with scenarios {
  entries = [("Al", "North"), ("Cy", " "), ("Bo", "north"), ("Di", "West")]
  with_draw(edited_draw(entries, number: 4), () => {
    expect run_command("show d.json") == CommandResult { stdout: retyped_shown }
  })
}

test "an edited draw can't have a player both in it and withdrawn" with scenarios {
  withdrawn = each(`"Al"`, `"Eve", " AL"`, `"Eve", "eve"`)
  command = each("show d.json", "withdraw d.json Al")
  with_list(six, () => {
    entries = [("Al", "W"), ("Bo", "X"), ("Cy", "Y"), ("Di", "Z")]
    write_file("d.json", edited_draw(entries, withdrawn))
    expect run_command(command) == failure(1, "d.json isn't a valid draw: a name is in it twice")
  })
}

test "in an edited draw, a blank club is no club, and a blank name is refused" with scenarios {
  with_list(six, () => {
    write_file("d.json", edited_draw([("Al", " "), ("Bo", " ")]))
    expect run_command("show d.json").stdout.ends_with("\nNo clubmates meet in the first round.\n")

    write_file("d.json", edited_draw([("Al", "X"), (" ", "Y")]))
    expect run_command("show d.json") == failure(1, "d.json isn't a valid draw: a name is blank")
  })
}

test "a draw is saved whole or not at all" with scenarios {
  with_list(six, () => check_all_or_nothing(make_six, reads: ["show d.json"]))
}

test "of two draws saved to one file at once, only one is kept and printed" with scenarios {
  with_list(six, () => check_concurrent(make_six, "make list.csv -n 43 --save d.json"))
}

test "withdraw lists the changes, and saves the revised draw" with scenarios {
  with_list(six, () => {
    _ = run_command(make_six)
    expect run_command("withdraw d.json 'ann  LEE'") == CommandResult { stdout: six_revised }
    shown = run_command("show d.json").stdout
    expect shown.starts_with("Draw number 42: 5 players") and six_revised.ends_with(shown)
    expect run_command(make_six).exit_code == 1  // That would undo the withdrawal.
    expect run_command("withdraw d.json 'Eli Fox'").stdout
      .starts_with("Eli Fox (South) has withdrawn.\nThe bracket is now half the size")
  })
}

test "a withdrawal that's refused changes nothing" with scenarios {
  with_list(six, () => {
    write_file("three.csv", "name,club,seed\nAl,,\nBo,,\nCy,,\n")
    _ = run_command("make three.csv -n 1 --save d.json")
    expect run_command("withdraw d.json Al").exit_code == 0
    before = read_file("d.json")
    expect run_command("withdraw d.json Al")
      == refused_withdrawal("Al", "they have already withdrawn")
    expect run_command("withdraw d.json Di")
      == refused_withdrawal("Di", "nobody in the draw has that name")
    expect run_command("withdraw d.json Bo")
      == refused_withdrawal("Bo", "only two players are left, so the other wins without playing")
    expect read_file("d.json") == before
    expect run_command("withdraw x Al") == failure(2, "x: no such file or folder")
    expect read_file("x") is none
  })
}

test "a withdrawal is saved whole or not at all" with scenarios {
  with_list(six, () => {
    _ = run_command(make_six)
    check_all_or_nothing("withdraw d.json 'Ann Lee'", reads: ["show d.json"])
  })
}

test "a withdrawal and another command at once act as if they took turns" with scenarios {
  other = each("withdraw d.json 'Eli Fox'", "withdraw d.json 'Ann Lee'", "show d.json", make_six)
  with_list(six, () => {
    _ = run_command(make_six)
    check_concurrent("withdraw d.json 'Ann Lee'", other)
  })
}

test "an entrant whose name is (bye) isn't printed as a bye" with scenarios {
  with_list(six, () => {
    write_file("padded.csv", "name,club,seed\nAl,,1\nBo,,2\nCy,,\n(bye),,\n")
    printout = run_command("make padded.csv -n 1").stdout
    expect printout.starts_with("Draw number 1: 4 players, 2 seeds, 0 byes\n")
    expect not printout.contains(" (bye) ─")
  })
}

test "a saved draw remembers --apart, even after a withdrawal" with scenarios {
  with_list(six, () => {
    made = run_command("{make_six} --apart")
    expect run_command("show d.json") == made and run_command("{make_six} --apart") == made
    revised = run_command("withdraw d.json 'Ann Lee'").stdout
    shown = run_command("show d.json").stdout
    expect shown.starts_with("Draw number 42, clubs apart: 5 players") and revised.ends_with(shown)
  })
}

test "neither kind of draw is saved over the other, even if their brackets agree" with scenarios {
  (first, second) = each(("", "--apart"), ("--apart", ""))
  with_list(six, () => {
    write_file("two.csv", "name,club,seed\nAl,,1\nBo,,2\n")
    expect run_command("make two.csv -n 1 --save d.json {first}").exit_code == 0
    before = read_file("d.json")
    expect run_command("make two.csv -n 1 --save d.json {second}")
      == failure(1, "d.json already holds something else, so nothing was saved")
    expect read_file("d.json") == before
  })
}

test "of the two kinds of draw saved to one file at once, only one is kept" with scenarios {
  with_list(six, () => check_concurrent(make_six, "{make_six} --apart"))
}

test "only --apart refuses more than 1,024 players" with scenarios {
  rows = List.filled_by(1025, at => "P{at + 1},,\n")
  with_list(six, () => {
    write_file("many.csv", "name,club,seed\n{rows.join("")}")
    expect run_command("make many.csv --number 1 --apart --save d.json")
      == failure(1, "many.csv: --apart can draw at most 1,024 players")
    expect read_file("d.json") is none
    expect run_command("make many.csv --number 1").exit_code == 0
  })
}

test "the order of the list doesn't affect an --apart draw" (number: Int) with scenarios {
  var rows = List.filled_by(20, at => "P{at},C{at * at % 7},{if at < 5 { "{at + 1}" } else { "" }}")
  var rng = random.new(number)
  with_list(six, () => {
    write_file("sorted.csv", "name,club,seed\n{rows.join("\n")}")
    rng.shuffle(edit rows)
    write_file("shuffled.csv", "name,club,seed\n{rows.join("\n")}")
    made = run_command("make sorted.csv -n {number} --apart")
    expect made.exit_code == 0 and run_command("make shuffled.csv -n {number} --apart") == made
  })
}

test "an edited draw isn't held to the limits of --apart" with scenarios {
  // The top seed isn't at the top, and both byes are in one half.
  file = `{"number": 1, "apart": true, "withdrawn": [], "matches": [`
    + `{"first": {"name": "Al"}}, {"first": {"name": "Bo", "seed": 1}},`
    + `{"first": {"name": "Cy"}, "second": {"name": "Di"}},`
    + `{"first": {"name": "Ed"}, "second": {"name": "Flo"}}]}`
  with_list(six, () => {
    write_file("d.json", file)
    expect run_command("show d.json").stdout.starts_with("Draw number 1, clubs apart: 6 players")
  })
}
