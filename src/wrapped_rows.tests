// These tests run the real main, to see what an organizer hears of rows that take several lines.
import random { Rng }
import server/scenarios { CommandResult, run_command, write_file }
import ./harness { with_list }

fn warning(lines: Str) -> Text {
  "draw: warning: quote marks join several lines into one row, so check that nobody is missing: "
    + "lines {lines}\n"
}

test "make warns once of all the rows that run over several lines" with scenarios {
  list = "name,club,seed,fee\nAl,North,1,paid\nBo,South,,\"\nCy,East,\"\nDi,West,,due\n\n"
    + "Ed,East,,\"paid\nin\ncash\"\n"
  with_list(list, () => {
    made = run_command("make list.csv --number 1 --save d.json")
    expect made.exit_code == 0 and made.stdout.starts_with("Draw number 1: 4 players")
    expect made.stderr == warning("3-4, 7-9")
    expect run_command("show d.json") == CommandResult { stdout: made.stdout }
  })
}

test "a make that's refused gives no warning of such rows" with scenarios {
  with_list("name,club,seed\n\"Al\nAmes\",,\nBo,,\n", () => {
    refused = run_command("make list.csv --number 1 --save list.csv")
    expect refused.exit_code == 1 and not refused.stderr.contains("warning")
  })
}

// Each of these is accepted below the headings, once its ? is a number and its ~ a separator.
const row_shapes: List<Str> = [
  "P?~~~",
  "\"P?~ Jr\"~\"The \"\"A\"\" Team\"~~",
  "\"P?\nJr\"~\"North\nEnd\"~~",
  "P?~~~\"paid\n\nin cash\n\"",
  "P?~~~\"\nHidden?~~\"",
  "P?~~~\"\nHidden?~\nLost?~~\"",
  "",
  " ~~",
  "~\"\n\"~~",
]

fn list_by_lot(edit rng: Rng) -> Text {
  above = ["", "\n", "~~\"\n\"\n"][rng.below(3)]
  headings = ["name~club~seed~fee", "\"name\n\"~club~seed~\"fee\npaid\""][rng.below(2)]
  var rows: List<Text> = ["Al~~~", "Bo~~~"]
  for number in 0..rng.below(6) {
    rows.push(row_shapes[rng.below(row_shapes.size)].replace("?", "{number}"))
  }

  rng.shuffle(edit rows)
  "{above}{headings}\n{rows.join("\n")}{"\n".repeat(rng.below(3))}"
    .replace("~", [",", ";", "\t", "|"][rng.below(4)])
    .replace("\n", ["\n", "\r\n"][rng.below(2)])
}

// A line is part of the row above just if an odd number of quote marks come before it.
fn joined_lines(list: Str) -> List<Text> {
  var found = List<Text>(), first = 1, quotes = 0
  for index, line in list.lines() {
    quotes += line.count("\"")
    if quotes % 2 == 1 { continue }
    last = index + 1
    if last > first { found.push("{first}-{last}") }
    first = last + 1
  }

  found
}

test "the warning covers just the lines that are read as one row" (number: Int) with scenarios {
  set_time_limit(120s)
  var rng = random.new(number)
  with_list("", () => {
    for _ in 0..5 {
      list = list_by_lot(edit rng)
      write_file("list.csv", list)
      made = run_command("make list.csv --number 1")
      joined = joined_lines(list)
      expect made.exit_code == 0
      expect made.stderr == if joined.is_empty() { "" } else { warning(joined.join(", ")) }
    }
  })
}
