// These tests run the real main, to see what an organizer hears of a club or a name that was only
// meant to fill a cell.
import random
import shlex
import server/scenarios { run_command }
import ./harness { Entrant, club_warning, list_of, with_list }

test "a dash stays a club, and each command warns of it" with scenarios {
  with_list("name,club,seed\nAl,-,\nBo,-,\nCy,North,\nDi,-,\n", () => {
    made = run_command("make list.csv --number 1 --save d.json")
    expect made.exit_code == 0 and made.stdout.ends_with("  Match 1: Al v Bo (-)\n")
    expect made.stderr == club_warning("-")
    expect run_command("show d.json") == made
    expect run_command("withdraw d.json Di").stderr == club_warning("-")
  })
}

fn bye_warning(name: Str) -> Text {
  "draw: warning: \"{name}\" counts as a player, and the draw adds its own byes\n"
}

test "an entrant named Bye stays a player, and each command warns of it" with scenarios {
  name = each("Bye", "BYE 2", "(bye)")
  with_list("name,club,seed\nAl,,1\nBo,,2\nCy,,\nDi,,\nEd,,\nFay,,\n{name},,\n", () => {
    made = run_command("make list.csv --number 1 --save d.json")
    expect made.exit_code == 0
      and made.stdout.starts_with("Draw number 1: 7 players, 2 seeds, 1 bye")
    expect made.stderr == bye_warning(name)
    expect run_command("show d.json") == made
    expect run_command("withdraw d.json Di").stderr == bye_warning(name)
    expect run_command("withdraw d.json '{name}'").stderr == ""
  })
}

// No two of these look alike, but for the marks, so a draw is given at most one of those.
const marks: List<Text> = [
  "-",
  "—",
  "?",
  "- / -",
  "...",
  "∅",
  "😀",
  "\u{2bc}",
  "\u{301}",
  "-\u{3164}",
]

const real_clubs: List<Text> = ["", "N/A", "-x-", "(7)", "Ω", "李", "٣", "कमल", "Ⅷ"]
const byes: List<Text> = ["Bye", "BYE 2", "(bye) 10", "b.y.e. #007", "Bÿe-3", "B\u{200b}ye4"]

const real_names: List<Text> = [
  "Tom Bye", "Byers", "Bye 2b", "2 Bye", "Bye ٢", "By", "Bye Bye", "5",
]

fn warnings_for(field: [Entrant]) -> Text {
  marks.filter(club => field.any(entrant => entrant.club == club)).map(club_warning).join("")
    + field
      .map(entrant => entrant.name)
      .filter(name => byes.has(name))
      .sorted()
      .map(bye_warning)
      .join("")
}

test "every bracket comes with a warning of just the placeholders in it" (number: Int)
    with scenarios {
  set_time_limit(120s)
  var rng = random.new(number)
  clubs = rng.sample(marks, 1) + rng.sample(real_clubs, 3)
  entrants = rng.sample(byes + real_names, 8)
    .map(name => Entrant { name, club: clubs[rng.below(clubs.size)] })
  var field = copy entrants[2..], reserves = copy entrants[..2]
  with_list(list_of(field), () => {
    var printed = run_command("make list.csv --number {number} --save d.json")
    loop {
      expect printed.exit_code == 0 and printed.stderr == warnings_for(field)
      expect run_command("show d.json").stderr == warnings_for(field)
      if field.size == 2 { break }
      var command: List<Text> = ["withdraw", "d.json", field.remove(rng.below(field.size)).name]
      if reserves.pop() is some(reserve) {
        command += ["--reserve={reserve.name}", "--club={reserve.club}"]
        field.push(reserve)
      }

      printed = run_command(shlex.join(command))
    }
  })
}
