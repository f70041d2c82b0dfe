// These tests run the real main, to see what an organizer hears of spellings that look alike.
import random { Rng }
import shlex
import unicode
import server/scenarios { CommandResult, read_file, run_command }
import ./harness { Entrant, club_warning, list_of, refused_withdrawal, with_list }

const cup = "name,club,seed\nAl O’Brien,St Mary's,\nBo,St Mary’s,\nCy,East,\nDi,West,\n"
const cup_drawn: Str = embed "../test/published/cup.out"
const cup_revised: Str = embed "../test/published/cup-without-cy.out"
const twice_drawn: Str = embed "../test/published/twice.out"
const izmir_drawn: Str = embed "../test/published/izmir.out"

fn warning(kind: Str, spellings: Str) -> Text {
  "draw: warning: these {kind} look alike, but count as different: {spellings}\n"
}

test "each command warns of clubs that differ by an apostrophe" with scenarios {
  stderr = warning("clubs", `"St Mary's", "St Mary’s"`)
  with_list(cup, () => {
    expect run_command("make list.csv --number 1 --save d.json")
      == CommandResult { stdout: cup_drawn, stderr }
    expect run_command("show d.json") == CommandResult { stdout: cup_drawn, stderr }
    expect run_command("withdraw d.json Cy") == CommandResult { stdout: cup_revised, stderr }
  })
}

test "Işık and IŞIK are drawn as two clubs, with a warning" with scenarios {
  with_list("name,club,seed\nAli,Işık,\nBora,IŞIK,\nCan,Ege,\nDeniz,Yalı,\n", () => {
    expect run_command("make list.csv --number 1")
      == CommandResult { stdout: izmir_drawn, stderr: warning("clubs", `"IŞIK", "Işık"`) }
  })
}

test "make warns of one person who is entered under two spellings" with scenarios {
  list = "name,club,seed\nZoë Lee-Hall,North,1\nZoe Lee Hall,North,\nCy,East,2\nDi,West,\n"
  stderr = warning("names", `"Zoe Lee Hall", "Zoë Lee-Hall"`)
  with_list(list, () => {
    expect run_command("make list.csv --number 5") == CommandResult { stdout: twice_drawn, stderr }
  })
}

fn withdraw(name: Str) -> CommandResult { run_command(shlex.join(["withdraw", "d.json", name])) }

test "withdraw suggests a name that differs by an apostrophe" with scenarios {
  with_list(cup, () => {
    _ = run_command("make list.csv --number 1 --save d.json")
    before = read_file("d.json")
    expect withdraw("Al O'Brien") == refused_withdrawal(
      "Al O'Brien",
      `nobody in the draw has that name. Did you mean "Al O’Brien"?`,
    )
    expect read_file("d.json") == before
  })
}

test "an iota subscript is an accent, for warnings and for suggestions" with scenarios {
  with_list("name,club,seed\nAl,Θρᾴκη,\nBo,Θράκη,\nἩρῴδης,East,\nDi,West,\n", () => {
    expect run_command("make list.csv --number 1 --save d.json").stderr
      == warning("clubs", `"Θράκη", "Θρᾴκη"`)
    expect withdraw("Ηρώδης")
      == refused_withdrawal("Ηρώδης", `nobody in the draw has that name. Did you mean "Ἡρῴδης"?`)
  })
}

// Two of these look alike just if they're in the same row. No two of them match.
const known_families: List<List<Text>> = [
  ["St Mary's", "St Mary’s", "St Mary\u{2bc}s", "ST. MARYS", "stmarys"],
  ["Saint Mary's"],
  ["Işık", "IŞIK", "İşik", "Isik"],
  ["Zoë Lee-Hall", "Zoe Lee Hall", "ZOE\u{301} LEE–HALL"],
  ["A+B", "a & b", "AB～", "AB😀"],
  ["Team 1", "Team #1"],
  ["Team 2"],
  ["Łódź", "Lodz"],
  ["Ærø", "Æro"],
  ["Aero"],
  ["Αθήνα", "ΑΘΗΝΑ"],
  ["李娜", "李 娜", "李・娜"],
  ["李明"],
  ["?", "(-)"],
  ["محمد", "مُحَمَّد"],
  ["कमल"],
  ["कोमल"],
]

const all_spellings: List<Text> = known_families.flat_map(family => family)

fn field_by_lot(edit rng: Rng) -> List<Entrant> {
  clubs = rng.sample(all_spellings, 12) + [""]
  rng.sample(all_spellings, 3 + rng.below(14))
    .map(name => Entrant { name, club: clubs[rng.below(clubs.size)] })
}

// Returns those of a family who are present, in code point order.
fn among(present: [Text], family: [Text]) -> List<Text> {
  family.filter(spelling => present.has(spelling)).sorted_by(spelling => spelling.char_list())
}

fn warnings_among(kind: Str, present: [Text]) -> Text {
  known_families
    .map(family => among(present, family))
    .filter(family => family.size > 1)
    .sorted_by(family => family[0].char_list())
    .map(family => warning(kind, "\"{family.join(`", "`)}\""))
    .join("")
}

fn warnings_for(field: [Entrant]) -> Text {
  clubs = field.map(entrant => entrant.club)
  warnings_among("clubs", clubs)
    + warnings_among("names", field.map(entrant => entrant.name))
    + among(clubs, ["?", "(-)"]).map(club_warning).join("")
}

test "every bracket comes with a warning of just the look-alikes in it" (number: Int)
    with scenarios {
  set_time_limit(120s)
  var rng = random.new(number)
  var field = field_by_lot(edit rng)
  with_list(list_of(field), () => {
    var printed = run_command("make list.csv --number {number} --save d.json")
    loop {
      expect printed.exit_code == 0 and printed.stderr == warnings_for(field)
      expect run_command("show d.json").stderr == warnings_for(field)
      if field.size == 2 { break }
      leaver = field.remove(rng.below(field.size))
      printed = withdraw(leaver.name)
    }
  })
}

test "a warning has each club once, as the draw spells it" with scenarios {
  with_list("name,club,seed\nDi,ST  JO,\nAl,St Jo,\nBo,st. jo,\nCy,St. Jo,\n", () => {
    expect run_command("make list.csv -n 1").stderr == warning("clubs", `"St Jo", "st. jo"`)
  })
}

test "a command that's refused gives no warning" with scenarios {
  with_list(cup, () => {
    _ = run_command("make list.csv -n 1 --save d.json")
    refused = run_command(each("make list.csv -n 2 --save d.json", "withdraw d.json Eve"))
    expect refused.exit_code == 1 and not refused.stderr.contains("warning")
  })
}

fn reason_to_refuse(typed: Str, playing: [Text], withdrawn: [Text]) -> Text {
  if withdrawn.has(typed) { return "they have already withdrawn" }
  family = known_families.first_where(row => row.has(typed)) else panic("it's one of the spellings")
  meant = among(playing, family)
  if meant.is_empty() { return "nobody in the draw has that name" }
  "nobody in the draw has that name. Did you mean \"{meant.join(`" or "`)}\"?"
}

test "withdraw never guesses, and suggests just the players who look alike" (number: Int)
    with scenarios {
  set_time_limit(120s)
  var rng = random.new(number)
  field = field_by_lot(edit rng)
  names = field.map(entrant => entrant.name)
  withdrawn = names[..rng.below(names.size - 1)]
  playing = names[withdrawn.size..]
  with_list(list_of(field), () => {
    _ = run_command("make list.csv --number {number} --save d.json")
    for name in withdrawn { expect withdraw(name).exit_code == 0 }
    before = read_file("d.json")
    for typed in all_spellings.filter(spelling => not playing.has(spelling)) {
      expect withdraw(typed)
        == refused_withdrawal(typed, reason_to_refuse(typed, playing, withdrawn))
      expect read_file("d.json") == before
    }
  })
}

fn return_warning(reserve: Text, withdrawn: [Text]) -> Text {
  family =
    known_families.first_where(row => row.has(reserve)) else panic("it's one of the spellings")
  alike = among(withdrawn, family)
  if alike.is_empty() { return "" }
  "draw: warning: the reserve \"{reserve}\" looks like someone who has withdrawn: "
    + "\"{alike.join(`", "`)}\"\n"
}

test "a reserve comes with a warning of just the withdrawn who look alike" (number: Int)
    with scenarios {
  set_time_limit(120s)
  var rng = random.new(number)
  var waiting = rng.sample(known_families, 4).flat_map(family => family), withdrawn = List<Text>()
  rng.shuffle(edit waiting)
  var field = waiting.split_off(waiting.size - 3).map(name => Entrant { name, club: "" })
  with_list(list_of(field), () => {
    _ = run_command("make list.csv --number {number} --save d.json")
    for name in waiting {
      leaver = field.remove(rng.below(field.size)).name
      withdrawn.push(leaver)
      field.push(Entrant { name, club: "" })
      printed = run_command(shlex.join(["withdraw", "d.json", leaver, "--reserve", " {name} "]))
      expect printed.exit_code == 0
      expect printed.stderr == return_warning(name, withdrawn) + warnings_for(field)
      expect run_command("show d.json").stderr == warnings_for(field)
    }
  })
}

fn chars_in(category: Str) -> List<Char> {
  ranges = unicode.category_ranges(category) else panic("it's one of Unicode's categories")
  var found = List<Char>()
  for range in ranges.chunks(2) {
    for code in range[0]..=range[1] { found.push(Char.of(u32(code)) else panic("it's assigned")) }
  }

  found
}

test "every mark is an accent on a letter of the five scripts" {
  letter = each("a", "Ø", "α", "Ω", "ж", "ש", "ب")
  before = each("", "\u{301}", "\u{200b}")
  for mark in chars_in("M") {
    expect outline("{letter}{before}{mark}x") == outline("{letter}x")
  }
}

test "every accented letter of the five scripts looks like its plain one" {
  for letter in chars_in("L") {
    if unicode.script(letter) is :latin | :greek | :cyrillic | :hebrew | :arabic {
      plain = unicode.nfd("{letter}").char_list()[0]
      expect outline("{letter}") == outline("{plain}")
    }
  }
}

test "the marks of other scripts are part of the spelling, even after a Latin letter" {
  (marked, plain) = each(("को", "क"), ("กิ", "ก"), ("が", "か"))
  expect outline("a{marked}") != outline("a{plain}")
}

test "the usual accents are ignored even if they aren't on a letter of the five scripts" {
  mark = each("\u{301}", "\u{338}", "\u{64e}", "\u{1ab0}", "\u{1dc0}", "\u{20e3}", "\u{fe20}")
  base = each("", "7", "=", "क")
  expect outline("{base}{mark}x") == outline("{base}x")
}
