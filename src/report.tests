// An organizer sees only the printout, so these tests read it back as a person would, and compare
// it with the draw.
import random
import ./model

fn bracket_paragraph(printout: Str) -> Str {
  printout.split_text("\n\n").first_where(text => text.contains("── Winner"))
    else panic("no bracket")
}

// Returns the printed bracket's rows, below its heading.
fn tree_rows(printout: Str) -> List<Text> {
  bracket_paragraph(printout).lines()[1..].map(row => "{row}")
}

// Reads a row such as "   [3] Cy (North) ────┐", and returns none for a bye.
fn player_on(row: Str) -> Player? {
  var text = row.cut_text(" ─").0.trim()
  if text == "(bye)" { return none }
  var seed: players.Seed? = none, club: players.Name? = none
  if text.strip_prefix("[") is some(seeded) and seeded.cut(']') is (digits, some(rest)) {
    seed = digits.to_int() else panic("a seed is a number")
    text = rest.trim()
  }

  (name, in_brackets) = text.cut_text(" (")
  if in_brackets is some(words) { club = "{words.trim_suffix(")")}" }
  Player { name: "{name}", club, seed }
}

// Returns who is printed above and below each "Match N", which have to count up from 1.
fn printed_matches(printout: Str) -> List<List<Player>> {
  rows = tree_rows(printout)
  var found = List<List<Player>>()
  for at, row in rows {
    if not row.starts_with("Match") { continue }
    expect row.starts_with("Match {found.size + 1} ")
    found.push([rows[at - 1], rows[at + 1]].filter_map(line => player_on(line)))
  }

  found
}

// Returns a row's characters, one for each column of a terminal.
fn columns(row: Str) -> List<Char> {
  row.char_list().flat_map(c => List.filled(unicode.display_width("{c}"), c))
}

// Follows the line from a row's player to the right, and returns the row of each match on the way.
fn route_from(grid: [List<Char>], start: Int) -> List<Int> {
  var route = List<Int>(), row = start
  var column = grid[row].find('─') else panic("a line leaves each player")
  loop {
    while grid[row][column] == '─' { column += 1 }
    if grid[row][column] == ' ' { break }
    expect grid[row][column] is '┐' | '┘'
    step = if grid[row][column] == '┐' { 1 } else { -1 }
    row += step
    while grid[row][column] == '│' { row += step }
    expect grid[row][column] == '├'
    route.push(row)
    column += 1
  }

  expect grid[row][column..] == " Winner".char_list()
  route
}

fn expect_bracket(printout: Str, drawn: Draw) {
  printed = printed_matches(printout)
  expect printed.size == drawn.matches.size
  for at, pair in drawn.matches {
    expect printed[at].size == (if pair.second is none { 1 } else { 2 })
    expect printed[at].has(pair.first)
    if pair.second is some(second) { expect printed[at].has(second) }
  }
}

// The rules take neighbors to meet in each round, so the lines on the page have to say the same.
fn expect_lines_join_neighbors(printout: Str, line_count: Int) {
  grid = tree_rows(printout).map(row => columns(row))
  expect grid.size == 2 * line_count - 1
  routes = List.filled_by(line_count, line => route_from(grid, 2 * line))
  for line, route in routes {
    expect 1 << route.size == line_count
    for round, row in route {
      if line > 0 {
        expect (row == routes[line - 1][round]) == (line % (2 << round) != 0)
      }
    }
  }
}

// Each round's name ends above the corners where its matches begin.
fn expect_round_names(printout: Str, line_count: Int) {
  heading = printout.split_text("\n\n").list()[1].lines()[0]
  names = ["R256", "R128", "R64", "R32", "R16", "QF", "SF", "Final"]
  expect heading.words().list() == names.last_items(line_count.trailing_zeros())
  grid = tree_rows(printout).map(row => columns(row))
  for name in heading.words() {
    column = heading.cut_text(name).0.size + name.size - 1
    players_left = 2 << (names.reversed().find(name) else panic("it's one of the names"))
    expect grid.count(row => row.get(column) is some('┐' | '┘')) == players_left
  }
}

fn expected_clashes(printout: Str) -> Text {
  var expected = List<Text>()
  for at, pair in printed_matches(printout) {
    if pair is [a, b] and a.club is some(club) and a.club == b.club {
      (first, second) = if at % 2 == 0 { (a, b) } else { (b, a) }
      expected.push("  Match {at + 1}: {first.name} v {second.name} ({club})\n")
    }
  }

  if expected.is_empty() { return "\n\nNo clubmates meet in the first round.\n" }
  "\n\nUnavoidable club clashes in the first round:\n{expected.join("")}"
}

fn expect_clashes(printout: Str) { expect printout.ends_with(expected_clashes(printout)) }

// Works out both of --apart's blocks by following the printed lines, and reading the columns'
// names.
fn expected_blocks(printout: Str) -> Text {
  rows = tree_rows(printout)
  grid = rows.map(row => columns(row))
  round_names = bracket_paragraph(printout).lines()[0].words().list()
  entries = List.filled_by((rows.size + 1) / 2, line => player_on(rows[2 * line]))
  routes = List.filled_by(entries.size, line => route_from(grid, 2 * line))
  var with_byes = "", earliest = Map<Text, Int>()
  for a, entry in entries {
    for b in a + 1..entries.size {
      (some(one), some(other)) = (entry, entries[b]) else continue
      club = one.club else continue
      if other.club != club { continue }
      round = routes[a].find_where(row => routes[b].has(row)) else panic("all lines join")
      earliest[club] = min(earliest.get(club) else round, round)
      if round == 1 and entries[a ^ 1] is none and entries[b ^ 1] is none {
        with_byes.add("  Matches {a / 2 + 1} and {b / 2 + 1}: {one.name} v {other.name} ({club})\n")
      }
    }
  }

  var text = ""
  if not with_byes.is_empty() {
    text.add("\nClubmates with byes meet in the second round:\n{with_byes}")
  }

  if not earliest.is_empty() { text.add("\nEarliest that clubmates can meet:\n") }
  for club in earliest.keys().sorted() { text.add("  {club}: {round_names[earliest[club]]}\n") }
  text
}

fn expect_summary(printout: Str, number: Int) {
  printed = printed_matches(printout)
  everyone = printed.flat_map(pair => pair)
  counts = printout.cut_text("Draw number {number}: ").1?.lines().first() else panic("no summary")
  expect counts.words().filter_map(word => word.to_int()) == [
    everyone.size,
    everyone.count(player => player.seed is not none),
    printed.count(pair => pair.size == 1),
  ]
}

// Returns what the Was/Now table should say of each player, from the printed bracket.
fn printed_fixtures(printout: Str) -> Map<Text, Text> {
  var found = Map<Text, Text>()
  for at, pair in printed_matches(printout) {
    for player in pair {
      opponent = pair.first_where(other => other != player)
      found[player.name] = "match {at + 1}{opponent.map(other => " v {other.name}") else ", bye"}"
    }
  }

  found
}

// Everyone but the reserve whose match or opponent differs between the two printed brackets is
// listed, and no other.
fn expect_changes(before: Str, after: Str, reserve: Str? = none) {
  was = printed_fixtures(before)
  expected = printed_fixtures(after).filter_map((name, now) => {
    if reserve == name or was[name] == now { none } else { "{name}|{was[name]}|{now}" }
  })

  table = after.split_text("\n\n").list()[1].lines().map(row => {
    row.split_text("  ").map(cell => cell.trim()).filter(cell => not cell.is_empty()).join("|")
  })

  if expected.is_empty() {
    expect table == ["Nobody's match or opponent changes."]
  } else {
    expect table[0] == "Player|Was|Now" and table[1..].sorted() == expected.sorted()
  }
}

// Names differ in length, and some have accents or characters that are two columns wide.
fn with_varied_names(take field: List<Player>) -> List<Player> {
  for at, edit player in field {
    player.name = "{["Al", "Zoë Kim", "李娜", "Maximilian de la Cruz"][at % 4]} {at}"
  }

  field
}

type FieldSize = Int where 3 <= it <= 70

test "a printout has everyone on their line, and lists every clash and change" (
  size: FieldSize,
  number: Int,
) {
  var rng = random.new(number)
  clubs = rng.choice(["abc-", "aab-", "aaaab", "a"]) else panic("there's a choice")
  field = with_varied_names(model.field_by_lot(size, clubs, rng.below(size + 1), edit rng))
  var drawn = draw.make(field, number), printout = of_draw(drawn), gone = List<Text>()
  for entrant in rng.sample(field, min(6, size - 2)) {
    leaver = drawn.player_named(entrant.name)
    revised = drawn.without(leaver)
    announced = of_withdrawal(leaver, drawn, revised)
    gone.push(leaver.name)
    has_lower_seeds = leaver.seed is some(seed)
      and printed_matches(printout).any(pair => pair.any(player => player.seed == seed + 1))
    expect player_on(announced.cut_text(" has withdrawn.\n").0) == leaver
    expect announced.contains("\nThe seeds below move up one.\n") == has_lower_seeds
    expect announced.contains("half the size") == (revised.matches.size < drawn.matches.size)
    expect announced.contains("\nWithdrawn: {gone.join("; ")}\n")
    expect_changes(printout, announced)
    expect_bracket(announced, revised)
    expect_summary(announced, number)
    expect_clashes(announced)
    drawn = revised
    printout = announced
  }
}

test "a printout names the reserve, and lists every clash and change" (
  size: FieldSize,
  number: Int,
) {
  var rng = random.new(number)
  clubs = rng.choice(["abc-", "aab-", "aaaab"]) else panic("there's a choice")
  seed_count = rng.below(size)
  everyone = with_varied_names(model.field_by_lot(size + 4, clubs, seed_count, edit rng))
  var drawn = draw.make(everyone[..size], number), printout = of_draw(drawn)
  for reserve in everyone[size..] {
    unseeded = bracket.players_in(drawn.matches).filter(player => player.seed is none)
    leaver = unseeded[rng.below(unseeded.size)]
    revised = drawn.with_reserve(leaver, reserve)
    announced = of_withdrawal(leaver, drawn, revised, reserve)
    [first, second, "", ..] = announced.lines() else panic("two lines come before the table")
    expect first.strip_suffix(" has withdrawn.") is some(gone) and player_on(gone) == leaver
    expect second.strip_suffix(" comes in as a reserve.") is some(come)
      and player_on(come) == reserve
    expect_changes(printout, announced, reserve.name)
    expect_bracket(announced, revised)
    expect_summary(announced, number)
    expect_clashes(announced)
    drawn = revised
    printout = announced
  }
}

test "an --apart printout says when clubmates can meet, before and after withdrawals" (
  size: FieldSize,
  number: Int,
) {
  var rng = random.new(number)
  clubs = rng.choice(["abcdefghijkZ-", "aaabbC-", "aaaab", "a", "a-------"])
    else panic("there's a choice")
  field = with_varied_names(model.field_by_lot(size, clubs, rng.below(size + 1), edit rng))
  var drawn = draw.make_apart(field, number), printout = of_draw(drawn)
  for entrant in rng.sample(field, min(4, size - 2)) {
    expect printout.ends_with(expected_clashes(printout) + expected_blocks(printout))
    leaver = drawn.player_named(entrant.name)
    revised = drawn.without(leaver)
    printout = of_withdrawal(leaver, drawn, revised)
    drawn = revised
  }

  expect_bracket(printout, drawn)
  expect printout.ends_with(expected_clashes(printout) + expected_blocks(printout))
}

test "clubs are listed in code point order, and only if they have two players" {
  endings = ["éaZ😀Ａ".repeat(2) + "b", "ab-", "aa"].map(clubs => {
    printout = of_draw(draw.make_apart(model.field(clubs, 0), 1))
    "{printout.cut_text("first round").1 else panic("it's always reported")}"
  })

  expect endings[0].lines()[3..].map(line => line.cut(':').0.trim()) == ["Z", "a", "é", "Ａ", "😀"]
  expect endings[1] == ".\n"
  expect endings[2].ends_with("(a)\n\nEarliest that clubmates can meet:\n  a: Final\n")
}

test "the printed lines lead each player through the rounds, in any size of bracket" {
  size = each(2, 3, 7, 13, 32, 33, 100, 250)
  var rng = random.new(size)
  drawn = draw.make(with_varied_names(model.field_by_lot(size, "aaab-", size / 3, edit rng)), size)
  printout = of_draw(drawn)
  expect_bracket(printout, drawn)
  expect_lines_join_neighbors(printout, 2 * drawn.matches.size)
  expect_round_names(printout, 2 * drawn.matches.size)
  expect_summary(printout, size)
  expect_clashes(printout)
}

test "no line of a bracket can be read in two ways" {
  pieces = ["", "Al", "(bye)", "[1] ", " (X)", "\""]
  var meanings = Map<Text, Player?>()
  meanings["(bye)"] = none
  for name in pieces.flat_map(a => pieces.flat_map(b => pieces[1..].map(c => "{a}{b}{c}"))) {
    for player in [
      Player { name },
      Player { name, club: "X" },
      Player { name, seed: 1 },
      Player { name, club: "X", seed: 1 },
    ] {
      line = line_labels([Match { first: player }])[0]
      if not meanings.has(line) { meanings[line] = player }
      expect meanings[line] == player
    }
  }
}

test "every round has a name of its own, which leaves a space in its column" {
  names = List.filled_by(56, at => round_name(2 << at))
  for name in names { expect name.size < round_width }
  expect Set.of(names).size == names.size
}
