// What the command prints.
import unicode
import ./bracket { Match }
import ./draw { Draw }
import ./meetings
import ./players { Player }

const round_width = 6

pub fn of_draw(drawn: Draw) -> Text {
  claim result.ends_with(on_clubmates(drawn))

  [summary(drawn), tree(drawn.matches), on_clubmates(drawn)].join("\n")
}

// Says who has to be told of a change, and then shows the revised draw.
pub fn of_withdrawal(leaver: Player, before: Draw, after: Draw, reserve: Player? = none) -> Text {
  claim result.ends_with(on_clubmates(after))
  claim result.ends_with(of_draw(after))

  var text = "{label(leaver)} has withdrawn.\n"
  if reserve is some(player) { text.add("{label(player)} comes in as a reserve.\n") }
  has_lower_seeds = bracket.players_in(before.matches)
    .any(player => player.seed is some(seed) and seed > leaver.rank())
  if has_lower_seeds { text.add("The seeds below move up one.\n") }
  if after.matches.size < before.matches.size {
    text.add("The bracket is now half the size, so the matches have new numbers.\n")
  }

  [text, changes(before.matches, after.matches, reserve), of_draw(after)].join("\n")
}

// Lists everyone but the reserve whose match or opponent has changed.
fn changes(before: [Match], after: [Match], reserve: Player?) -> Text {
  old_fixtures = fixtures(before)
  var rows: List<List<Text>> = [["Player", "Was", "Now"]]
  for name, now in fixtures(after) {
    if reserve is some(player) and player.name == name { continue }
    was = old_fixtures.get(name) else panic("a withdrawal adds only the reserve")
    if was != now { rows.push([name, was, now]) }
  }

  if rows.size == 1 { return "Nobody's match or opponent changes.\n" }
  unicode.format_table(rows, [])
}

// Describes each player's first round, by name.
fn fixtures(matches: [Match]) -> Map<Text, Text> {
  var found = Map<Text, Text>()
  for at, pair in matches {
    if pair.second is some(second) {
      found[pair.first.name] = "match {at + 1} v {second.name}"
      found[second.name] = "match {at + 1} v {pair.first.name}"
    } else {
      found[pair.first.name] = "match {at + 1}, bye"
    }
  }

  found
}

fn summary(drawn: Draw) -> Text {
  everyone = bracket.players_in(drawn.matches)
  counts = [
    everyone.size.with_noun("player", "players"),
    everyone.count(player => player.seed is not none).with_noun("seed", "seeds"),
    drawn.matches.count(pair => pair.is_bye()).with_noun("bye", "byes"),
  ]
  kind = if drawn.is_apart { ", clubs apart" } else { "" }
  var text = "Draw number {drawn.number}{kind}: {counts.join(", ")}\n"
  if not drawn.withdrawn.is_empty() { text.add("Withdrawn: {drawn.withdrawn.join("; ")}\n") }
  text
}

const earliest_heading = "Earliest that clubmates can meet"

// Returns what's printed below the bracket.
fn on_clubmates(drawn: Draw) -> Text {
  claim result.starts_with(clashes(drawn.matches))
  claim drawn.is_apart or result == clashes(drawn.matches)
  claim if drawn.is_apart {
    every line in bye_lines(drawn.matches) { result.contains(line) }
  }

  claim if drawn.is_apart {
    result.ends_with(block(earliest_heading, earliest_lines(drawn.matches)))
  }

  if not drawn.is_apart { return clashes(drawn.matches) }
  clashes(drawn.matches)
    + block("Clubmates with byes meet in the second round", bye_lines(drawn.matches))
    + block(earliest_heading, earliest_lines(drawn.matches))
}

const no_clashes = "No clubmates meet in the first round.\n"

fn clashes(matches: [Match]) -> Text {
  claim lists_clashes(result, matches)
  claim (result == no_clashes) == not matches.any(pair => pair.is_clash())

  var lines = ""
  for at, pair in matches {
    invariant lists_clashes(lines, matches[..at])
    invariant lines.is_empty() == not matches[..at].any(earlier => earlier.is_clash())

    if pair.is_clash() { lines.add(clash_line(at, pair)) }
  }

  if lines.is_empty() { return no_clashes }
  "Unavoidable club clashes in the first round:\n{lines}"
}

spec fn lists_clashes(text: Str, matches: [Match]) -> Bool {
  every at, pair in matches {
    if pair.is_clash() { text.contains(clash_line(at, pair)) }
  }
}

fn clash_line(at: Size, pair: Match) -> Text {
  (some(club), some(second)) = (pair.first.club, pair.second) else panic("it's a clash")
  "  Match {at + 1}: {pair.first.name} v {second.name} ({club})\n"
}

fn block(heading: Str, lines: [Text]) -> Text {
  claim every line in lines { result.contains(line) }

  if lines.is_empty() { "" } else { "\n{heading}:\n{lines.join("")}" }
}

fn bye_lines(matches: [Match]) -> List<Text> {
  claim every meeting in 0..matches.size / 2 { lists_byes(result, matches, 2 * meeting) }

  var lines = List<Text>()
  for meeting in 0..matches.size / 2 {
    at = 2 * meeting
    if meetings.are_clubmates_with_byes(matches[at], matches[at + 1]) {
      lines.push(bye_line(at, matches[at].first, matches[at + 1].first))
    }
  }

  lines
}

spec fn lists_byes(lines: [Text], matches: [Match], at: Size) -> Bool {
  if matches.get(at) is some(upper)
      and matches.get(at + 1) is some(lower)
      and meetings.meet_after_byes(upper, lower) {
    lines.has(bye_line(at, upper.first, lower.first))
  }
}

fn bye_line(at: Size, upper: Player, lower: Player) -> Text {
  club = upper.club else panic("they're clubmates")
  "  Matches {at + 1} and {at + 2}: {upper.name} v {lower.name} ({club})\n"
}

fn earliest_lines(matches: [Match]) -> List<Text> {
  // Every line is true, and every club that has two players has one.
  claim every line in result {
    any club, round in meetings.earliest_rounds(matches) {
      meetings.is_earliest(matches, club, round)
        and line == earliest_line(club, round, matches.size)
    }
  }

  claim every club, round in meetings.earliest_rounds(matches) {
    result.has(earliest_line(club, round, matches.size))
  }

  rounds = meetings.earliest_rounds(matches)
  rounds.keys().sorted().map(club => earliest_line(club, rounds[club], matches.size))
}

fn earliest_line(club: Str, round: Int, match_count: Size) -> Text {
  "  {club}: {round_name((2 * match_count) >> (round - 1))}\n"
}

// Draws the bracket, with a row for each player or bye, and a row between each two for a match.
fn tree(matches: [Match]) -> Text {
  labels = line_labels(matches)
  margin = "Match {matches.size}  ".size
  width = labels.map(text => unicode.display_width(text)).max() else panic("a bracket has a match")
  round_count = labels.size.trailing_zeros()

  var heading = " ".repeat(margin + width + 1)
  for round in 1..=round_count {
    heading.add(round_name(labels.size >> (round - 1)).pad_start(round_width))
  }

  var text = "{heading}\n"
  for row in 1..2 * labels.size {
    var line = if row % 2 == 1 {
      " ".repeat(margin) + unicode.pad_end("{labels[row / 2]} ", width + 1, '─')
    } else if row % 4 == 2 {
      "Match {row / 4 + 1}".pad_end(margin + width + 1)
    } else {
      " ".repeat(margin + width + 1)
    }

    for round in 1..=round_count { line.add(branch(row, round)) }
    if row == labels.size { line.add("── Winner") }
    text.add("{line.trim_end()}\n")
  }

  text
}

// Every other match is turned over, so that the bracket mirrors itself as printed draws do.
fn line_labels(matches: [Match]) -> List<Text> {
  var labels = List<Text>()
  for at, pair in matches {
    first = label(pair.first)
    second = if pair.second is some(player) { label(player) } else { "(bye)" }
    labels.extend(if at % 2 == 0 { [first, second] } else { [second, first] })
  }

  labels
}

fn label(player: Player) -> Text {
  seed = if player.seed is some(rank) { "[{rank}] " } else { "" }
  club = if player.club is some(name) { " ({name})" } else { "" }

  // The quotes keep a name from passing for a bye, a seed or a club.
  name = if player.name.has('(') or player.name.has('[') {
    players.quoted(player.name)
  } else {
    "{player.name}"
  }

  "{seed}{name}{club}"
}

fn round_name(players_left: Int) -> Text {
  match players_left {
    2 => "Final"
    4 => "SF"
    8 => "QF"
    else => "R{abbreviated(players_left)}"
  }
}

// Writes a power of two in at most four characters, so 16384 is 16K.
fn abbreviated(power: Int) -> Text {
  if power < 10_000 { return "{power}" }
  unit = power.trailing_zeros() / 10
  "{power >> (10 * unit)}{["K", "M", "G", "T", "P"][unit - 1]}"
}

// Returns one round's part of a row, `round_width` columns wide. Both are counted from 1.
fn branch(row: Int, round: Int) -> Str {
  reach = 1 << (round - 1)  // How far a match's row is from the rows of the two who play in it.
  offset = row % (4 * reach) - 2 * reach
  if offset == -reach { return "─────┐" }
  if offset == reach { return "─────┘" }
  if offset == 0 { return "     ├" }
  if offset.abs() < reach { "     │" } else { "      " }
}
