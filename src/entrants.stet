// Reads the organizer's list of entrants, which is CSV with the columns name, club and seed.
import csv
import ./names
import ./players { Name, Player, Seed }
import ./rows { Lines, Reader }
import ./rules
import ./seeding

pub type ListError =
  | not_utf8
  | missing_column(Text)
  | bad_name(line: Int)
  | bad_club(line: Int)
  | bad_seed(line: Int)
  | repeated_name(line: Int, first_line: Int)
  | repeated_seed(line: Int, first_line: Int)
  | missing_seed(Int)
  | too_few

pub fn ListError.message(self) -> Text {
  match self {
    :not_utf8 => "the list isn't UTF-8 text"
    :missing_column(column) =>
      "the first line must name a column \"{column}\", as in name,club,seed"
    :bad_name(line) => "line {line}: the name is blank or has a control character"
    :bad_club(line) => "line {line}: the club has a control character"
    :bad_seed(line) => "line {line}: a seed must be blank, or a whole number from 1 up"
    :repeated_name(line, first_line) => "line {line}: this name is also on line {first_line}"
    :repeated_seed(line, first_line) => "line {line}: this seed is also on line {first_line}"
    :missing_seed(seed) => "seeds must count up from 1, but there's no seed {seed}"
    :too_few => "a draw needs at least two entrants"
  }
}

pub data Listing {
  entrants: List<Player>,     // in order of name, so that the order of the rows can't affect a draw
  wrapped_rows: List<Lines>,  // the rows that run over several lines, and so might hide an entrant
}

pub fn read(file: [u8]) -> Listing {
  claim if succeeds { rules.can_be_drawn(result.entrants) }

  text = file.utf8() else fail ListError.not_utf8
  var (reader, columns) = open(text)

  var entrants = List<Player>(), name_lines = Map<Text, Int>(), seed_lines = Map<Int, Int>()
  while reader.next() {
    invariant names.are_distinct(entrants, []) and names.none_is_blank(entrants, [])
    invariant every entrant in entrants { name_lines.has(players.key(entrant.name)) }
    invariant seeding.seed_count(entrants) == seed_lines.size
    invariant every seed: Int {
      seeding.holder_count(entrants, seed) == Int(seed_lines.has(seed))
    }

    line = reader.line()
    player = read_player(reader.cells(), columns, line)
    name_key = players.key(player.name)
    if name_lines.get(name_key) is some(first) { fail ListError.repeated_name(line, first) }
    name_lines[name_key] = line
    if player.seed is some(seed) {
      if seed_lines.get(seed) is some(first) { fail ListError.repeated_seed(line, first) }
      seed_lines[seed] = line
    }

    entrants.push(player)
  }

  for seed in 1..=seed_lines.size {
    if not seed_lines.has(seed) { fail ListError.missing_seed(seed) }
  }

  if entrants.size < 2 { fail ListError.too_few }
  Listing { entrants: names.standardized(entrants), wrapped_rows: reader.wrapped_rows }
}

// Where the three columns are, and how many there are in all.
data Columns { name: Int, club: Int, seed: Int, count: Int }

// Returns a reader that has just read the headings, with the first separator that finds them.
fn open(text: Str) -> (Reader, Columns) {
  candidates: [csv.Separator; 4] = [',', ';', '\t', '|']
  for separator in candidates {
    var reader = Reader(text, separator)
    columns = read_header(edit reader) catch _ { continue }
    return (reader, columns)
  }

  // Blank rows can mislead a guess, so that only serves to say what's wrong with a bad header.
  var reader = Reader(text, csv.guess_separator(text))
  columns = read_header(edit reader)
  (reader, columns)
}

fn read_header(edit reader: Reader) -> Columns {
  if not reader.next() { fail ListError.missing_column("name") }
  headings = reader.cells().map(heading => players.key(heading))
  Columns {
    name: find_column(headings, "name", reader.line()),
    club: find_column(headings, "club", reader.line()),
    seed: find_column(headings, "seed", reader.line()),
    count: headings.size,
  }
}

fn find_column(headings: [Text], column: Str, line: Size) -> Int {
  if headings.count(heading => heading == column) > 1 {
    fail csv.ParseError { line, kind: :duplicate_column }
  }

  headings.find_where(heading => heading == column) else fail ListError.missing_column(column)
}

fn read_player(row: [Text], columns: Columns, line: Size) -> Player {
  claim if succeeds { names.has_no_blank(result) }

  if row.size != columns.count { fail csv.ParseError { line, kind: :wrong_cell_count } }
  var player = read_unseeded(row[columns.name], row[columns.club]) catch e {
    fail if e == :bad_name { ListError.bad_name(line) } else { ListError.bad_club(line) }
  }

  if filled(row[columns.seed]) is some(digits) {
    number = digits.to_int() else fail ListError.bad_seed(line)
    player.seed = Seed.of(number) else fail ListError.bad_seed(line)
  }

  player
}

pub table CellError | message: Str {
  bad_name          | "name is blank, isn't UTF-8 or has a control character"
  bad_club          | "club isn't UTF-8 or has a control character"
}

// Reads a name and a club, whether they're in a list or were typed for a reserve.
pub fn read_unseeded(name_cell: [u8], club_cell: [u8]) -> Player {
  claim if succeeds { names.has_no_blank(result) and result.seed is none }

  name = filled(name_cell.utf8() else fail CellError.bad_name) else fail CellError.bad_name
  var player = Player { name: Name.of(name) else fail CellError.bad_name }
  if filled(club_cell.utf8() else fail CellError.bad_club) is some(club) {
    player.club = Name.of(club) else fail CellError.bad_club
  }

  player
}

// Returns none if the cell looks blank.
fn filled(cell: Str) -> Text? {
  claim if result is some(found) { not players.key(found).is_empty() }

  text = players.tidy(cell)
  if players.is_blank(text) { none } else { text }
}
