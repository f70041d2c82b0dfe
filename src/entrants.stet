// Reads the organizer's list of entrants, which is CSV with the columns name, club and seed.
import csv
import ./players { Name, Player, Seed }

pub type ListError =
  | not_utf8
  | missing_column(Text)
  | bad_name(line: Int)
  | bad_club(line: Int)
  | bad_seed(line: Int)
  | repeated_name(line: Int, first_line: Int)
  | repeated_seed(line: Int, first_line: Int)
  | missing_seed(Int)
  | too_few

pub fn ListError.message(self) -> Text {
  match self {
    :not_utf8 => "the list isn't UTF-8 text"
    :missing_column(column) =>
      "the first line must name a column \"{column}\", as in name,club,seed"
    :bad_name(line) => "line {line}: the name is blank or has a control character"
    :bad_club(line) => "line {line}: the club has a control character"
    :bad_seed(line) => "line {line}: a seed must be blank, or a whole number from 1 up"
    :repeated_name(line, first_line) => "line {line}: this name is also on line {first_line}"
    :repeated_seed(line, first_line) => "line {line}: this seed is also on line {first_line}"
    :missing_seed(seed) => "seeds must count up from 1, but there's no seed {seed}"
    :too_few => "a draw needs at least two entrants"
  }
}

// Returns the entrants in order of name, so that the order of the rows can't affect a draw.
pub fn read(file: [u8]) -> List<Player> {
  text = file.utf8() else fail ListError.not_utf8
  var rows = csv.named_reader(text, csv.guess_separator(text))
  rows.rename_columns(heading => players.key(heading))
  for column in ["name", "club", "seed"] {
    if not rows.names.any(heading => heading == column) { fail ListError.missing_column(column) }
  }

  var entrants = List<Player>(), name_lines = Map<Text, Int>(), seed_lines = Map<Int, Int>()
  while rows.next() {
    if rows.row.all(cell => players.key(cell).is_empty()) { continue }
    player = read_player(rows)
    name_key = players.key(player.name)
    if name_lines.get(name_key) is some(first) { fail ListError.repeated_name(rows.line, first) }
    name_lines[name_key] = rows.line
    if player.seed is some(seed) {
      if seed_lines.get(seed) is some(first) { fail ListError.repeated_seed(rows.line, first) }
      seed_lines[seed] = rows.line
    }

    entrants.push(player)
  }

  for seed in 1..=seed_lines.size {
    if not seed_lines.has(seed) { fail ListError.missing_seed(seed) }
  }

  if entrants.size < 2 { fail ListError.too_few }
  var by_name = entrants.map(player => (players.key(player.name), player))
  by_name.sort_by(entry => entry.0[..])
  with_one_spelling_per_club(by_name.map(entry => entry.1))
}

fn read_player(row: csv.Reader) -> Player {
  name = cell(row, "name") else fail ListError.bad_name(row.line)
  var player = Player { name: Name.of(name) else fail ListError.bad_name(row.line) }
  if cell(row, "club") is some(club) {
    player.club = Name.of(club) else fail ListError.bad_club(row.line)
  }

  if cell(row, "seed") is some(digits) {
    number = digits.to_int() else fail ListError.bad_seed(row.line)
    player.seed = Seed.of(number) else fail ListError.bad_seed(row.line)
  }

  player
}

// Returns none if the cell looks blank.
fn cell(row: csv.Reader, column: Str) -> Text? {
  typed = row.get(column) else panic("the header was checked for this column")
  if players.key(typed).is_empty() { none } else { players.tidy(typed) }
}

// Each club gets the spelling that its first member used.
fn with_one_spelling_per_club(take entrants: List<Player>) -> List<Player> {
  var spellings = Map<Text, Name>()
  for edit player in entrants {
    if player.club is some(club) {
      player.club = spellings.get_or_insert(players.key(club), club)
    }
  }

  entrants
}
