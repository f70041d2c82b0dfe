// Who is in a tournament.
import unicode

// A player's or a club's name. It's safe to print, and fits on one line.
pub type Name = Text where not it.is_empty() and it.chars.all(c => not c.is_unsafe_to_print())

// 1 is the strongest.
pub type Seed = Int where it >= 1

// Clubmates have exactly the same `club`, since spellings are unified as a file is read.
pub data Player { name: Name, club: Name? = none, seed: Seed? = none }

// A lower rank is stronger, and unseeded players share the last one.
pub fn Player.rank(self) -> Int {
  claim if @seed is some(seed) { result == seed } else { result == Int.max_value() }

  @seed else Int.max_value()
}

pub fn Player.is_in(self, club: Str) -> Bool { @club is some(own) and own == club }

pub fn Player.has_blank_club(self) -> Bool { @club is some(club) and is_blank(club) }

// The seeds below the leaver move up one.
pub fn Player.after_withdrawal_of(self, leaver: Player) -> Player {
  claim result.name == @name and result.club == @club
  claim if @seed is some(own) and leaver.seed is some(gone) and own > gone {
    result.seed is some(now) and now == own - 1
  } else {
    result.seed == @seed
  }

  own = @seed else return self
  if own > leaver.rank() { Player { ..self, seed: own - 1 } } else { self }
}

// The same field, with the reserve in place of the leaver.
pub spec fn with_reserve(leaver: Player, reserve: Player, field: [Player]) -> [Player] {
  field.map(player => if player == leaver { reserve } else { player })
}

// Returns whoever is on this player's line once a reserve has come in.
pub fn Player.with_reserve(self, leaver: Player, reserve: Player) -> Player {
  if self == leaver { reserve } else { self }
}

// Everyone but the leaver, with the lower seeds moved up.
pub spec fn left_after(leaver: Player, field: [Player]) -> [Player] {
  field.filter(player => player != leaver).map(player => player.after_withdrawal_of(leaver))
}

pub fn remaining(leaver: Player, field: [Player]) -> List<Player> {
  claim result == left_after(leaver, field)

  field.filter(player => player != leaver).map(player => player.after_withdrawal_of(leaver))
}

// Returns the text with single spaces between its words, and none around them.
pub fn tidy(typed: Str) -> Text { unicode.words(typed).join(" ") }

// Names have the same key if they differ only in case, spacing, invisible characters or how an
// accent was typed.
pub fn key(name: Str) -> Text {
  var visible = ""
  for c in name.chars {
    if not unicode.is_default_ignorable(c) { visible.push_char(c) }
  }

  unicode.name_key(tidy(visible))
}

expect key(" ZOË  Lee") == key("zoe\u{308} Lee\u{200b}")
expect key("Zoe Lee") != key("Zoë Lee")

// There's nothing in the text but spaces and invisible characters.
pub fn is_blank(text: Str) -> Bool { key(text).is_empty() }

pub fn quoted(spelling: Str) -> Text {
  claim result.contains(spelling)

  "\"{spelling}\""
}

pub fn quoted_list(spellings: [Name], separator: Str) -> Text {
  claim every spelling in spellings { result.contains(spelling) }

  spellings.map(spelling => quoted(spelling)).join(separator)
}
