// Names and clubs match if their keys do. The rules here let the rest of the program, and its
// claims, compare them as plain text.
part lemmas/names

import ./players { Name, Player }
import ./seeding

pub spec fn are_clear(field: [Player], withdrawn: [Name]) -> Bool {
  are_distinct(field, withdrawn)
    and clubs_have_one_spelling(field)
    and none_is_blank(field, withdrawn)
}

// A blank can't pass for a player or a club.
pub spec fn none_is_blank(field: [Player], withdrawn: [Name]) -> Bool {
  (every player in field { has_no_blank(player) })
    and every name in withdrawn { not players.key(name).is_empty() }
}

pub spec fn has_no_blank(player: Player) -> Bool {
  not players.key(player.name).is_empty()
    and if player.club is some(club) { not players.key(club).is_empty() }
}

pub fn check_blanks(field: [Player], withdrawn: [Name]) -> Bool {
  claim result == none_is_blank(field, withdrawn)

  field.all(player => not players.is_blank(player.name) and not player.has_blank_club())
    and withdrawn.all(name => not players.is_blank(name))
}

// No name could be mistaken for another, whether its player is in the field or has withdrawn.
pub spec fn are_distinct(field: [Player], withdrawn: [Name]) -> Bool {
  field.all_distinct(player => players.key(player.name))
    and withdrawn.all_distinct(name => players.key(name))
    and every player in field {
      every name in withdrawn { players.key(player.name) != players.key(name) }
    }
}

// Someone with this name is playing, or has withdrawn.
pub spec fn is_taken(name: Str, field: [Player], withdrawn: [Name]) -> Bool {
  (any player in field { players.key(player.name) == players.key(name) })
    or any gone in withdrawn { players.key(gone) == players.key(name) }
}

// Who has a name.
pub type Holder = playing(Player) | withdrawn | nobody

pub fn holder_of(name: Str, field: [Player], withdrawn: [Name]) -> Holder {
  claim (result is :nobody) == not is_taken(name, field, withdrawn)
  claim (result is :playing(_))
    == field.any(player => players.key(player.name) == players.key(name))
  claim if result is :playing(player) {
    field.has(player) and players.key(player.name) == players.key(name)
  }

  key = players.key(name)
  if field.first_where(player => players.key(player.name) == key) is some(found) {
    return :playing(found)
  }

  if withdrawn.any(gone => players.key(gone) == key) { :withdrawn } else { :nobody }
}

pub fn check_distinct(field: [Player], withdrawn: [Name]) -> Bool {
  claim result == are_distinct(field, withdrawn)

  keys = field.map(player => players.key(player.name)) + withdrawn.map(name => players.key(name))
  has_no_repeats(keys)
}

fn has_no_repeats(keys: [Text]) -> Bool {
  claim result == keys.all_distinct(key => key)

  Set.of(keys).size == keys.size
}

// Clubmates have exactly the same text for their club.
pub spec fn clubs_have_one_spelling(field: [Player]) -> Bool {
  every a in field {
    every b in field {
      if a.club is some(one) and b.club is some(other) and players.key(one) == players.key(other) {
        one == other
      }
    }
  }
}

pub fn check_spellings(field: [Player]) -> Bool {
  claim result == clubs_have_one_spelling(field)

  spellings = Set.of(field.filter_map(player => player.club)).keys()
  prove every player in field {
    if player.club is some(club) { spellings.has(club) }
  }

  prove every club in spellings {
    any player in field { player.club == club }
  }

  prove spellings.all_distinct(club => club)
  keys = spellings.map(club => players.key(club))
  has_no_repeats(keys)
}

// Returns the players in order of name, with each club spelled as its first member spelled it.
pub fn standardized(field: [Player]) -> List<Player> {
  claim result.size == field.size and clubs_have_one_spelling(result)
  claim if are_distinct(field, []) { are_distinct(result, []) }
  claim if none_is_blank(field, []) { none_is_blank(result, []) }
  claim if seeding.counts_up(field) { seeding.counts_up(result) }

  var by_name = field.map(player => (players.key(player.name), player))
  by_name.sort_by(entry => entry.0[..])
  sorted = by_name.map(entry => entry.1)
  prove is_permutation(sorted, field) by {
    entries = field.map(player => (players.key(player.name), player))
    permutation_map(by_name, entries, entry => entry.1)
    prove entries.map(entry => entry.1) == field
  }

  proof permutation_distinct(sorted, field, player => players.key(player.name))
  proof seeding.order_is_ignored(sorted, field)
  with_one_spelling_per_club(sorted)
}

// Returns the newcomer with their club spelled as the field spells it, if anyone there is in it.
pub fn spelled_as_in(field: [Player], newcomer: Player) -> Player {
  claim is_respelling(result, newcomer)
  claim if clubs_have_one_spelling(field) {
    every player in field { spell_alike(player, result) }
  }

  claim result == newcomer or any player in field { player.club == result.club }

  key = players.key(newcomer.club else return newcomer)
  clubmate = field.first_where(player => player.club is some(club) and players.key(club) == key)
    else return newcomer
  Player { ..newcomer, club: clubmate.club }
}

// If they're clubmates, they have exactly the same text for their club.
spec fn spell_alike(a: Player, b: Player) -> Bool {
  if a.club is some(one) and b.club is some(other) and players.key(one) == players.key(other) {
    one == other
  }
}

spec fn is_respelling(after: Player, before: Player) -> Bool {
  after.name == before.name
    and after.seed == before.seed
    and if before.club is some(club) {
      after.club is some(respelled) and players.key(respelled) == players.key(club)
    } else {
      after.club is none
    }
}

fn with_one_spelling_per_club(take field: List<Player>) -> List<Player> {
  claim clubs_have_one_spelling(result) and result.size == (old field).size
  claim every at, player in result { is_respelling(player, (old field)[at]) }
  claim seeding.counts_up(result) == seeding.counts_up(old field)

  var spellings = Map<Text, Name>()
  for at, edit player in field {
    invariant every key, club in spellings { players.key(club) == key }
    invariant every done in field[..at] {
      if done.club is some(club) { spellings.get(players.key(club)) == club }
    }

    if player.club is some(club) {
      player.club = spellings.get_or_insert(players.key(club), club)
    }
  }

  proof seeding.only_seeds_matter(field, old field)
  field
}
