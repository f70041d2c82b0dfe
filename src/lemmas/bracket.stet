// How a bracket's players can be counted match by match.
part of bracket

pub spec fn head_count(matches: [Match], counts: fn(Player) -> Bool) -> Int {
  matches.sum(pair => {
    (if counts(pair.first) { 1 } else { 0 })
      + (if pair.second is some(second) and counts(second) { 1 } else { 0 })
  })
}

pub proof fn heads_are_players(matches: [Match], counts: fn(Player) -> Bool) {
  claim head_count(matches, counts) == everyone_in(matches).count(counts)

  if matches.size > 0 { heads_are_players(matches[..matches.size - 1], counts) }
}

pub proof fn everyone_has_a_match(matches: [Match]) {
  claim every pair in matches { everyone_in(matches).has(pair.first) }
  claim every pair in matches {
    if pair.second is some(second) { everyone_in(matches).has(second) }
  }

  claim every player in everyone_in(matches) {
    any pair in matches { pair.first == player or pair.second == player }
  }
}

// A bracket holds a field if it has each player as often as the field does.
pub proof fn holds_field(matches: [Match], field: [Player]) {
  require every player: Player {
    head_count(matches, other => other == player) == field.count_of(player)
  }

  claim is_permutation(everyone_in(matches), field)

  prove every player in everyone_in(matches) + field {
    everyone_in(matches).count_of(player) == field.count_of(player)
  } by {
    heads_are_players(matches, other => other == player)
  }
}

pub proof fn each_match_played_adds_one(matches: [Match]) {
  claim everyone_in(matches).size == matches.size + matches.count(pair => not pair.is_bye())

  if matches.size > 0 { each_match_played_adds_one(matches[..matches.size - 1]) }
}

pub proof fn player_has_one_match(matches: [Match], player: Player, place: Int) {
  require everyone_in(matches).count_of(player) == 1
  require 0 <= place < matches.size, matches[place].has(player)
  claim every at, pair in matches {
    if pair.has(player) { at == place }
  } by {
    heads_are_players(matches, other => other == player)
  }
}

pub proof fn reserve_joins_field(after: [Match], leaver: Player, reserve: Player, before: [Match]) {
  require is_line_taken(after, leaver, reserve, before)
  claim everyone_in(after) == players.with_reserve(leaver, reserve, everyone_in(before))

  if before.size > 0 {
    reserve_joins_field(after[..after.size - 1], leaver, reserve, before[..before.size - 1])
  }
}
