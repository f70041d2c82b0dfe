// A bracket is its first-round matches from top to bottom. The winners of neighboring matches meet
// in the next round, and a player's place is the index of their match.
part lemmas/bracket

import ./players { Player }

// `first` has a bye if there's no `second`, and is never the lower seed of the two.
pub data Match { first: Player, second: Player? = none }

pub fn Match.is_bye(self) -> Bool { @second is none }

pub fn Match.has(self, player: Player) -> Bool { @first == player or @second == player }

pub fn Match.has_club(self, club: Str) -> Bool {
  claim result == (@first.club == club or @second?.club == club)

  @first.is_in(club) or (@second is some(second) and second.is_in(club))
}

// A clash is a match between clubmates.
pub fn Match.is_clash(self) -> Bool {
  claim result == (@first.club is not none and @first.club == @second?.club)

  @first.club is some(club) and @second is some(second) and second.is_in(club)
}

pub fn Match.players(self) -> List<Player> {
  if @second is some(second) { [@first, second] } else { [@first] }
}

pub fn Match.with_reserve(self, leaver: Player, reserve: Player) -> Match {
  Match {
    first: @first.with_reserve(leaver, reserve),
    second: @second.map(second => second.with_reserve(leaver, reserve)),
  }
}

// The reserve is on the leaver's line, and every other line is as it was.
pub spec fn is_line_taken(
  after: [Match],
  leaver: Player,
  reserve: Player,
  before: [Match],
) -> Bool {
  after.size == before.size and every at, was in before {
    after[at].first == (if was.first == leaver { reserve } else { was.first })
      and if was.second == leaver {
        after[at].second == reserve
      } else {
        after[at].second == was.second
      }
  }
}

pub spec fn everyone_in(matches: [Match]) -> [Player] {
  matches.flat_map(pair => if pair.second is some(second) {
    [pair.first, second]
  } else {
    [pair.first]
  })
}

pub fn players_in(matches: [Match]) -> List<Player> {
  claim result == everyone_in(matches)

  matches.flat_map(pair => pair.players())
}

// Returns the number of matches in the smallest bracket that holds this many players.
pub fn match_count(player_count: Size) -> Int {
  claim result.is_power_of_two() and player_count <= 2 * result
  claim result < player_count or result == 1

  var count = 1
  while 2 * count < player_count { count *= 2 }
  count
}
