// How the search's indexes and totals stand for a bracket.
part of apart

spec fn player_at(index: Int, field: [Player]) -> Player {
  field.get(index) else Player { name: "?" }
}

spec fn match_of(pair: Pair, field: [Player]) -> Match {
  first = player_at(pair.first, field)
  if pair.second is some(second) {
    Match { first, second: player_at(second, field) }
  } else {
    Match { first }
  }
}

spec fn Search.matches(self) -> [Match] { @pairs.map(pair => match_of(pair, @field)) }

spec fn is_from(pair: Pair, field_size: Int) -> Bool {
  0 <= pair.first < field_size and if pair.second is some(second) { 0 <= second < field_size }
}

// Players have the same number for their club just when they're clubmates.
spec fn numbers_clubs(club_of: [Int?], field: [Player], club_count: Int) -> Bool {
  club_of.size == field.size and every i, player in field {
    (club_of[i] is none) == (player.club is none)
      and (if club_of[i] is some(club) { 0 <= club < club_count })
      and every j, other in field { (club_of[i] == club_of[j]) == (player.club == other.club) }
  }
}

spec fn members_among(pair: Pair, club: Int, club_of: [Int?]) -> Int {
  Int(is_member(pair.first, club, club_of))
    + Int(pair.second is some(second) and is_member(second, club, club_of))
}

spec fn is_member(index: Int, club: Int, club_of: [Int?]) -> Bool {
  0 <= index < club_of.size and club_of[index] == club
}

spec fn counts_members(tally: Tally, club: Int, pairs: [Pair], club_of: [Int?]) -> Bool {
  tally.counts().size == pairs.size
    and every at, pair in pairs { tally.counts()[at] == members_among(pair, club, club_of) }
}

// The swap would put x in its place a, and y in its place b.
spec fn Search.leads_to(self, swap: Swap, x: Pair, y: Pair) -> Bool {
  swaps.is_possible(@matches(), swap)
    and is_from(x, @field.size)
    and is_from(y, @field.size)
    and swaps.exchanged(@matches()[swap.a], @matches()[swap.b], swap.movers)
      == (match_of(x, @field), match_of(y, @field))
    and (swap.movers == :matches or @matches()[swap.a].is_bye() == @matches()[swap.b].is_bye())
}

spec fn improves(matches: [Match], swap: Swap) -> Bool {
  opaque
  swaps.is_allowed(matches, swap) and counts.is_better(swaps.made(matches, swap), matches)
}

proof fn tally_has_members(search: Search, index: Int) {
  require 0 <= index < search.field.size
  claim if search.club_of[index] is some(club) {
    search.members[club].counts()
      == counts.members_by_match(search.matches(), search.field[index].club)
  }

  club = search.club_of[index] else return
  prove counts_members(search.members[club], club, search.pairs, search.club_of)
}

proof fn improvement_keeps_limits(matches: [Match], start: [Match], swap: Swap) {
  require limits.are_kept(matches, start), improves(matches, swap), matches.size <= max_matches
  require matches == start or counts.is_better(matches, start)
  claim limits.are_kept(swaps.made(matches, swap), start)
  claim counts.is_better(swaps.made(matches, swap), start)

  after = swaps.made(matches, swap)
  prove counts.count(after, 0) <= counts.count(matches, 0)
  swaps.allowed_swap_keeps_limits(matches, start, swap)
  if matches != start { counts.better_is_transitive(after, matches, start) }
}

// Of the swaps that keep the limits, `improves` misses none that's better, and takes no other.
proof fn improving_is_bettering(matches: [Match], ordinary: [Match]) {
  require limits.are_kept(matches, ordinary), matches.size <= max_matches
  claim is_unbettered(matches, ordinary) == every swap: Swap { not improves(matches, swap) }

  prove every swap: Swap {
    improves(matches, swap) == is_bettered_by(matches, ordinary, swap)
  } by {
    if improves(matches, swap) {
      prove counts.count(swaps.made(matches, swap), 0) <= counts.count(matches, 0)
      swaps.allowed_swap_keeps_limits(matches, ordinary, swap)
    }

    if is_bettered_by(matches, ordinary, swap) {
      swaps.only_allowed_swaps_keep_limits(matches, ordinary, swap)
    }
  }
}
