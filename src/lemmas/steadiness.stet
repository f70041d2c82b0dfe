// Why nobody moves if the rules hold with everyone left in place.
part of revising

// If some bracket has everyone in place and keeps the rules about seeds, there's nothing to mend.
proof fn still_bracket_is_settled(
  groups: [List<Player>],
  leaver: Player,
  matches: [Match],
  merged: Int,
  still: [Match],
) {
  require is_regrouped(groups, leaver, matches, merged), are_sound(groups)
  require groups.size < everyone_in(groups).size <= 2 * groups.size
  require is_permutation(
    everyone_in(groups),
    players.left_after(leaver, bracket.everyone_in(matches)),
  )
  require rules.is_laid_out(still), moves_nobody(still, leaver, matches)
  claim is_settled(groups)

  still_bracket_has_everyone(still, leaver, matches)
  field = bracket.everyone_in(still)
  seeding.order_is_ignored(field, everyone_in(groups))
  bracket.each_match_played_adds_one(still)
  if still.size < groups.size { rules.powers_are_far_apart(still.size, groups.size) }
  if still.size > groups.size { rules.powers_are_far_apart(groups.size, still.size) }
  prove still.size == groups.size and merged_in(still, matches) == merged
  prove every at, group in groups {
    group.size == still[at].players().size and every player in group { still[at].has(player) }
  } by {
    prove is_permutation(group, still[at].players())
  }

  prove every a, group in groups {
    every b, other in groups {
      every higher in group {
        every lower in other {
          if higher.rank() < lower.rank() { rules.meeting(a, b, groups.size) < 2 * lower.rank() }
        }
      }
    }
  }

  prove every at, group in groups {
    every player in group {
      if group.size == 2 { player.rank() > byes_among(groups) }
    }
  } by {
    rules.top_seeds_have_the_byes(still, still[at], player)
  }
}

spec fn is_settled(groups: [List<Player>]) -> Bool {
  are_spread(groups) and have_room(groups) and every group in groups { group.size > 0 }
}

proof fn still_bracket_has_everyone(still: [Match], leaver: Player, matches: [Match]) {
  require moves_nobody(still, leaver, matches)
  claim is_permutation(
    bracket.everyone_in(still),
    players.left_after(leaver, bracket.everyone_in(matches)),
  )

  first_matches_have_everyone(still, leaver, matches, still.size)
}

proof fn first_matches_have_everyone(still: [Match], leaver: Player, matches: [Match], end: Int) {
  require moves_nobody(still, leaver, matches), 0 <= end <= still.size
  claim is_permutation(
    bracket.everyone_in(still[..end]),
    players.left_after(leaver, bracket.everyone_in(matches[..end * merged_in(still, matches)])),
  )
  decreases end

  if end == 0 { return }
  last = end - 1
  merged = merged_in(still, matches)
  first_matches_have_everyone(still, leaver, matches, last)
  earlier = bracket.everyone_in(matches[..last * merged])
  prove bracket.everyone_in(still[..end])
    == bracket.everyone_in(still[..last]) + still[last].players()
  prove matches[..end * merged] == matches[..last * merged] + matches[last * merged..end * merged]
  prove bracket.everyone_in(matches[..end * merged]) == earlier + neighbors(matches, last, merged)
  prove players.left_after(leaver, earlier + neighbors(matches, last, merged))
    == players.left_after(leaver, earlier)
      + players.left_after(leaver, neighbors(matches, last, merged))
}

// The top seeds fill the sections, one each, and only the last of them can be in the vacancy's.
proof fn spread_seed_can_stay(
  groups: [List<Player>],
  vacancy: Int,
  rank: Int,
  place: Int,
  at: Int,
) {
  require are_sound(groups), are_spread(groups), are_spread_around(groups, vacancy, rank)
  require 0 <= place < groups.size, 0 <= at < groups[place].size, groups[place][at].seed == rank
  require rank <= groups.size, rank.is_power_of_two()
  claim rules.meeting(place, vacancy, groups.size) >= 2 * rank

  if rules.meeting(place, vacancy, groups.size) >= 2 * rank { return }
  groups_hold_everyone(groups)
  seeding.no_seed_is_past_the_count(everyone_in(groups))
  prove every seed in 1..=rank {
    any player in groups[place_of(groups, seed, vacancy)] { player.seed == seed }
  } by {
    prove seeding.holder_count(everyone_in(groups), seed) == 1
    prove any player in everyone_in(groups) { player.seed == seed }
  }

  prove place_of(groups, rank, vacancy) == place by { seeds_are_unique(groups) }
  prove place_of(groups, 0, vacancy) == vacancy
  size = groups.size / rank
  rules.sections_tell_meeting(place, vacancy, rank, groups.size)
  prove every lower in 0..=rank {
    every higher in 0..lower {
      place_of(groups, higher, vacancy) / size != place_of(groups, lower, vacancy) / size
    }
  } by {
    (a, b) = (place_of(groups, higher, vacancy), place_of(groups, lower, vacancy))
    rules.sections_nest(a, b, b, groups.size)
    prove rules.meeting(a, b, groups.size) < 2 * rank
    rules.sections_tell_meeting(a, b, rank, groups.size)
  }

  prove size >= 1
  prove every seed in 0..=rank { 0 <= place_of(groups, seed, vacancy) / size < rank }
  places = range_list(0, rank + 1).map(seed => place_of(groups, seed, vacancy))
  pigeonhole_in_range(places, each => each / max(size, 1), 0, rank)
}

// Returns a seed's group, or the vacancy if there's no such seed.
spec fn place_of(groups: [List<Player>], seed: Int, vacancy: Int) -> Int {
  claim result == vacancy or 0 <= result < groups.size

  groups.find_where(group => group.any(player => player.seed is some(own) and own == seed))
    else vacancy
}

// Two brackets that both have everyone in place differ at most in who is first in a match.
pub proof fn still_brackets_clash_alike(
  one: [Match],
  other: [Match],
  leaver: Player,
  matches: [Match],
) {
  require moves_nobody(one, leaver, matches), moves_nobody(other, leaver, matches)
  require rules.is_right_size(one), rules.is_right_size(other), rules.clashes_are_forced(other)
  claim rules.clashes_are_forced(one)

  still_bracket_has_everyone(one, leaver, matches)
  still_bracket_has_everyone(other, leaver, matches)
  bracket.each_match_played_adds_one(one)
  bracket.each_match_played_adds_one(other)
  prove one.size == other.size
  prove every at, pair in one {
    pair == other[at] or (pair.second == other[at].first and other[at].second == pair.first)
  } by {
    prove is_permutation(pair.players(), other[at].players())
    permutation_size(pair.players(), other[at].players())
    permutation_has_same_items(pair.players(), other[at].players())
  }
}
