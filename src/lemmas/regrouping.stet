// What is true of the groups when the leaver has gone and nobody else has moved yet.
part of revising

pub spec fn can_leave(leaver: Player, matches: [Match]) -> Bool {
  field = bracket.everyone_in(matches)
  rules.is_laid_out(matches)
    and seeding.counts_up(field)
    and field.count_of(leaver) == 1
    and 3 <= field.size <= 1 << 56
}

spec fn is_regrouped(
  groups: [List<Player>],
  leaver: Player,
  matches: [Match],
  merged: Int,
) -> Bool {
  (merged == 1 or merged == 2)
    and groups.size * merged == matches.size
    and every at, group in groups {
      is_ranked(group)
        and is_permutation(group, players.left_after(leaver, neighbors(matches, at, merged)))
    }
}

proof fn bracket_stays_or_halves(leaver: Player, matches: [Match], match_count: Int) {
  require can_leave(leaver, matches), match_count.is_power_of_two()
  require match_count < bracket.everyone_in(matches).size - 1 <= 2 * match_count
  claim matches.size == match_count
    or (matches.size == 2 * match_count and bracket.everyone_in(matches).size == matches.size + 1)
  claim matches.size / match_count == if matches.size == match_count { 1 } else { 2 }
  claim any pair in matches { pair.has(leaver) }

  bracket.everyone_has_a_match(matches)
  bracket.each_match_played_adds_one(matches)
  prove matches.size < bracket.everyone_in(matches).size <= 2 * matches.size
}

proof fn regrouping_keeps_players(
  groups: [List<Player>],
  leaver: Player,
  matches: [Match],
  merged: Int,
) {
  require can_leave(leaver, matches), is_regrouped(groups, leaver, matches, merged)
  require groups.size <= 1 << 56, groups.size.is_power_of_two()
  claim is_permutation(
    everyone_in(groups),
    players.left_after(leaver, bracket.everyone_in(matches)),
  )
  claim are_sound(groups) and everyone_in(groups).size == bracket.everyone_in(matches).size - 1

  field = players.left_after(leaver, bracket.everyone_in(matches))
  first_groups_hold_first_matches(groups, leaver, matches, merged, groups.size)
  seeding.withdrawal_keeps_count(leaver, bracket.everyone_in(matches))
  seeding.order_is_ignored(everyone_in(groups), field)
}

proof fn first_groups_hold_first_matches(
  groups: [List<Player>],
  leaver: Player,
  matches: [Match],
  merged: Int,
  end: Int,
) {
  require is_regrouped(groups, leaver, matches, merged), 0 <= end <= groups.size
  claim is_permutation(
    everyone_in(groups[..end]),
    players.left_after(leaver, bracket.everyone_in(matches[..end * merged])),
  )
  decreases end

  if end == 0 { return }
  last = end - 1
  first_groups_hold_first_matches(groups, leaver, matches, merged, last)
  earlier = bracket.everyone_in(matches[..last * merged])
  prove matches[..end * merged] == matches[..last * merged] + matches[last * merged..end * merged]
  prove players.left_after(leaver, earlier + neighbors(matches, last, merged))
    == players.left_after(leaver, earlier)
      + players.left_after(leaver, neighbors(matches, last, merged))
}

proof fn neighbors_by_match(matches: [Match], at: Int, merged: Int) {
  require merged == 1 or merged == 2, 0 <= at, (at + 1) * merged <= matches.size
  claim neighbors(matches, at, merged)
    == if merged == 1 {
      matches[at].players()
    } else {
      matches[2 * at].players() + matches[2 * at + 1].players()
    }
}

// A bracket halves only when it had one match that was played, so no group has four.
proof fn regrouping_leaves_a_gap(
  groups: [List<Player>],
  leaver: Player,
  matches: [Match],
  merged: Int,
  place: Int,
) {
  require can_leave(leaver, matches), is_regrouped(groups, leaver, matches, merged)
  require 0 <= place < matches.size, matches[place].has(leaver)
  require merged == 1 or bracket.everyone_in(matches).size == matches.size + 1
  claim have_one_gap(groups, place / merged, merged + 1)

  bracket.each_match_played_adds_one(matches)
  prove every at, group in groups {
    if at == place / merged { group.size < merged + 1 } else { 1 <= group.size <= merged + 1 }
  } by {
    nearby = neighbors(matches, at, merged)
    neighbors_by_match(matches, at, merged)
    permutation_size(group, players.left_after(leaver, nearby))
    prove group.size == nearby.size - nearby.count_of(leaver)
    if merged == 2 {
      prove matches.without(2 * at)[2 * at] == matches[2 * at + 1]
      prove matches[2 * at].is_bye() or matches[2 * at + 1].is_bye()
    }

    prove 1 <= nearby.size <= merged + 1
    if at == place / merged {
      prove nearby.has(leaver)
    } else {
      bracket.player_has_one_match(matches, leaver, place)
      prove not nearby.has(leaver)
    }
  }
}

proof fn regrouping_keeps_spread(
  groups: [List<Player>],
  leaver: Player,
  matches: [Match],
  merged: Int,
  place: Int,
) {
  require can_leave(leaver, matches),
    is_regrouped(groups, leaver, matches, merged),
    are_sound(groups)
  require 0 <= place < matches.size, matches[place].has(leaver)
  claim are_spread_around(groups, place / merged, leaver.rank())
  claim if leaver.seed is none { are_spread(groups) }

  vacancy = place / merged
  neighbors_by_match(matches, vacancy, merged)
  prove every b, other in groups {
    every lower in other {
      rules.meeting(vacancy, b, groups.size)
        < 2 * max(leaver.rank(), rank_beside(lower, leaver.rank()))
    }
  } by {
    former = former_self(lower, b, groups, leaver, matches, merged)
    neighbors_were_spread(matches, merged, groups.size, leaver, vacancy, former, b)
  }

  prove every b, other in groups {
    every lower in other {
      every a, group in groups {
        every higher in group {
          if higher.rank() < lower.rank() {
            rules.meeting(a, b, groups.size) < 2 * rank_beside(lower, leaver.rank())
          }
        }
      }
    }
  } by {
    one = former_self(higher, a, groups, leaver, matches, merged)
    two = former_self(lower, b, groups, leaver, matches, merged)
    neighbors_were_spread(matches, merged, groups.size, one, a, two, b)
  }

  if leaver.seed is none { last_seed_ends_it(groups, vacancy, leaver.rank()) }
}

// Returns a group's player as they were before the seeds moved up.
spec fn former_self(
  player: Player,
  at: Int,
  groups: [List<Player>],
  leaver: Player,
  matches: [Match],
  merged: Int,
) -> Player {
  require is_regrouped(groups, leaver, matches, merged),
    0 <= at < groups.size,
    groups[at].has(player)
  claim neighbors(matches, at, merged).has(result) and result != leaver
  claim result.after_withdrawal_of(leaver) == player

  neighbors(matches, at, merged)
      .first_where(former => former != leaver and former.after_withdrawal_of(leaver) == player)
    else player
}

proof fn neighbors_were_spread(
  matches: [Match],
  merged: Int,
  size: Int,
  one: Player,
  a: Int,
  other: Player,
  b: Int,
) {
  require rules.is_laid_out(matches), merged == 1 or merged == 2, size * merged == matches.size
  require 0 <= a < size, neighbors(matches, a, merged).has(one)
  require 0 <= b < size, neighbors(matches, b, merged).has(other), one != other
  require size <= 1 << 56, size.is_power_of_two()
  claim rules.meeting(a, b, size) < 2 * max(one.rank(), other.rank())

  neighbors_by_match(matches, a, merged)
  neighbors_by_match(matches, b, merged)
  x = if merged == 1 { a } else if matches[2 * a].has(one) { 2 * a } else { 2 * a + 1 }
  y = if merged == 1 { b } else if matches[2 * b].has(other) { 2 * b } else { 2 * b + 1 }
  rules.no_round_is_between(a, b, size, 1)
  if x != y {
    prove rules.meet_late_enough(matches[x].first, x, matches[y].first, y, matches.size)
    prove rules.meeting(a, b, size) == rules.left_when_meeting(x, y, matches.size)
  }
}
