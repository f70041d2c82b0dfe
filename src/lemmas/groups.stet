// What stays true of the groups as players move between them.
part of revising

spec fn everyone_in(groups: [List<Player>]) -> [Player] { groups.flat_map(group => group) }

spec fn is_ranked(group: [Player]) -> Bool {
  every i in 0..group.size {
    every j in 0..i { group[j].rank() <= group[i].rank() }
  }
}

spec fn are_sound(groups: [List<Player>]) -> Bool {
  groups.size <= 1 << 56
    and groups.size.is_power_of_two()
    and seeding.counts_up(everyone_in(groups))
    and every group in groups { is_ranked(group) }
}

spec fn are_regrouped(after: [List<Player>], before: [List<Player>]) -> Bool {
  are_sound(after)
    and after.size == before.size
    and everyone_in(after).size == everyone_in(before).size
    and is_permutation(everyone_in(after), everyone_in(before))
}

spec fn at_most_one_is_empty(groups: [List<Player>]) -> Bool {
  every a in 0..groups.size {
    every b in 0..a { groups[a].size > 0 or groups[b].size > 0 }
  }
}

// Nobody can meet a higher seed too early.
spec fn are_spread(groups: [List<Player>]) -> Bool {
  every a, group in groups {
    every b, other in groups {
      every higher in group {
        every lower in other {
          if higher.rank() < lower.rank() { rules.meeting(a, b, groups.size) < 2 * lower.rank() }
        }
      }
    }
  }
}

spec fn is_move(
  after: [List<Player>],
  before: [List<Player>],
  from: Int,
  at: Int,
  to: Int,
) -> Bool {
  after.size == before.size
    and 0 <= from < before.size
    and 0 <= at < before[from].size
    and 0 <= to < before.size
    and to != from
    and after[from] == before[from].without(at)
    and after[to].size == before[to].size + 1
    and is_permutation(after[to], before[to] + [before[from][at]])
    and every i, group in after { i == from or i == to or group == before[i] }
}

proof fn groups_count_everyone(groups: [List<Player>], counts: fn(Player) -> Bool) {
  claim everyone_in(groups).count(counts) == groups.sum(group => group.count(counts))
  claim everyone_in(groups).size == groups.sum(group => group.size)

  if groups.size > 0 { groups_count_everyone(groups[..groups.size - 1], counts) }
}

proof fn moving_keeps_players(
  after: [List<Player>],
  before: [List<Player>],
  from: Int,
  at: Int,
  to: Int,
) {
  require is_move(after, before, from, at, to), are_sound(before), is_ranked(after[to])
  claim are_regrouped(after, before)

  prove after == before.with_item_at(from, after[from]).with_item_at(to, after[to])
  prove every player in everyone_in(after) + everyone_in(before) {
    everyone_in(after).count_of(player) == everyone_in(before).count_of(player)
  } by {
    groups_count_everyone(after, other => other == player)
    groups_count_everyone(before, other => other == player)
    prove after[from].count(other => other == player) + after[to].count(other => other == player)
      == before[from].count(other => other == player) + before[to].count(other => other == player)
  }

  seeding.order_is_ignored(everyone_in(after), everyone_in(before))
}

proof fn groups_hold_everyone(groups: [List<Player>]) {
  claim every group in groups {
    every player in group { everyone_in(groups).has(player) }
  }

  claim every player in everyone_in(groups) {
    any group in groups { group.has(player) }
  }
}

// A seed's number says which group they're in, and where.
proof fn seeds_are_unique(groups: [List<Player>]) {
  require seeding.counts_up(everyone_in(groups))
  claim every a, group in groups {
    every b, other in groups {
      every i, one in group {
        every j, player in other {
          if one.seed is not none and one.seed == player.seed { a == b and i == j }
        }
      }
    }
  } by {
    if one.seed is some(seed) and one.seed == player.seed {
      seeding.no_seed_is_past_the_count(everyone_in(groups))
      prove seeding.holder_count(everyone_in(groups), seed) == 1
      only_one_passes(groups, each => each.seed is some(own) and own == seed, a, i, b, j)
    }
  }
}

proof fn only_one_passes(
  groups: [List<Player>],
  passes: fn(Player) -> Bool,
  a: Int,
  i: Int,
  b: Int,
  j: Int,
) {
  require 0 <= a < groups.size, 0 <= i < groups[a].size, passes(groups[a][i])
  require 0 <= b < groups.size, 0 <= j < groups[b].size, passes(groups[b][j])
  require everyone_in(groups).count(passes) == 1
  claim a == b and i == j

  groups_count_everyone(groups, passes)
  rest = groups.with_item_at(a, groups[a].without(i))
  prove rest[b].count(passes) == 0
}

// Only the first in a group can be one of the seeds who have to be spread.
proof fn only_leaders_are_spread(groups: [List<Player>]) {
  require are_sound(groups), are_spread(groups)
  claim every a, group in groups {
    every i in 1..group.size { group[i].rank() > groups.size }
  } by {
    seeds_are_unique(groups)
    prove group[0].rank() <= group[i].rank()
    prove rules.meeting(a, a, groups.size) == 2 * groups.size
  }
}
