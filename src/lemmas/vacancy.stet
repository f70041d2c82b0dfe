// Why passing the vacancy down from tier to tier spreads the seeds again.
part of revising

// The seeds would be spread if one more, of this rank, stood in the vacancy and pushed the rest
// down.
spec fn are_spread_around(groups: [List<Player>], vacancy: Int, rank: Int) -> Bool {
  0 <= vacancy < groups.size and every b, other in groups {
    every lower in other {
      rules.meeting(vacancy, b, groups.size) < 2 * max(rank, rank_beside(lower, rank))
        and every a, group in groups {
          every higher in group {
            if higher.rank() < lower.rank() {
              rules.meeting(a, b, groups.size) < 2 * rank_beside(lower, rank)
            }
          }
        }
    }
  }
}

spec fn rank_beside(player: Player, missing_rank: Int) -> Int {
  player.rank() + Int(player.rank() >= missing_rank)
}

// Only the vacancy's group may be empty, and it has room for one more.
spec fn have_one_gap(groups: [List<Player>], vacancy: Int, max_size: Int) -> Bool {
  every at, group in groups {
    if at == vacancy { group.size < max_size } else { 1 <= group.size <= max_size }
  }
}

proof fn top_seed_is_free(groups: [List<Player>], vacancy: Int, rank: Int) {
  require are_spread_around(groups, vacancy, rank), rank >= 1
  claim are_spread_around(groups, vacancy, max(rank, 2))
}

// Seeds who move up within the tier below `top` are held to the same rule as before.
proof fn tier_is_free(groups: [List<Player>], vacancy: Int, rank: Int, top: Int) {
  require are_sound(groups), are_spread_around(groups, vacancy, rank)
  require top < rank <= 2 * top, top <= groups.size, top.is_power_of_two()
  claim are_spread_around(groups, vacancy, 2 * top)

  prove every a in 0..groups.size {
    every b in 0..groups.size {
      rules.meeting(a, b, groups.size) <= 2 * top or rules.meeting(a, b, groups.size) >= 4 * top
    }
  } by {
    rules.no_round_is_between(a, b, groups.size, top)
  }
}

// The vacancy doesn't matter once it ranks below every seed who has to be spread.
proof fn last_seed_ends_it(groups: [List<Player>], vacancy: Int, rank: Int) {
  require are_sound(groups), are_spread_around(groups, vacancy, rank), rank >= 1
  claim if rank > groups.size { are_spread(groups) }
  claim if every group in groups {
    every player in group { player.seed != rank }
  } {
    are_spread(groups)
  }

  prove every a in 0..groups.size {
    every b in 0..groups.size { rules.meeting(a, b, groups.size) <= 2 * groups.size }
  } by {
    rules.no_round_is_between(a, b, groups.size, 1)
  }

  if every group in groups {
    every player in group { player.seed != rank }
  } {
    groups_hold_everyone(groups)
    prove seeding.holder_count(everyone_in(groups), rank) == 0
    seeding.no_seed_is_past_the_count(everyone_in(groups))
  }
}

// No higher seed is in the vacancy's section, so none is near a seed who is in it.
proof fn seed_can_stay(groups: [List<Player>], vacancy: Int, rank: Int, place: Int, at: Int) {
  require are_sound(groups), are_spread_around(groups, vacancy, rank)
  require 0 <= place < groups.size, 0 <= at < groups[place].size, groups[place][at].seed == rank
  require rank <= groups.size, rules.meeting(place, vacancy, groups.size) >= 2 * rank
  claim are_spread_around(groups, vacancy, rank + 1)

  prove every b, group in groups {
    every player in group {
      if player.rank() == rank { b == place }
    }
  } by {
    seeds_are_unique(groups)
  }

  prove every a, group in groups {
    every higher in group {
      if higher.rank() < rank { rules.meeting(a, place, groups.size) < 2 * rank }
    }
  } by {
    rules.sections_nest(vacancy, a, place, groups.size)
  }
}

// The seed and the vacancy trade both their places and their ranks.
proof fn seed_takes_vacancy(
  after: [List<Player>],
  before: [List<Player>],
  vacancy: Int,
  rank: Int,
  place: Int,
  at: Int,
) {
  require are_sound(before), are_spread_around(before, vacancy, rank), rank <= before.size
  require is_move(after, before, place, at, vacancy), before[place][at].seed == rank
  claim are_spread_around(after, place, rank + 1)

  prove every b, group in before {
    every i, player in group {
      if player.rank() == rank { b == place and i == at }
    }
  } by {
    seeds_are_unique(before)
  }

  prove every b, group in after {
    every player in group {
      if player.rank() == rank { b == vacancy } else { before[b].has(player) }
    }
  }

  prove every a in 0..after.size {
    every b in 0..after.size {
      rules.meeting(a, b, after.size) == rules.meeting(b, a, after.size)
    }
  } by {
    rules.sections_nest(a, b, b, after.size)
  }

  prove every b, group in after {
    every player in group {
      rules.meeting(place, b, after.size) < 2 * max(rank + 1, rank_beside(player, rank + 1))
    }
  }

  prove every b, other in after {
    every lower in other {
      every a, group in after {
        every higher in group {
          if higher.rank() < lower.rank() {
            rules.meeting(a, b, after.size) < 2 * rank_beside(lower, rank + 1)
          }
        }
      }
    }
  }
}
