// Why there's room for everyone, and why the byes then come out in order.
part of revising

spec fn byes_among(groups: [List<Player>]) -> Int { 2 * groups.size - everyone_in(groups).size }

spec fn room_in(group: [Player], bye_count: Int) -> Int {
  if any player in group { player.rank() <= bye_count } { 1 } else { 2 }
}

// No match is too full, so each seed who is due a bye is alone.
spec fn have_room(groups: [List<Player>]) -> Bool {
  0 <= byes_among(groups) < groups.size
    and every group in groups { group.size <= room_in(group, byes_among(groups)) }
}

proof fn some_group_is_open(groups: [List<Player>], bye_count: Int, crowded: Int) {
  require are_sound(groups), bye_count == byes_among(groups), 0 <= bye_count < groups.size
  require 0 <= crowded < groups.size, groups[crowded].size > room_in(groups[crowded], bye_count)
  claim any group in groups { group.size < room_in(group, bye_count) }

  places_add_up(groups, bye_count)
  if every group in groups { group.size >= room_in(group, bye_count) } {
    prove every group in groups { places_taken(group, bye_count) >= 2 }
    prove places_taken(groups[crowded], bye_count) > 2

    // That would be more places than the bracket has.
    prove groups.sum(group => places_taken(group, bye_count)) > 2 * groups.size
  }
}

// A seed who is due a bye takes both of a match's places.
spec fn places_taken(group: [Player], bye_count: Int) -> Int {
  group.size + group.count(player => seeding.is_in_top(player, bye_count))
}

proof fn places_add_up(groups: [List<Player>], bye_count: Int) {
  require seeding.counts_up(everyone_in(groups)), bye_count >= 0
  claim groups.sum(group => places_taken(group, bye_count))
    == everyone_in(groups).size + min(bye_count, seeding.seed_count(everyone_in(groups)))

  seeding.top_is_full(everyone_in(groups), bye_count)
  groups_count_everyone(groups, player => seeding.is_in_top(player, bye_count))
}

// Someone who isn't first in their group is due no bye, and needn't be kept from anyone.
proof fn weakest_moves_freely(
  after: [List<Player>],
  before: [List<Player>],
  from: Int,
  to: Int,
  bye_count: Int,
) {
  require are_sound(before), are_spread(before), 0 <= bye_count < before.size
  require 0 <= from < before.size, before[from].size >= 2
  require is_move(after, before, from, before[from].size - 1, to)
  claim are_spread(after)
  claim every i, group in after { room_in(group, bye_count) == room_in(before[i], bye_count) }

  mover = before[from][before[from].size - 1]
  prove mover.rank() > before.size by { only_leaders_are_spread(before) }

  prove every a in 0..after.size {
    every b in 0..after.size { rules.meeting(a, b, after.size) <= 2 * after.size }
  } by {
    rules.no_round_is_between(a, b, after.size, 1)
  }
}

proof fn some_match_is_played(groups: [List<Player>]) {
  require have_room(groups)
  claim any group in groups { group.size == 2 }

  some_group_is_shared(groups)
  if groups.first_where(group => group.size > 1) is some(shared_group) {
    prove shared_group.size == 2
  }
}

proof fn some_group_is_shared(groups: [List<Player>]) {
  claim if every group in groups { group.size <= 1 } { everyone_in(groups).size <= groups.size }

  if groups.size > 0 { some_group_is_shared(groups[..groups.size - 1]) }
}

// If there's a seed for every bye, no place is left over for anyone else to have one.
proof fn playing_seed_means_no_spare_bye(groups: [List<Player>]) {
  require are_sound(groups), have_room(groups)
  require seeding.seed_count(everyone_in(groups)) >= byes_among(groups)
  claim every at, group in groups { places_taken(group, byes_among(groups)) == 2 } by {
    bye_count = byes_among(groups)
    places_add_up(groups, bye_count)
    prove every other in groups { places_taken(other, bye_count) <= 2 }
    prove groups.without(at).sum(other => places_taken(other, bye_count)) <= 2 * groups.size - 2
  }
}

proof fn groups_make_a_bracket(groups: [List<Player>], matches: [Match]) {
  require are_sound(groups), are_spread(groups), have_room(groups), matches.size == groups.size
  require every at, group in groups {
    group.size > 0 and matches[at].first == group[0] and matches[at].second == group.get(1)
  }

  claim rules.is_laid_out(matches) and bracket.everyone_in(matches) == everyone_in(groups)

  prove every group in groups { group.size <= 2 }

  matches_hold_their_groups(groups, matches)
  prove rules.is_right_size(matches) by { some_match_is_played(groups) }
  prove rules.higher_seeds_come_first(matches)
  prove every pair in matches {
    if pair.second is some(second) { second.rank() > matches.size }
  } by {
    only_leaders_are_spread(groups)
  }

  prove every a, pair in matches {
    every b, other in matches {
      if a != b {
        rules.meet_late_enough(pair.first, a, other.first, b, matches.size)
      }
    }
  } by {
    prove pair.first.seed is none or pair.first.seed != other.first.seed by {
      seeds_are_unique(groups)
    }

    rules.sections_nest(a, b, b, matches.size)
    rules.no_round_is_between(a, b, matches.size, 1)
    prove groups[a].has(pair.first) and groups[b].has(other.first)
  }

  bye_count = byes_among(groups)
  prove every at, pair in matches {
    if pair.second is some(second) { pair.first.rank() > bye_count and second.rank() > bye_count }
  } by {
    prove room_in(groups[at], bye_count) == 2
  }

  if seeding.seed_count(everyone_in(groups)) >= bye_count {
    playing_seed_means_no_spare_bye(groups)
    prove every at, pair in matches {
      if pair.second is none { seeding.is_in_top(pair.first, bye_count) }
    } by {
      prove places_taken(groups[at], bye_count) == 2
    }
  } else {
    seeding.no_seed_is_past_the_count(everyone_in(groups))
    bracket.everyone_has_a_match(matches)
    prove every pair in matches {
      if pair.second is some(second) { pair.first.seed is none and second.seed is none }
    }
  }

  prove rules.byes_are_in_order(matches)
}

proof fn matches_hold_their_groups(groups: [List<Player>], matches: [Match]) {
  require matches.size == groups.size
  require every at, group in groups {
    1 <= group.size <= 2 and matches[at].first == group[0] and matches[at].second == group.get(1)
  }

  claim bracket.everyone_in(matches) == everyone_in(groups)
  decreases groups.size

  last = groups.size - 1
  if last >= 0 { matches_hold_their_groups(groups[..last], matches[..last]) }
}
