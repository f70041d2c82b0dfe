// Why a first bracket keeps the rules about seeds.
part of placing

// The top `cut` seeds, or as many as there are, come before everyone else.
spec fn splits_at(lineup: [Player], cut: Int, seed_count: Int) -> Bool {
  every at, player in lineup {
    seeding.is_in_top(player, cut) == (at < min(cut, seed_count))
  }
}

// No lot carries a player out of their tier, or past the last bye.
spec fn keeps_tiers(lineup: [Player], match_count: Int, bye_count: Int, seed_count: Int) -> Bool {
  every cut in 0..=match_count {
    if cut == bye_count or (cut <= 1 << 56 and cut.is_power_of_two()) {
      splits_at(lineup, cut, seed_count)
    }
  }
}

proof fn ranking_splits_anywhere(lineup: [Player], cut: Int) {
  require seeding.counts_up(lineup), 0 <= cut <= 1 << 56
  require every i in 0..lineup.size {
    every j in 0..i { lineup[j].rank() <= lineup[i].rank() }
  }

  claim splits_at(lineup, cut, seeding.seed_count(lineup))

  seeding.top_is_full(lineup, cut)
  prove every at, player in lineup {
    seeding.is_in_top(player, cut) == (at < min(cut, seeding.seed_count(lineup)))
  } by {
    seeding.count_finds_position(lineup, other => seeding.is_in_top(other, cut), at)
  }
}

// Each number from 0 leads one match, and the leaders are spread as seeds have to be.
spec fn is_spread_order(order: [Int]) -> Bool {
  (every leader in order { 0 <= leader < order.size })
    and (every leader in 0..order.size { order.count_of(leader) == 1 })
    and every a, one in order {
      every b, other in order {
        if a != b {
          rules.left_when_meeting(a, b, order.size) <= 2 * max(one, other)
        }
      }
    }
}

// Each leader in `order` has been paired with the rival who is as far from the other end.
spec fn is_doubled(doubled: [Int], order: [Int], size: Int) -> Bool {
  doubled.size == 2 * order.size and every at, leader in order {
    min(doubled[2 * at], doubled[2 * at + 1]) == leader
      and max(doubled[2 * at], doubled[2 * at + 1]) == size - 1 - leader
  }
}

proof fn doubling_keeps_spread(order: [Int], doubled: [Int]) {
  require is_spread_order(order), is_doubled(doubled, order, 2 * order.size)
  claim is_spread_order(doubled)

  prove every leader in 0..doubled.size { doubled.count_of(leader) == 1 } by {
    doubling_adds_rivals(order, doubled, doubled.size, leader)
    low = min(leader, doubled.size - 1 - leader)
    prove order.count_of(low) == 1 and order.count(each => each == low) == 1
  }
}

proof fn doubling_adds_rivals(order: [Int], doubled: [Int], size: Int, leader: Int) {
  require is_doubled(doubled, order, size)
  claim doubled.count_of(leader)
    == order.count(each => each == leader) + order.count(each => each == size - 1 - leader)
  decreases order.size

  if order.size == 0 { return }
  last = order.size - 1
  doubling_adds_rivals(order[..last], doubled[..2 * last], size, leader)
}

// These are the matches that `place` makes from a lineup and an order.
spec fn is_dealt(matches: [Match], lineup: [Player], order: [Int]) -> Bool {
  bye_count = 2 * order.size - lineup.size
  matches.size == order.size and 0 <= bye_count < order.size and every at, pair in matches {
    0 <= order[at] < order.size
      and pair.first == lineup[order[at]]
      and if order[at] < bye_count {
        pair.second is none
      } else {
        pair.second == lineup[order.size + order[at] - bye_count]
      }
  }
}

proof fn dealing_keeps_rules(matches: [Match], lineup: [Player], order: [Int]) {
  require is_dealt(matches, lineup, order), is_spread_order(order), seeding.counts_up(lineup)
  require order.size <= 1 << 56, order.size.is_power_of_two()
  require keeps_tiers(lineup, order.size, 2 * order.size - lineup.size, seeding.seed_count(lineup))
  claim rules.is_laid_out(matches)

  seed_count = seeding.seed_count(lineup)
  seeding.no_seed_is_past_the_count(lineup)
  prove splits_at(lineup, order.size, seed_count)
  prove splits_at(lineup, 2 * order.size - lineup.size, seed_count)
  prove order.count_of(order.size - 1) == 1

  prove every a, pair in matches {
    every b, other in matches {
      if a != b {
        rules.meet_late_enough(pair.first, a, other.first, b, matches.size)
      }
    }
  } by {
    rules.meeting_is_a_round(a, b, order.size)
    left = rules.left_when_meeting(a, b, order.size)
    rules.half_is_power(left)

    // The later of the two leaders is outside the tier whose seeds can't meet before that round.
    prove not seeding.is_in_top(lineup[max(order[a], order[b])], left / 2)
  }
}

proof fn dealing_keeps_players(matches: [Match], lineup: [Player], order: [Int]) {
  require is_dealt(matches, lineup, order), is_spread_order(order)
  claim is_permutation(bracket.everyone_in(matches), lineup)

  size = order.size
  prove every leader in range_list(0, size) + order {
    order.count_of(leader) == range_list(0, size).count_of(leader)
  } by {
    range_has_each_once(size, leader)
  }

  prove every player: Player {
    bracket.head_count(matches, other => other == player) == lineup.count_of(player)
  } by {
    prove bracket.head_count(matches, other => other == player)
      == order.sum(leader => copies_dealt(player, lineup, size, leader))
    permutation_sum(
      order,
      range_list(0, size),
      leader => copies_dealt(player, lineup, size, leader),
    )
    first_leaders_deal_in_order(player, lineup, size, size)
  }

  bracket.holds_field(matches, lineup)
}

proof fn range_has_each_once(size: Int, number: Int) {
  require size >= 0
  claim range_list(0, size).count(each => each == number) == if 0 <= number < size { 1 } else { 0 }
}

// How many times a player is in the match that has this leader.
spec fn copies_dealt(player: Player, lineup: [Player], match_count: Int, leader: Int) -> Int {
  opponent = lineup.size - match_count + leader
  Int(lineup.get(leader) == player)
    + Int(opponent >= match_count and lineup.get(opponent) == player)
}

proof fn first_leaders_deal_in_order(player: Player, lineup: [Player], match_count: Int, end: Int) {
  require 0 <= end <= match_count < lineup.size <= 2 * match_count
  claim range_list(0, end).sum(leader => copies_dealt(player, lineup, match_count, leader))
    == lineup[..end].count_of(player)
      + lineup[match_count..max(lineup.size - match_count + end, match_count)].count_of(player)
  decreases end

  if end > 0 {
    first_leaders_deal_in_order(player, lineup, match_count, end - 1)
  }
}
