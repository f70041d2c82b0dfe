// Makes a first bracket by lot, with the seeds spread and the byes given out.
part lemmas/placing, lemmas/tradition

import random { Rng }
import ./bracket { Match }
import ./limits
import ./players { Player }
import ./rules
import ./sections
import ./seeding

pub fn place(entrants: [Player], edit lots: Rng) -> List<Match> {
  require entrants.size >= 2
  proved require seeding.counts_up(entrants)
  claim rules.is_laid_out(result) and is_permutation(bracket.everyone_in(result), entrants)
  claim limits.is_traditional(result)

  match_count = bracket.match_count(entrants.size)
  bye_count = 2 * match_count - entrants.size
  lineup = line_up(entrants, match_count, bye_count, edit lots)

  // Each of the lineup's leaders heads a match, and the rest are their opponents.
  order = standard_order(match_count)
  matches = order.map(leader => Match {
    first: lineup[leader],
    second: if leader < bye_count { none } else { lineup[match_count + leader - bye_count] },
  })

  proof dealing_keeps_rules(matches, lineup, order)
  proof dealing_keeps_tradition(matches, lineup, order)
  proof dealing_keeps_players(matches, lineup, order)
  matches
}

// Returns the seeds that get a match to themselves, and then everyone else by lot. Seeds 3 and 4
// draw lots for their places, as do 5 to 8, and so on. Within such a tier, those with byes draw
// separately from those without, which keeps the byes evenly spread.
fn line_up(entrants: [Player], match_count: Int, bye_count: Int, edit lots: Rng) -> List<Player> {
  proved require seeding.counts_up(entrants) and 0 <= bye_count < match_count <= entrants.size
  claim is_permutation(result, entrants)
  claim keeps_tiers(result, match_count, bye_count, seeding.seed_count(entrants))

  var lineup = entrants.sorted_by(player => player.rank())
  spread_count = min(entrants.count(player => player.seed is not none), match_count)
  spec seed_count = seeding.seed_count(entrants)
  prove every cut in 0..=match_count { splits_at(lineup, cut, seed_count) } by {
    ranking_splits_anywhere(lineup, cut)
  }

  var start = 1
  while start < spread_count {
    invariant start >= 1 and (start >= spread_count or start.is_power_of_two())
    invariant is_permutation(lineup, entrants) and lineup.size == entrants.size
    invariant keeps_tiers(lineup, match_count, bye_count, seed_count)

    // No tier ends among the seeds who now draw lots.
    proof rules.double_is_power(start)
    prove every cut in start + 1..2 * start { not cut.is_power_of_two() } by {
      if cut.is_power_of_two() { rules.powers_are_far_apart(start, cut) }
    }

    end = min(2 * start, spread_count)
    split = bye_count.clamp(start, end)
    shuffle_between(edit lineup, start, split, edit lots)
    prove keeps_tiers(lineup, match_count, bye_count, seed_count)
    shuffle_between(edit lineup, split, end, edit lots)
    start = end
  }

  shuffle_between(edit lineup, spread_count, entrants.size, edit lots)
  lineup
}

fn shuffle_between(edit lineup: [Player], start: Int, end: Int, edit lots: Rng) {
  proved require 0 <= start <= end <= lineup.size
  claim is_permutation(lineup, old lineup)
  claim every at, player in lineup {
    if start <= at < end {
      any from in start..end { player == (old lineup)[from] }
    } else {
      player == (old lineup)[at]
    }
  }

  lots.shuffle(edit lineup[start..end])
}

// Returns who heads each match in the traditional layout, counting from 0 for the top seed.
fn standard_order(match_count: Int) -> List<Int> {
  proved require match_count.is_power_of_two()
  claim result.size == match_count and is_spread_order(result) and is_traditional_order(result)

  var order: List<Int> = [0]
  while order.size < match_count {
    invariant order.size.is_power_of_two() and order.size <= match_count and is_spread_order(order)
    invariant is_traditional_order(order)

    var doubled = List<Int>()
    for at, leader in order {
      invariant is_doubled(doubled, order[..at], 2 * order.size)
      invariant keeps_leaders_outside(doubled, order[..at])

      rival = 2 * order.size - 1 - leader
      doubled.extend(if at % 2 == 0 { [leader, rival] } else { [rival, leader] })
    }

    proof doubling_keeps_spread(order, doubled)
    proof doubling_keeps_tradition(order, doubled)
    order = doubled
  }

  order
}

expect standard_order(8).map(leader => leader + 1) == [1, 8, 5, 4, 3, 6, 7, 2]
