// How a swap changes each count.
part of counts

pub proof fn first_difference_decides(one: [Match], other: [Match], stage: Int) {
  require 0 <= stage <= 1 << 56, agree_before(one, other, stage)
  claim count(one, stage) == count(other, stage)
    or is_better(one, other) == (count(one, stage) < count(other, stage))
}

pub proof fn better_is_transitive(best: [Match], middle: [Match], worst: [Match]) {
  require is_better(best, middle), is_better(middle, worst)
  claim is_better(best, worst)
}

// There's a count for each round, and one more for the meetings after byes.
pub const max_stages = max_rounds + 1

// Each of a match's two players could be a clubmate of both players in every other.
const max_pairs_per_match = 4 * max_matches
const weight_base = max_pairs_per_match * max_matches + 1

// Puts the counts in one number, as digits in a base that none of them reaches.
pub spec fn weight(matches: [Match], stages: Int) -> Int {
  if stages <= 0 {
    0
  } else {
    weight_base * weight(matches, stages - 1) + count(matches, stages - 1)
  }
}

// So a bracket can't be bettered forever.
pub proof fn better_weighs_less(one: [Match], other: [Match]) {
  require is_better(one, other), one.size <= max_matches, other.size <= max_matches
  claim 0 <= weight(one, max_stages) < weight(other, max_stages)

  prove every stage: Int {
    if stage >= 0 and agree_before(one, other, stage) and count(one, stage) < count(other, stage) {
      0 <= weight(one, max_stages) < weight(other, max_stages)
    }
  } by {
    count_is_small(one, stage)
    weights_follow_counts(one, other, stage, max_stages)
  }
}

proof fn weights_follow_counts(one: [Match], other: [Match], stage: Int, stages: Int) {
  require one.size <= max_matches, other.size <= max_matches, stage >= 0, stages >= 0
  require agree_before(one, other, stage), count(one, stage) < count(other, stage)
  claim 0 <= weight(one, stages)
  claim if stages <= stage {
    weight(one, stages) == weight(other, stages)
  } else {
    weight(one, stages) < weight(other, stages)
  }

  decreases stages

  if stages == 0 { return }
  weights_follow_counts(one, other, stage, stages - 1)
  count_is_small(one, stages - 1)
}

proof fn count_is_small(matches: [Match], stage: Int) {
  require matches.size <= max_matches
  claim 0 <= count(matches, stage) < weight_base
    and (stage <= max_rounds or count(matches, stage) == 0)

  if stage >= 2 { pairs_are_few(matches, matches.size, stage) }
}

proof fn pairs_are_few(matches: [Match], end: Int, round: Int) {
  require 0 <= end <= matches.size <= max_matches
  claim 0
    <= pairs_meeting(matches, end, Rounds { first: round, last: round })
    <= if round > max_rounds { 0 } else { max_pairs_per_match * end }
  decreases end

  if end == 0 { return }
  pairs_are_few(matches, end - 1, round)
  if round > max_rounds {
    nobody_meets_late(matches[end - 1], end - 1, matches, end - 1, round)
  }
}

proof fn nobody_meets_late(pair: Match, at: Int, matches: [Match], end: Int, round: Int) {
  require 0 <= end <= matches.size <= max_matches, 0 <= at < max_matches, round > max_rounds
  claim met_by(pair, at, matches, end, Rounds { first: round, last: round }) == 0
  decreases end

  if end == 0 { return }
  nobody_meets_late(pair, at, matches, end - 1, round)
  meetings.round_is_by_section(at, end - 1, max_rounds - 1)
}

pub proof fn swap_changes_clashes(matches: [Match], swap: Swap) {
  require swaps.is_possible(matches, swap)
  claim count(swaps.made(matches, swap), 0) - count(matches, 0)
    == Int(swaps.made(matches, swap)[swap.a].is_clash())
      + Int(swaps.made(matches, swap)[swap.b].is_clash())
      - Int(matches[swap.a].is_clash())
      - Int(matches[swap.b].is_clash())
}

// Is 1 if this match, in this place, would be a bye that leads to a clubmate with one.
pub spec fn meetings_after_bye(pair: Match, at: Int, matches: [Match]) -> Int {
  Int(matches.get(neighbor_of(at)) is some(other) and meetings.meet_after_byes(pair, other))
}

pub proof fn swap_changes_meetings_after_byes(matches: [Match], swap: Swap) {
  require swaps.is_allowed(matches, swap), matches.size % 2 == 0
  claim count(swaps.made(matches, swap), 1) - count(matches, 1)
    == if swap.a / 2 == swap.b / 2 {
      0
    } else {
      meetings_after_bye(swaps.made(matches, swap)[swap.a], swap.a, matches)
        + meetings_after_bye(swaps.made(matches, swap)[swap.b], swap.b, matches)
        - meetings_after_bye(matches[swap.a], swap.a, matches)
        - meetings_after_bye(matches[swap.b], swap.b, matches)
    }

  (x, y) = swaps.exchanged(matches[swap.a], matches[swap.b], swap.movers)
  one_bye_changes(matches, swap.a, x, matches.size)
  one_bye_changes(matches.with_item_at(swap.a, x), swap.b, y, matches.size)
}

proof fn one_bye_changes(matches: [Match], at: Int, pair: Match, end: Int) {
  require 0 <= at < matches.size, 0 <= end <= matches.size, end % 2 == 0
  claim meetings_after_byes(matches.with_item_at(at, pair), end) - meetings_after_byes(matches, end)
    == if at < end {
      meetings_after_bye(pair, at, matches) - meetings_after_bye(matches[at], at, matches)
    } else {
      0
    }

  decreases end

  if end > 0 { one_bye_changes(matches, at, pair, end - 2) }
}

proof fn pairs_are_mutual(one: Match, other: Match) {
  claim pairs_between(one, other) == pairs_between(other, one)
}

proof fn one_opponent_changes(
  pair: Match,
  at: Int,
  matches: [Match],
  end: Int,
  rounds: Rounds,
  place: Int,
  newcomer: Match,
) {
  require 0 <= place < matches.size, 0 <= end <= matches.size
  claim met_by(pair, at, matches.with_item_at(place, newcomer), end, rounds)
      - met_by(pair, at, matches, end, rounds)
    == if place < end and rounds.first <= round_of(at, place) <= rounds.last {
      pairs_between(pair, newcomer) - pairs_between(pair, matches[place])
    } else {
      0
    }

  decreases end

  if end > 0 {
    one_opponent_changes(pair, at, matches, end - 1, rounds, place, newcomer)
  }
}

// How many more clubmates a newcomer to a place would meet than the match that's there.
spec fn gain(newcomer: Match, at: Int, matches: [Match], end: Int, rounds: Rounds) -> Int {
  pair = matches.get(at) else return 0
  met_by(newcomer, at, matches, end, rounds) - met_by(pair, at, matches, end, rounds)
}

proof fn one_match_changes(matches: [Match], at: Int, newcomer: Match, end: Int, rounds: Rounds) {
  require 0 <= at < matches.size, 0 <= end <= matches.size, rounds.first >= 2
  claim pairs_meeting(matches.with_item_at(at, newcomer), end, rounds)
      - pairs_meeting(matches, end, rounds)
    == if at < end { gain(newcomer, at, matches, end, rounds) } else { 0 }
  decreases end

  if end == 0 { return }
  last = end - 1
  one_match_changes(matches, at, newcomer, last, rounds)
  one_opponent_changes(
    matches.with_item_at(at, newcomer)[last],
    last,
    matches,
    last,
    rounds,
    at,
    newcomer,
  )
  meetings.round_is_mutual(at, last)
  pairs_are_mutual(matches[last], newcomer)
}

proof fn two_matches_change(matches: [Match], a: Int, x: Match, b: Int, y: Match, rounds: Rounds) {
  require 0 <= b < a < matches.size, rounds.first >= 2
  claim pairs_meeting(matches.with_item_at(a, x).with_item_at(b, y), matches.size, rounds)
      - pairs_meeting(matches, matches.size, rounds)
    == gain(x, a, matches, matches.size, rounds)
      + gain(y, b, matches, matches.size, rounds)
      + if rounds.first <= round_of(b, a) <= rounds.last {
        pairs_between(y, x)
          - pairs_between(y, matches[a])
          - pairs_between(matches[b], x)
          + pairs_between(matches[b], matches[a])
      } else {
        0
      }

  one_match_changes(matches, a, x, matches.size, rounds)  // First x comes in, and then y.
  one_match_changes(matches.with_item_at(a, x), b, y, matches.size, rounds)
  one_opponent_changes(y, b, matches, matches.size, rounds, a, x)
  one_opponent_changes(matches[b], b, matches, matches.size, rounds, a, x)
}

pub spec fn members_by_match(matches: [Match], club: Name?) -> [Int] {
  matches.map(pair => members_in(pair, club))
}

// Counts the clubmates that each player of a match has in a section.
pub spec fn clubmates_in(matches: [Match], level: Int, section: Int, pair: Match) -> Int {
  members_of_section(matches, level, section, pair.first.club)
    + members_of_section(matches, level, section, pair.second?.club)
}

pub spec fn members_of_section(matches: [Match], level: Int, section: Int, club: Name?) -> Int {
  if club is none {
    0
  } else {
    sections.total(members_by_match(matches, club), level, section)
  }
}

// In each round, a player meets someone from the neighboring section.
proof fn opponents_are_a_section(pair: Match, at: Int, matches: [Match], level: Int) {
  require at >= 0, level >= 0
  claim met_by(pair, at, matches, matches.size, Rounds { first: level + 2, last: level + 2 })
    == clubmates_in(matches, level, neighbor_of(section_of(at, level)), pair)

  section = neighbor_of(section_of(at, level))
  opponents_by_match(pair, at, matches, matches.size, level)
  sections.total_is_by_match(members_by_match(matches, pair.first.club), level, section)
  sections.total_is_small(members_by_match(matches, none), level, section)
}

proof fn opponents_by_match(pair: Match, at: Int, matches: [Match], end: Int, level: Int) {
  require at >= 0, level >= 0, 0 <= end <= matches.size
  claim met_by(pair, at, matches, end, Rounds { first: level + 2, last: level + 2 })
    == sections.total_above(
      members_by_match(matches, pair.first.club),
      end,
      level,
      neighbor_of(section_of(at, level)),
    )
      + sections.total_above(
        members_by_match(matches, pair.second?.club),
        end,
        level,
        neighbor_of(section_of(at, level)),
      )
  decreases end

  if end == 0 { return }
  opponents_by_match(pair, at, matches, end - 1, level)
  meetings.round_is_by_section(at, end - 1, level)
  meetings.round_is_by_section(at, end - 1, level + 1)
}

// This is for a round before the one in which the two places meet.
pub proof fn swap_changes_early_round(matches: [Match], swap: Swap, level: Int) {
  require swaps.is_possible(matches, swap), level >= 0
  require section_of(swap.a, level) / 2 != section_of(swap.b, level) / 2
  claim count(swaps.made(matches, swap), level + 2) - count(matches, level + 2)
    == clubmates_in(
      matches,
      level,
      neighbor_of(section_of(swap.a, level)),
      swaps.made(matches, swap)[swap.a],
    )
      - clubmates_in(matches, level, neighbor_of(section_of(swap.a, level)), matches[swap.a])
      + clubmates_in(
        matches,
        level,
        neighbor_of(section_of(swap.b, level)),
        swaps.made(matches, swap)[swap.b],
      )
      - clubmates_in(matches, level, neighbor_of(section_of(swap.b, level)), matches[swap.b])

  (x, y) = swaps.exchanged(matches[swap.a], matches[swap.b], swap.movers)
  meetings.round_is_by_section(swap.b, swap.a, level + 1)
  two_matches_change(matches, swap.a, x, swap.b, y, Rounds { first: level + 2, last: level + 2 })
  opponents_are_a_section(x, swap.a, matches, level)
  opponents_are_a_section(y, swap.b, matches, level)                // x and y are the newcomers.
  opponents_are_a_section(matches[swap.a], swap.a, matches, level)  // x replaces this match,
  opponents_are_a_section(matches[swap.b], swap.b, matches, level)  // and y replaces this one.
}

// If a swap changes no count before the round in which its two places meet, it changes none at all.
pub proof fn swap_changes_no_late_round(matches: [Match], swap: Swap, level: Int) {
  require swaps.is_possible(matches, swap), level >= 0
  require section_of(swap.a, level) / 2 == section_of(swap.b, level) / 2
  require agree_before(swaps.made(matches, swap), matches, level + 2)
  claim not is_better(swaps.made(matches, swap), matches)

  after = swaps.made(matches, swap)
  meetings.round_is_by_section(swap.a, swap.b, level + 1)
  prove every stage: Int {
    if stage >= level + 2 and agree_before(after, matches, stage) {
      count(after, stage) == count(matches, stage)
    }
  } by {
    swap_keeps_pairs_met_by(matches, swap, stage)
    earlier_rounds_agree(after, matches, stage - 1)
    rounds_add_up(after, after.size, stage)
    rounds_add_up(matches, matches.size, stage)
  }
}

proof fn earlier_rounds_agree(one: [Match], other: [Match], last: Int) {
  require last >= 1, agree_before(one, other, last + 1)
  claim pairs_meeting(one, one.size, Rounds { first: 2, last })
    == pairs_meeting(other, other.size, Rounds { first: 2, last })
  decreases last

  rounds_add_up(one, one.size, max(last, 2))
  rounds_add_up(other, other.size, max(last, 2))
  if last == 1 { return }
  earlier_rounds_agree(one, other, last - 1)
}

proof fn rounds_add_up(matches: [Match], end: Int, last: Int) {
  require last >= 2, 0 <= end <= matches.size
  claim pairs_meeting(matches, end, Rounds { first: 2, last })
    == pairs_meeting(matches, end, Rounds { first: 2, last: last - 1 })
      + pairs_meeting(matches, end, Rounds { first: last, last })
  claim last > 2 or pairs_meeting(matches, end, Rounds { first: 2, last: 1 }) == 0
  decreases end

  if end == 0 { return }
  rounds_add_up(matches, end - 1, last)
  opponents_add_up(matches[end - 1], end - 1, matches, end - 1, last)
}

proof fn opponents_add_up(pair: Match, at: Int, matches: [Match], end: Int, last: Int) {
  require last >= 2
  claim met_by(pair, at, matches, end, Rounds { first: 2, last })
    == met_by(pair, at, matches, end, Rounds { first: 2, last: last - 1 })
      + met_by(pair, at, matches, end, Rounds { first: last, last })
}

// Once the two places have met, everyone has met the same players as they would have without the
// swap.
proof fn swap_keeps_pairs_met_by(matches: [Match], swap: Swap, last: Int) {
  require swaps.is_possible(matches, swap), last >= round_of(swap.a, swap.b)
  require count(swaps.made(matches, swap), 0) == count(matches, 0)
  claim pairs_meeting(swaps.made(matches, swap), matches.size, Rounds { first: 2, last })
    == pairs_meeting(matches, matches.size, Rounds { first: 2, last })

  (was_x, was_y) = (matches[swap.a], matches[swap.b])
  (x, y) = swaps.exchanged(was_x, was_y, swap.movers)
  swap_changes_clashes(matches, swap)
  exchange_keeps_pairs(was_x, was_y, swap.movers, x, y)
  meetings.round_is_mutual(swap.a, swap.b)
  two_matches_change(matches, swap.a, x, swap.b, y, Rounds { first: 2, last })
  gains_cancel(matches, swap.a, x, swap.b, y, matches.size, last)
  pairs_are_mutual(was_y, x)
  pairs_are_mutual(was_x, was_y)
}

spec fn have_same_clubs(x: Match, y: Match, was_x: Match, was_y: Match) -> Bool {
  every other: Match {
    pairs_between(x, other) + pairs_between(y, other)
      == pairs_between(was_x, other) + pairs_between(was_y, other)
  }
}

proof fn exchange_keeps_pairs(
  was_x: Match,
  was_y: Match,
  movers: swaps.Movers,
  x: Match,
  y: Match,
) {
  require swaps.exchanged(was_x, was_y, movers) == (x, y)
  claim have_same_clubs(x, y, was_x, was_y)
  claim pairs_between(y, x) + Int(x.is_clash()) + Int(y.is_clash())
    == pairs_between(was_y, was_x) + Int(was_x.is_clash()) + Int(was_y.is_clash())
}

proof fn gains_cancel(matches: [Match], a: Int, x: Match, b: Int, y: Match, end: Int, last: Int) {
  require 0 <= b < a < matches.size, 0 <= end <= matches.size, last >= round_of(a, b)
  require have_same_clubs(x, y, matches[a], matches[b])
  claim gain(x, a, matches, end, Rounds { first: 2, last })
      + gain(y, b, matches, end, Rounds { first: 2, last })
    == (if b < end {
      pairs_between(x, matches[b]) - pairs_between(matches[a], matches[b])
    } else {
      0
    })
      + (if a < end {
        pairs_between(y, matches[a]) - pairs_between(matches[b], matches[a])
      } else {
        0
      })

  decreases end

  if end == 0 { return }
  gains_cancel(matches, a, x, b, y, end - 1, last)
  meetings.round_is_by_section(a, b, last - 1)
  meetings.round_is_by_section(a, end - 1, last - 1)
  meetings.round_is_by_section(b, end - 1, last - 1)
}
