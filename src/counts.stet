// The counts that say which of two brackets is better at keeping clubmates apart.
part lemmas/counts

import ./bracket { Match }
import ./limits { max_matches, max_rounds }
import ./meetings { round_of }
import ./players { Name }
import ./sections { neighbor_of, section_of }
import ./swaps { Swap }

// The first count that differs decides, and fewer is better.
pub spec fn is_better(one: [Match], other: [Match]) -> Bool {
  any stage: Int {
    stage >= 0 and agree_before(one, other, stage) and count(one, stage) < count(other, stage)
  }
}

pub spec fn agree_before(one: [Match], other: [Match], stage: Int) -> Bool {
  every earlier in 0..stage { count(one, earlier) == count(other, earlier) }
}

// Count 0 is of first-round clashes, and count 1 of second-round matches between clubmates with
// byes. Each later one is of the pairs of clubmates who would meet in that round.
pub spec fn count(matches: [Match], stage: Int) -> Int {
  if stage <= 0 { return matches.count(pair => pair.is_clash()) }
  if stage == 1 { return meetings_after_byes(matches, matches.size) }
  pairs_meeting(matches, matches.size, Rounds { first: stage, last: stage })
}

// This and the next two count only the matches above `end`.
spec fn meetings_after_byes(matches: [Match], end: Int) -> Int {
  claim 0 <= result <= max(end, 0)

  if not (2 <= end <= matches.size) { return 0 }
  meetings_after_byes(matches, end - 2)
    + Int(meetings.meet_after_byes(matches[end - 2], matches[end - 1]))
}

spec data Rounds { first: Int, last: Int }

// Counts the pairs of clubmates in different matches who would meet in one of these rounds.
spec fn pairs_meeting(matches: [Match], end: Int, rounds: Rounds) -> Int {
  if not (1 <= end <= matches.size) { return 0 }
  pairs_meeting(matches, end - 1, rounds)
    + met_by(matches[end - 1], end - 1, matches, end - 1, rounds)
}

// Counts the clubmates whom the players of a match in place `at` would meet in these rounds.
spec fn met_by(pair: Match, at: Int, matches: [Match], end: Int, rounds: Rounds) -> Int {
  claim 0 <= result <= 4 * max(end, 0)

  if not (1 <= end <= matches.size) { return 0 }
  met_by(pair, at, matches, end - 1, rounds)
    + if rounds.first <= round_of(at, end - 1) <= rounds.last {
      pairs_between(pair, matches[end - 1])
    } else {
      0
    }
}

spec fn pairs_between(one: Match, other: Match) -> Int {
  members_in(other, one.first.club) + members_in(other, one.second?.club)
}

pub spec fn members_in(pair: Match, club: Name?) -> Int {
  if club is none {
    0
  } else {
    Int(pair.first.club == club) + Int(pair.second?.club == club)
  }
}
