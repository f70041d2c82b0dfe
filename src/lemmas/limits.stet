// Facts about the traditional layout.
part of limits

pub proof fn tier_is_a_power(at: Int, match_count: Int) {
  require match_count <= 1 << 56, match_count.is_power_of_two()
  claim tier_at(at, match_count) <= match_count and tier_at(at, match_count).is_power_of_two()
  decreases match_count

  if match_count > 1 { tier_is_a_power(at / 2, match_count / 2) }
}

// This is what the README says of seeds 1 and 2.
pub proof fn top_seeds_have_the_ends(at: Int, match_count: Int) {
  require 0 <= at < match_count <= 1 << 56, match_count.is_power_of_two()
  claim (tier_at(at, match_count) == 1) == (at == 0)
  claim (tier_at(at, match_count) == 2) == (at == match_count - 1 and at > 0)
  decreases match_count

  if match_count == 1 { return }
  top_seeds_have_the_ends(at / 2, match_count / 2)
}

// Whichever of their tiers' matches the seeds head, they can't meet too early.
pub proof fn tiers_are_spread(matches: [Match]) {
  require matches.size <= 1 << 56, matches.size.is_power_of_two()
  require every at, pair in matches { suits_seeds(pair, at, matches.size) }
  claim rules.firsts_are_spread(matches)

  prove every a, pair in matches {
    every b, other in matches {
      if a != b {
        rules.meet_late_enough(pair.first, a, other.first, b, matches.size)
      }
    }
  } by {
    tiers_meet_late(a, b, matches.size)
    rules.meeting_is_a_round(a, b, matches.size)
  }
}

proof fn tiers_meet_late(a: Int, b: Int, match_count: Int) {
  require match_count <= 1 << 56, match_count.is_power_of_two()
  require 0 <= a < match_count, 0 <= b < match_count, a != b
  claim rules.left_when_meeting(a, b, match_count)
    <= max(tier_at(a, match_count), tier_at(b, match_count))
  decreases match_count

  rules.meeting_is_a_round(a, b, match_count)
  if a / 2 != b / 2 { tiers_meet_late(a / 2, b / 2, match_count / 2) }
}
