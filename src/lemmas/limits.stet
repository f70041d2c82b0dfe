// Facts about the traditional layout.
part of limits

pub proof fn group_is_a_power(at: Int, match_count: Int) {
  require match_count <= 1 << 56, match_count.is_power_of_two()
  claim group_at(at, match_count) <= match_count and group_at(at, match_count).is_power_of_two()
  decreases match_count

  if match_count > 1 { group_is_a_power(at / 2, match_count / 2) }
}

// This is what the README says of seeds 1 and 2.
pub proof fn top_seeds_have_the_ends(at: Int, match_count: Int) {
  require 0 <= at < match_count <= 1 << 56, match_count.is_power_of_two()
  claim (group_at(at, match_count) == 1) == (at == 0)
  claim (group_at(at, match_count) == 2) == (at == match_count - 1 and at > 0)
  decreases match_count

  if match_count == 1 { return }
  rules.half_is_power(match_count)
  if match_count > 2 { rules.half_is_power(match_count / 2) }
  top_seeds_have_the_ends(at / 2, match_count / 2)
}
