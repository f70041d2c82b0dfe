// Facts about powers of two, and about the round in which two places meet.
part of rules

pub proof fn half_is_power(size: Int) {
  require size.is_power_of_two(), size > 1
  claim size % 2 == 0 and (size / 2).is_power_of_two()
}

pub proof fn double_is_power(size: Int) {
  require size.is_power_of_two(), size <= 1 << 56
  claim (2 * size).is_power_of_two()
}

pub proof fn powers_are_far_apart(low: Int, high: Int) {
  require low.is_power_of_two(), high.is_power_of_two(), low < high
  claim 2 * low <= high
  decreases low

  if low == 1 { return }
  powers_are_far_apart(low / 2, high / 2)
}

pub proof fn meeting_is_mutual(a: Int, b: Int, line_count: Int) {
  claim left_when_meeting(a, b, line_count) == left_when_meeting(b, a, line_count)
}

pub proof fn meeting_is_a_round(a: Int, b: Int, line_count: Int) {
  require line_count.is_power_of_two(), line_count >= 2
  claim 2 <= left_when_meeting(a, b, line_count) <= line_count
  claim left_when_meeting(a, b, line_count).is_power_of_two()
  decreases line_count

  if a / 2 == b / 2 or line_count <= 2 { return }
  meeting_is_a_round(a / 2, b / 2, line_count / 2)
}

// How many players are left in the round where those from matches a and b meet.
pub spec fn meeting(a: Int, b: Int, match_count: Int) -> Int {
  if a == b { 2 * match_count } else { left_when_meeting(a, b, match_count) }
}

pub proof fn no_round_is_between(a: Int, b: Int, match_count: Int, top: Int) {
  require match_count <= 1 << 56,
    match_count.is_power_of_two(),
    top <= 1 << 56,
    top.is_power_of_two()
  require 0 <= a < match_count, 0 <= b < match_count
  claim meeting(a, b, match_count) <= 2 * top or meeting(a, b, match_count) >= 4 * top
  claim meeting(a, b, match_count) <= 2 * match_count

  if a == b { double_is_power(match_count) } else { meeting_is_a_round(a, b, match_count) }
  if meeting(a, b, match_count) > 2 * top {
    powers_are_far_apart(2 * top, meeting(a, b, match_count))
  }
}

// If a and b each meet c by some round, they meet each other by then.
pub proof fn sections_nest(a: Int, b: Int, c: Int, match_count: Int) {
  require match_count <= 1 << 56, match_count.is_power_of_two()
  require 0 <= a < match_count, 0 <= b < match_count, 0 <= c < match_count
  claim meeting(a, b, match_count) >= min(meeting(c, a, match_count), meeting(b, c, match_count))
  claim meeting(a, b, match_count) == meeting(b, a, match_count)
  decreases match_count

  if match_count == 1 { return }
  sections_nest(a / 2, b / 2, c / 2, match_count / 2)
}

// With the bracket cut into equal sections, places in the same one meet before each has a winner.
pub proof fn sections_tell_meeting(a: Int, b: Int, section_count: Int, match_count: Int) {
  require section_count <= match_count <= 1 << 56
  require match_count.is_power_of_two(), section_count.is_power_of_two()
  require 0 <= a < match_count, 0 <= b < match_count
  claim match_count / section_count >= 1
    and match_count / section_count * section_count == match_count
  claim (a / (match_count / section_count) == b / (match_count / section_count))
    == (meeting(a, b, match_count) >= 2 * section_count)
  decreases match_count

  if section_count == match_count {
    if a != b { meeting_is_a_round(a, b, match_count) }
    return
  }

  sections_tell_meeting(a / 2, b / 2, section_count, match_count / 2)
  half = match_count / 2 / section_count
  prove match_count / section_count == 2 * half
  prove a / (2 * half) == a / 2 / half and b / (2 * half) == b / 2 / half
}
