// Facts about powers of two, and about the round in which two places meet.
part of rules

pub proof fn half_is_power(size: Int) {
  require size.is_power_of_two(), size > 1
  claim size % 2 == 0 and (size / 2).is_power_of_two()
}

pub proof fn double_is_power(size: Int) {
  require size.is_power_of_two(), size <= 1 << 56
  claim (2 * size).is_power_of_two()
}

pub proof fn powers_are_far_apart(low: Int, high: Int) {
  require low.is_power_of_two(), high.is_power_of_two(), low < high
  claim 2 * low <= high
  decreases low

  if low == 1 { return }
  half_is_power(low)
  half_is_power(high)
  powers_are_far_apart(low / 2, high / 2)
}

pub proof fn meeting_is_mutual(a: Int, b: Int, line_count: Int) {
  claim left_when_meeting(a, b, line_count) == left_when_meeting(b, a, line_count)
}

pub proof fn meeting_is_a_round(a: Int, b: Int, line_count: Int) {
  require line_count.is_power_of_two(), line_count >= 2
  claim 2 <= left_when_meeting(a, b, line_count) <= line_count
  claim left_when_meeting(a, b, line_count).is_power_of_two()
  decreases line_count

  half_is_power(line_count)
  if a / 2 == b / 2 or line_count <= 2 { return }
  meeting_is_a_round(a / 2, b / 2, line_count / 2)
}
