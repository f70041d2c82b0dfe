// Facts about the round in which two places meet.
part of meetings

pub proof fn round_is_mutual(a: Int, b: Int) { claim round_of(a, b) == round_of(b, a) }

// Someone who is between two places meets each of them no later than they meet each other.
proof fn nearer_is_no_later(a: Int, b: Int, c: Int) {
  require 0 <= a <= b <= c
  claim round_of(b, c) <= round_of(a, c)
  decreases c

  if b != c { nearer_is_no_later(a / 2, b / 2, c / 2) }
}
