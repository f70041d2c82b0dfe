// Facts about the round in which two places meet.
part of meetings

pub proof fn round_is_mutual(a: Int, b: Int) { claim round_of(a, b) == round_of(b, a) }

// Someone who is between two places meets each of them no later than they meet each other.
proof fn nearer_is_no_later(a: Int, b: Int, c: Int) {
  require 0 <= a <= b <= c
  claim round_of(b, c) <= round_of(a, c)
  decreases c

  if b != c { nearer_is_no_later(a / 2, b / 2, c / 2) }
}

pub proof fn round_is_by_section(a: Int, b: Int, level: Int) {
  require a >= 0, b >= 0, level >= 0
  claim (round_of(a, b) <= level + 1)
    == (sections.section_of(a, level) == sections.section_of(b, level))
  decreases level

  if level == 0 { return }
  round_is_by_section(a / 2, b / 2, level - 1)
  sections.half_has_the_same_sections(a, level - 1)
}
