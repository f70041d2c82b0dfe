// Facts about sections and their totals.
part of sections

// Each level halves the number of sections, down to one and then none.
pub proof fn place_has_a_section(at: Int, size: Int, level: Int) {
  require 0 <= at < size <= 1 << 56, size.is_power_of_two(), level >= 0
  claim if section_of(size, level) == 0 {
    section_of(at, level) == 0
  } else {
    section_of(size, level).is_power_of_two()
      and section_of(at, level) < section_of(size, level)
      and section_of(size, level) + level <= size
  }

  claim section_of(size, level) <= 1 or section_of(size, level) % 2 == 0
  decreases level

  if level > 0 { place_has_a_section(at, size, level - 1) }
  if section_of(size, level) > 1 { rules.half_is_power(section_of(size, level)) }
}

// Until two places are in one section, each of their sections has a neighbor.
pub proof fn places_have_neighbors(a: Int, b: Int, size: Int, level: Int) {
  require 0 <= a < size, 0 <= b < size, size <= 1 << 56, size.is_power_of_two(), level >= 0
  require section_of(a, level) != section_of(b, level)
  claim section_of(size, level) % 2 == 0 and level < size
  claim section_of(a, level) < section_of(size, level)
    and section_of(b, level) < section_of(size, level)

  place_has_a_section(a, size, level)
}

pub proof fn sections_shrink(at: Int, low: Int, high: Int) {
  require at >= 0, 0 <= low <= high
  claim section_of(at, high) <= section_of(at, low)
  decreases high

  if low < high { sections_shrink(at, low, high - 1) }
}

pub proof fn one_count_changes(counts: [Int], at: Int, count: Int, level: Int, section: Int) {
  require 0 <= at < counts.size, section >= 0
  claim total(counts.with_item_at(at, count), level, section)
    == total(counts, level, section)
      + if section_of(at, level) == section { count - counts[at] } else { 0 }
  decreases max(level, 0)

  if level <= 0 { return }
  one_count_changes(counts, at, count, level - 1, 2 * section)
  one_count_changes(counts, at, count, level - 1, 2 * section + 1)
}

// A section's total, counting match by match, and only those above `end`.
pub spec fn total_above(counts: [Int], end: Int, level: Int, section: Int) -> Int {
  if end <= 0 { return 0 }
  total_above(counts, end - 1, level, section)
    + if section_of(end - 1, level) == section { counts.get(end - 1) else 0 } else { 0 }
}

pub proof fn total_is_by_match(counts: [Int], level: Int, section: Int) {
  require level >= 0, section >= 0
  claim total(counts, level, section) == total_above(counts, counts.size, level, section)
  decreases level

  if level == 0 {
    match_is_alone(counts, counts.size, section)
    return
  }

  total_is_by_match(counts, level - 1, 2 * section)
  total_is_by_match(counts, level - 1, 2 * section + 1)
  halves_add_up(counts, counts.size, level, section)
}

proof fn match_is_alone(counts: [Int], end: Int, at: Int) {
  require 0 <= end <= counts.size, at >= 0
  claim total_above(counts, end, 0, at) == if at < end { counts[at] } else { 0 }
}

proof fn halves_add_up(counts: [Int], end: Int, level: Int, section: Int) {
  require level >= 1, section >= 0
  claim total_above(counts, end, level, section)
    == total_above(counts, end, level - 1, 2 * section)
      + total_above(counts, end, level - 1, 2 * section + 1)
}

pub proof fn total_is_small(counts: [Int], level: Int, section: Int) {
  require level >= 0, section >= 0, every count in counts { 0 <= count <= 2 }
  claim 0 <= total(counts, level, section) <= 2 * counts.size
  claim if counts.all(count => count == 0) { total(counts, level, section) == 0 }

  total_is_by_match(counts, level, section)
}

pub proof fn half_has_the_same_sections(at: Int, level: Int) {
  require level >= 0
  claim section_of(at / 2, level) == section_of(at, level + 1)
}

// The levels that `are_even` leaves out have no sections.
pub proof fn every_level_is_even(counts: [Int], level: Int) {
  require are_even(counts), level >= 0
  claim are_even_at(counts, level)

  prove every high in 0..=level + 1 { section_of(counts.size, high) <= max(counts.size - high, 0) }
}

pub spec fn after_move(counts: [Int], from: Int, to: Int) -> [Int] {
  if not (0 <= from < counts.size and 0 <= to < counts.size) { return counts }
  counts.with_item_at(from, counts[from] - 1).with_item_at(to, counts[to] + 1)
}

// Says whether a level stays even when one is taken from one match's count, and added to another's.
pub proof fn level_after_move(counts: [Int], from: Int, to: Int, level: Int) {
  require 0 <= from < counts.size, 0 <= to < counts.size, from != to, level >= 0
  require counts.size <= 1 << 56, counts.size.is_power_of_two(), are_even(counts)
  claim are_even_at(after_move(counts, from, to), level)
    == stays_even(counts, level, section_of(from, level), section_of(to, level))

  after = after_move(counts, from, to)
  (left, joined) = (section_of(from, level), section_of(to, level))
  place_has_a_section(from, counts.size, level)
  place_has_a_section(to, counts.size, level)
  prove every section in 0..section_of(counts.size, level) {
    total(after, level, section)
      == total(counts, level, section) - Int(section == left) + Int(section == joined)
  } by {
    one_count_changes(counts, from, counts[from] - 1, level, section)  // It leaves, then arrives.
    one_count_changes(
      counts.with_item_at(from, counts[from] - 1),
      to,
      counts[to] + 1,
      level,
      section,
    )
  }

  if left == joined { return }
}

pub spec fn stays_even(counts: [Int], level: Int, left: Int, joined: Int) -> Bool {
  if left == joined { return true }
  if left / 2 == joined / 2 {
    return total(counts, level, left) > total(counts, level, joined)
  }

  total(counts, level, left) >= total(counts, level, neighbor_of(left))
    and total(counts, level, joined) <= total(counts, level, neighbor_of(joined))
}

pub proof fn sections_stay_merged(a: Int, b: Int, low: Int, high: Int) {
  require 0 <= low <= high, section_of(a, low) == section_of(b, low)
  claim section_of(a, high) == section_of(b, high)
  decreases high

  if low < high { sections_stay_merged(a, b, low, high - 1) }
}
