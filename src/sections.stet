// A bracket's sections of level 0 are its matches. Those of level 1 are its pairs of matches, those
// of level 2 its fours, and so on.
part lemmas/sections

import ./rules

// The section of this level that a match is in. Of a bracket's size, it's the number of sections.
pub spec fn section_of(at: Int, level: Int) -> Int {
  claim if at >= 0 { 0 <= result <= at }

  if level <= 0 { at } else { section_of(at, level - 1) / 2 }
}

// The section whose winner this one's winner meets next.
pub spec fn neighbor_of(section: Int) -> Int {
  if section % 2 == 0 { section + 1 } else { section - 1 }
}

pub fn neighbor(section: Size) -> Int {
  claim result == neighbor_of(section)

  if section % 2 == 0 { section + 1 } else { section - 1 }
}

// Adds up a section's part of a list that has a count for each match.
pub spec fn total(counts: [Int], level: Int, section: Int) -> Int {
  if level <= 0 { return counts.get(section) else 0 }
  total(counts, level - 1, 2 * section) + total(counts, level - 1, 2 * section + 1)
}

// In the whole bracket, and in each half, quarter and so on, the two halves differ by one at most.
pub spec fn are_even(counts: [Int]) -> Bool {
  every level in 0..counts.size { are_even_at(counts, level) }
}

pub spec fn are_even_at(counts: [Int], level: Int) -> Bool {
  every section in 0..section_of(counts.size, level + 1) {
    -1 <= total(counts, level, 2 * section) - total(counts, level, 2 * section + 1) <= 1
  }
}
