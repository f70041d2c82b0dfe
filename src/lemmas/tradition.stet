// Why a first bracket has its seeds in their tiers' matches, and its byes evenly spread.
part of placing

// However many of the leaders have byes, those are evenly spread.
spec fn is_traditional_order(order: [Int]) -> Bool {
  opaque
  (every at, leader in order {
    limits.tier_at(at, order.size) / 2 <= leader < limits.tier_at(at, order.size)
  }) and every cut in 0..=order.size { sections.are_even(below(order, cut)) }
}

spec fn below(order: [Int], cut: Int) -> [Int] { order.map(leader => Int(leader < cut)) }

// Each leader has stayed on the outside of their four matches.
spec fn keeps_leaders_outside(doubled: [Int], order: [Int]) -> Bool {
  doubled.size == 2 * order.size
    and every at, leader in order { doubled[2 * at + at % 2] == leader }
}

proof fn doubling_keeps_tradition(order: [Int], doubled: [Int]) {
  require is_spread_order(order), is_traditional_order(order), order.size >= 1
  require is_doubled(doubled, order, 2 * order.size), keeps_leaders_outside(doubled, order)
  claim is_traditional_order(doubled)

  prove every cut in 0..=doubled.size {
    every level in 0..doubled.size { sections.are_even_at(below(doubled, cut), level) }
  } by {
    doubling_keeps_level_even(order, doubled, cut, level)
  }
}

proof fn doubling_keeps_level_even(order: [Int], doubled: [Int], cut: Int, level: Int) {
  require every leader in order { 0 <= leader < order.size }
  require is_doubled(doubled, order, 2 * order.size), 0 <= cut <= doubled.size, level >= 0
  require sections.are_even(below(order, min(cut, doubled.size - cut)))
  claim sections.are_even_at(below(doubled, cut), level)

  if level == 0 { return }
  halved = below(order, min(cut, doubled.size - cut))
  sections.half_has_the_same_sections(doubled.size, level)
  sections.every_level_is_even(halved, level - 1)
  prove every section in 0..sections.section_of(doubled.size, level + 1) {
    -1
      <= sections.total(below(doubled, cut), level, 2 * section)
        - sections.total(below(doubled, cut), level, 2 * section + 1)
      <= 1
  } by {
    doubled_total(order, doubled, cut, level - 1, 2 * section)
    doubled_total(order, doubled, cut, level - 1, 2 * section + 1)
  }
}

// The first byes go to the leaders, and the rest to their rivals in the opposite order.
proof fn doubled_total(order: [Int], doubled: [Int], cut: Int, level: Int, section: Int) {
  require every leader in order { 0 <= leader < order.size }
  require is_doubled(doubled, order, 2 * order.size), 0 <= cut <= doubled.size
  require level >= 0, 0 <= section < sections.section_of(order.size, level)
  claim sections.total(below(doubled, cut), level + 1, section)
    == if cut <= order.size {
      sections.total(below(order, cut), level, section)
    } else {
      line_count(level) - sections.total(below(order, doubled.size - cut), level, section)
    }

  decreases level

  if level == 0 { return }

  doubled_total(order, doubled, cut, level - 1, 2 * section)
  doubled_total(order, doubled, cut, level - 1, 2 * section + 1)
}

spec fn line_count(level: Int) -> Int {
  if level <= 0 { 2 } else { 2 * line_count(level - 1) }
}

proof fn dealing_keeps_tradition(matches: [Match], lineup: [Player], order: [Int]) {
  require is_dealt(matches, lineup, order), is_traditional_order(order), seeding.counts_up(lineup)
  require order.size <= 1 << 56, order.size.is_power_of_two(), rules.firsts_are_spread(matches)
  require keeps_tiers(lineup, order.size, 2 * order.size - lineup.size, seeding.seed_count(lineup))
  claim limits.is_traditional(matches)

  seed_count = seeding.seed_count(lineup)
  prove limits.bye_counts(matches) == below(order, 2 * order.size - lineup.size)
  prove splits_at(lineup, order.size, seed_count)
  prove every at, pair in matches { limits.suits_seeds(pair, at, matches.size) } by {
    tier = limits.tier_at(at, order.size)
    limits.tier_is_a_power(at, order.size)
    prove splits_at(lineup, tier, seed_count)
    if tier > 1 { prove splits_at(lineup, tier / 2, seed_count) }
  }
}
