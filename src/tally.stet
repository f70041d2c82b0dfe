// A count for each match in a bracket, with the total for each of its sections.
import ./limits { max_matches, max_players }
import ./sections { section_of }

// A match has two lines, and no section has more than the largest bracket.
pub type Count = Int where 0 <= it <= 2
type Total = Int where 0 <= it <= max_players

pub type Tally { levels: List<List<Total>> }
  claim @levels.size > 0 and adds_up(@levels, @levels[0])

pub spec fn Tally.counts(self) -> [Int] { @levels.get(0) else [] }

spec fn adds_up(levels: [List<Total>], counts: [Int]) -> Bool {
  counts.size <= max_matches
    and counts.size.is_power_of_two()
    and (every count in counts { 0 <= count <= 2 })
    and section_of(counts.size, levels.size) == 0
    and every level, totals in levels { has_totals(totals, counts, level) }
}

spec fn has_totals(totals: [Total], counts: [Int], level: Int) -> Bool {
  totals.size == section_of(counts.size, level)
    and totals.size > 0
    and every section, total in totals { total == sections.total(counts, level, section) }
}

pub fn Tally.new(counts: [Count]) -> Tally {
  proved require counts.size <= max_matches and counts.size.is_power_of_two()
  claim result.counts() == counts

  spec zeros = counts.map(_ => 0)
  var levels = List<List<Total>>(), size = counts.size
  while size > 0 {
    invariant size == section_of(counts.size, levels.size)
    invariant every level, totals in levels { has_totals(totals, zeros, level) }

    prove every section in 0..size { sections.total(zeros, levels.size, section) == 0 }

    levels.push(List.filled(size, 0))
    size /= 2
  }

  prove levels[0] == zeros
  var tally = Tally { levels }
  for at, count in counts {
    invariant tally.counts().size == counts.size
      and every i in 0..at { tally.counts()[i] == counts[i] }

    tally.set(at, count)
  }

  tally
}

pub fn Tally.total(self, level: Int, section: Int) -> Total {
  proved require level >= 0 and 0 <= section < section_of(@counts().size, level)
  claim result == sections.total(@counts(), level, section)
  claim never panics

  prove level < @levels.size by {
    if level >= @levels.size {
      sections.sections_shrink(@counts().size, @levels.size, level)
    }
  }

  @levels[level][section]
}

pub fn Tally.set(edit self, at: Int, count: Count) {
  proved require 0 <= at < @counts().size
  claim @counts() == (old self).counts().with_item_at(at, count)
  claim never panics

  spec before = @counts()
  spec after = before.with_item_at(at, count)
  change = count - @levels[0][at]
  var section = at
  for level in 0..@levels.size {
    invariant section == section_of(at, level) and @levels.size == (old @levels).size
    invariant every i, totals in @levels {
      has_totals(totals, if i < level { after } else { before }, i)
    }

    proof sections.place_has_a_section(at, before.size, level)
    proof sections.total_is_small(after, level, section)
    prove every other in 0..@levels[level].size {
      sections.total(after, level, other)
        == sections.total(before, level, other) + if other == section { change } else { 0 }
    } by {
      sections.one_count_changes(before, at, count, level, other)
    }

    @levels[level][section] += change
    section /= 2
  }

  prove @levels[0] == after
}

test "each total is the sum of its section's counts" (changes: List<(u8, Count)>) {
  var counts: List<Count> = [2, 0, 1, 1, 0, 2, 2, 1]
  var tally = Tally(counts)
  for (place, count) in changes {
    counts[Int(place) % 8] = count
    tally.set(Int(place) % 8, count)
  }

  for level in 0..=3 {
    for section, part in counts.chunks(1 << level).list() {
      expect tally.total(level, section) == part.sum(count => Int(count))
    }
  }
}
