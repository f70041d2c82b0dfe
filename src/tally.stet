// A count for each match in a bracket, with the total for each pair of matches, each four, and so
// on. Those are the sections of level 0, 1, 2 and so on.

// A match has two lines, and `--apart` takes no bracket of over 1,024.
pub type Count = Int where 0 <= it <= 2
type Total = Int where 0 <= it <= 1024

pub type Tally { levels: List<List<Total>> }

pub fn Tally.new(counts: [Count]) -> Tally {
  var levels = List<List<Total>>(), size = counts.size
  while size > 0 {
    levels.push(List.filled(size, 0))
    size /= 2
  }

  var tally = Tally { levels }
  for at, count in counts { tally.set(at, count) }
  tally
}

pub fn Tally.total(self, level: Int, section: Int) -> Total { @levels[level][section] }

pub fn Tally.set(edit self, at: Int, count: Count) {
  change = count - @levels[0][at]
  var section = at
  for edit totals in @levels {
    totals[section] += change
    section /= 2
  }
}

test "each total is the sum of its section's counts" (changes: List<(u8, Count)>) {
  var counts: List<Count> = [2, 0, 1, 1, 0, 2, 2, 1]
  var tally = Tally(counts)
  for (place, count) in changes {
    counts[Int(place) % 8] = count
    tally.set(Int(place) % 8, count)
  }

  for level in 0..=3 {
    for section, part in counts.chunks(1 << level).list() {
      expect tally.total(level, section) == part.sum(count => Int(count))
    }
  }
}
