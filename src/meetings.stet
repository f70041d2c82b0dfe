// When clubmates can meet.
import ./bracket { Match }
import ./players { Name }

// Returns the round in which players from these two places would meet, counting from 1.
fn round_between(a: Size, b: Size) -> Int {
  var round = 1, section_a = a, section_b = b
  while section_a != section_b {
    round += 1
    section_a /= 2
    section_b /= 2
  }

  round
}

pub fn are_clubmates_with_byes(one: Match, other: Match) -> Bool {
  one.is_bye() and other.is_bye() and one.first.club is some(club) and other.first.is_in(club)
}

// Returns the first round in which two of each club's members can meet. A club that has only one in
// the bracket is left out.
pub fn earliest_rounds(matches: [Match]) -> Map<Name, Int> {
  var earliest = Map<Name, Int>(), last_lines = Map<Name, Size>()
  for line in 0..2 * matches.size {
    club = club_on(matches, line) else continue

    // Of the clubmates above this one, nobody can meet them sooner than the nearest.
    if last_lines.get(club) is some(above) {
      round = round_between(above / 2, line / 2)
      earliest[club] = min(earliest.get(club) else round, round)
    }

    last_lines[club] = line
  }

  earliest
}

// Each match has two lines.
fn club_on(matches: [Match], line: Int) -> Name? {
  if line % 2 == 0 { matches[line / 2].first.club } else { matches[line / 2].second?.club }
}
