// When clubmates can meet.
part lemmas/meetings

import ./bracket { Match }
import ./players { Name }
import ./sections

// The round in which players from these two places would meet, counting from 1.
pub spec fn round_of(a: Int, b: Int) -> Int {
  claim result >= 1
  decreases max(a + b, 0)

  if a == b or a < 0 or b < 0 { 1 } else { 1 + round_of(a / 2, b / 2) }
}

fn round_between(a: Size, b: Size) -> Int {
  claim result == round_of(a, b)

  var round = 1, section_a = a, section_b = b
  while section_a != section_b {
    round += 1
    section_a /= 2
    section_b /= 2
  }

  round
}

pub spec fn meet_after_byes(one: Match, other: Match) -> Bool {
  one.second is none
    and other.second is none
    and one.first.club is not none
    and one.first.club == other.first.club
}

pub fn are_clubmates_with_byes(one: Match, other: Match) -> Bool {
  claim result == meet_after_byes(one, other)

  one.is_bye() and other.is_bye() and one.first.club is some(club) and other.first.is_in(club)
}

// Two of the club's members would meet in this round, and no two sooner.
pub spec fn is_earliest(matches: [Match], club: Name, round: Int) -> Bool {
  is_earliest_above(matches, 2 * matches.size, club, round)
}

// The same, of those who are above a line. Each match has two lines.
spec fn is_earliest_above(matches: [Match], end: Int, club: Name, round: Int) -> Bool {
  (any b in 0..end {
    any a in 0..b {
      are_both_in(matches, a, b, club) and round_of(a / 2, b / 2) == round
    }
  })
    and every b in 0..end {
      every a in 0..b {
        if are_both_in(matches, a, b, club) { round_of(a / 2, b / 2) >= round }
      }
    }
}

pub spec fn are_both_in(matches: [Match], a: Int, b: Int, club: Name) -> Bool {
  club_of_line(matches, a) == club and club_of_line(matches, b) == club
}

pub spec fn club_of_line(matches: [Match], line: Int) -> Name? {
  pair = matches.get(line / 2) else return none
  if line % 2 == 0 { pair.first.club } else { pair.second?.club }
}

// Returns the first round in which two of each club's members can meet. A club that has only one in
// the bracket is left out.
pub fn earliest_rounds(matches: [Match]) -> Map<Name, Int> {
  claim every club, round in result { is_earliest(matches, club, round) }
  claim every b in 0..2 * matches.size {
    every a in 0..b {
      if club_of_line(matches, a) is some(club) and club_of_line(matches, b) == club {
        result.has(club)
      }
    }
  }

  var earliest = Map<Name, Int>(), last_lines = Map<Name, Size>()
  for line in 0..2 * matches.size {
    invariant every club, last in last_lines { last < line and club_of_line(matches, last) == club }
    invariant every a in 0..line {
      if club_of_line(matches, a) is some(club) { last_lines.get(club) is some(last) and a <= last }
    }

    invariant every club, round in earliest { is_earliest_above(matches, line, club, round) }
    invariant every b in 0..line {
      every a in 0..b {
        if club_of_line(matches, a) is some(club) and club_of_line(matches, b) == club {
          earliest.has(club)
        }
      }
    }

    club = club_on(matches, line) else continue

    // Of the clubmates above this one, nobody can meet them sooner than the nearest.
    if last_lines.get(club) is some(above) {
      round = round_between(above / 2, line / 2)
      prove every a in 0..=above { round <= round_of(a / 2, line / 2) } by {
        nearer_is_no_later(a / 2, above / 2, line / 2)
      }

      earliest[club] = min(earliest.get(club) else round, round)
    }

    last_lines[club] = line
  }

  earliest
}

fn club_on(matches: [Match], line: Size) -> Name? {
  claim result == club_of_line(matches, line)

  if line % 2 == 0 { matches[line / 2].first.club } else { matches[line / 2].second?.club }
}
