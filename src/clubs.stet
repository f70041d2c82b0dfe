// Keeps clubmates apart in the first round.
import random { Rng }
import ./bracket { Match }

// Swaps players until no clash is left that could be avoided. The seeds that have to be spread or
// have a bye never move, since each is the `first` of a match.
//
// A swap ends one clash and can't start another, so each club needs only one turn. If that leaves
// it with a clash, it's in every match and has every spare bye, so no bracket could do better.
pub fn separate(edit matches: List<Match>, edit lots: Rng) {
  var done = Set<Text>()
  for at in 0..matches.size {
    if matches[at].is_clash() and matches[at].first.club is some(club) and done.add(club) {
      separate_club(edit matches, club, edit lots)
    }
  }
}

fn separate_club(edit matches: List<Match>, club: Str, edit lots: Rng) {
  var clashes = List<Int>(), other_matches = List<Int>(), spare_byes = List<Int>()
  for at, pair in matches {
    if pair.has_club(club) {
      if pair.is_clash() { clashes.push(at) }
    } else if not pair.is_bye() {
      other_matches.push(at)
    } else if pair.first.seed is none {
      spare_byes.push(at)
    }
  }

  lots.shuffle(edit clashes)
  lots.shuffle(edit other_matches)
  lots.shuffle(edit spare_byes)

  // Taking away someone's bye is the last resort.
  for at in clashes {
    other = other_matches.pop() else spare_byes.pop() else return
    clubmate = matches[at].second else panic("a clash has two players")
    matches[at].second = if matches[other].is_bye() {
      replace(edit matches[other].first, clubmate)
    } else {
      replace(edit matches[other].second, clubmate)
    }
  }
}
