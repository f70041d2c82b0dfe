// Keeps clubmates apart in the first round.
part lemmas/clubs

import random { Rng }
import ./bracket { Match }
import ./players { Player }
import ./rules
import ./seeding

// Swaps players until no clash is left that could be avoided. The seeds that have to be spread or
// have a bye never move, since each is the `first` of a match.
//
// A swap ends one clash and can't start another, so each club needs only one turn. If that leaves
// it with a clash, it's in every match and has every spare bye, so no bracket could do better.
pub fn separate(edit matches: List<Match>, edit lots: Rng) {
  proved require is_ready(matches)
  claim is_redrawn(matches, old matches) and rules.clashes_are_forced(matches)
  claim if rules.clashes_are_forced(old matches) { matches == old matches }

  var done = Set<Text>()
  for at in 0..matches.size {
    invariant is_redrawn(matches, old matches) and matches.size == (old matches).size
    invariant every i, pair in matches {
      if pair.is_clash() and pair.first.club is some(club) {
        if done.has(club) { rules.is_everywhere(matches, club) } else { i >= at }
      }
    }

    if matches[at].is_clash() and matches[at].first.club is some(club) and done.add(club) {
      separate_club(edit matches, club, edit lots)
    }
  }
}

// What a match can do in parting a club's members.
type Role = clash | other_match | spare_bye | settled

fn role_of(pair: Match, club: Str) -> Role {
  if pair.has_club(club) {
    return if pair.is_clash() { :clash } else { :settled }
  }

  if not pair.is_bye() { return :other_match }
  if pair.first.seed is none { :spare_bye } else { :settled }
}

fn separate_club(edit matches: List<Match>, club: Str, edit lots: Rng) {
  proved require is_ready(matches)
  claim is_redrawn(matches, old matches) and has_no_new_clash(matches, old matches)
  claim rules.is_everywhere(matches, club)
    or every pair in matches { role_of(pair, club) != :clash }
  claim if rules.is_everywhere(old matches, club) { matches == old matches }

  var clashes = List<Int>(), other_matches = List<Int>(), spare_byes = List<Int>()
  for at, pair in matches {
    invariant lists(clashes, :clash, club, matches, at)
    invariant lists(other_matches, :other_match, club, matches, at)
    invariant lists(spare_byes, :spare_bye, club, matches, at)

    match role_of(pair, club) {
      :clash => clashes.push(at)
      :other_match => other_matches.push(at)
      :spare_bye => spare_byes.push(at)
      :settled => {}
    }
  }

  lots.shuffle(edit clashes)
  lots.shuffle(edit other_matches)
  lots.shuffle(edit spare_byes)

  // Taking away someone's bye is the last resort.
  for parted, at in clashes {
    invariant is_redrawn(matches, old matches) and has_no_new_clash(matches, old matches)
    invariant lists(clashes[parted..], :clash, club, matches, matches.size)
    invariant lists(other_matches, :other_match, club, matches, matches.size)
    invariant lists(spare_byes, :spare_bye, club, matches, matches.size)

    other = other_matches.pop() else spare_byes.pop() else return
    trade(edit matches, club, at, other)
  }
}

// Swaps the second player in a clash with the weaker player in another match.
fn trade(edit matches: List<Match>, club: Str, at: Int, other: Int) {
  proved require 0 <= at < matches.size and role_of(matches[at], club) == :clash
  proved require 0 <= other < matches.size
    and role_of(matches[other], club) is :other_match | :spare_bye
  proved require is_ready(matches)
  claim is_redrawn(matches, old matches) and has_no_new_clash(matches, old matches)
  claim every i, pair in matches {
    if i == at or i == other { role_of(pair, club) == :settled } else { pair == (old matches)[i] }
  }

  clubmate = matches[at].second else panic("a clash has two players")
  matches[at].second = if matches[other].is_bye() {
    replace(edit matches[other].first, clubmate)
  } else {
    replace(edit matches[other].second, clubmate)
  }

  proof trade_keeps_layout(old matches, matches, at, other)
  proof trade_keeps_players(old matches, matches, at, other)
  proof seeding.order_is_ignored(bracket.everyone_in(matches), bracket.everyone_in(old matches))
}
