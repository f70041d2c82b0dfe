// Mends a bracket after a withdrawal, leaving most players where they are.
part lemmas/groups, lemmas/regrouping, lemmas/vacancy, lemmas/room, lemmas/steadiness

import random { Rng }
import ./bracket { Match }
import ./players { Player }
import ./rules
import ./seeding

// The players in each match, strongest first. Partway through, a match may have none or three.
type Groups = List<List<Player>>

// Each match has just those who are left from the same match before, or from the two that merged.
pub spec fn moves_nobody(after: [Match], leaver: Player, before: [Match]) -> Bool {
  merged = merged_in(after, before)
  after.size * merged == before.size and every at, pair in after {
    is_permutation(pair.players(), players.left_after(leaver, neighbors(before, at, merged)))
  }
}

spec fn merged_in(after: [Match], before: [Match]) -> Int {
  if after.size == before.size { 1 } else { 2 }
}

// The players in the `merged` matches that become the one at this place.
spec fn neighbors(matches: [Match], at: Int, merged: Int) -> [Player] {
  if at < 0 or merged < 1 or (at + 1) * merged > matches.size { return [] }
  bracket.everyone_in(matches[at * merged..(at + 1) * merged])
}

// Returns the bracket without the leaver, with the seeds spread and the byes in order. It may have
// clashes that could be avoided.
pub fn without(leaver: Player, matches: [Match], edit lots: Rng) -> List<Match> {
  proved require can_leave(leaver, matches)
  claim rules.is_laid_out(result) and seeding.counts_up(bracket.everyone_in(result))
  claim is_permutation(
    bracket.everyone_in(result),
    players.left_after(leaver, bracket.everyone_in(matches)),
  )
  claim every still: List<Match> {
    if rules.is_laid_out(still) and moves_nobody(still, leaver, matches) {
      moves_nobody(result, leaver, matches)
    }
  }

  player_count = bracket.players_in(matches).size - 1
  match_count = bracket.match_count(player_count)
  bye_count = 2 * match_count - player_count
  proof bracket_stays_or_halves(leaver, matches, match_count)

  // If the bracket halves, neighboring matches merge: the old second round becomes the first.
  merged = matches.size / match_count
  var groups = regroup(leaver, matches, merged)
  place = matches.find_where(pair => pair.has(leaver)) else panic("the leaver is drawn")
  proof regrouping_keeps_players(groups, leaver, matches, merged)
  proof regrouping_leaves_a_gap(groups, leaver, matches, merged, place)
  proof regrouping_keeps_spread(groups, leaver, matches, merged, place)
  spec unmoved = groups
  prove every still: List<Match> {
    if rules.is_laid_out(still) and moves_nobody(still, leaver, matches) { is_settled(unmoved) }
  } by {
    still_bracket_is_settled(unmoved, leaver, matches, merged, still)
  }

  if leaver.seed is some(rank) {
    spread_seeds(edit groups, rank, place / merged, proof_only(merged + 1))
  }

  make_room(edit groups, bye_count)
  fill_empty_match(edit groups, edit lots)
  revised = groups.map(as_match)
  proof groups_make_a_bracket(groups, revised)
  proof seeding.order_is_ignored(bracket.everyone_in(revised), everyone_in(groups))
  prove every at, pair in revised { pair.players() == groups[at] }
  prove if is_settled(unmoved) { groups == unmoved and moves_nobody(revised, leaver, matches) }
  revised
}

// Each group has the players who are left from `merged` neighboring matches.
fn regroup(leaver: Player, matches: [Match], merged: Int) -> Groups {
  proved require merged == 1 or (merged == 2 and matches.size % 2 == 0)
  claim is_regrouped(result, leaver, matches, merged)

  List.filled_by(matches.size / merged, at => {
    neighbors = bracket.players_in(matches[at * merged..(at + 1) * merged])
    players.remaining(leaver, neighbors).sorted_by(player => player.rank())
  })
}

fn as_match(group: [Player]) -> Match { Match { first: group[0], second: group.get(1) } }

// Moves the player who is at this position in one group to another.
fn move(edit groups: Groups, from: Int, at: Int, to: Int) {
  proved require 0 <= from < groups.size and 0 <= at < groups[from].size
  proved require 0 <= to < groups.size and to != from and are_sound(groups)
  claim is_move(groups, old groups, from, at, to) and are_regrouped(groups, old groups)

  player = groups[from].remove(at)
  groups[to].push(player)
  groups[to].sort_by(member => member.rank())
  proof moving_keeps_players(groups, old groups, from, at, to)
}

// Only the seeds who have just entered a higher tier, now ranked 2, 4, 8 and so on, can be out of
// place. Each belongs in the half, quarter or eighth that has the vacancy. One who isn't there
// already takes the vacancy, and leaves a new one for the next tier. No group grows past
// `max_size`.
fn spread_seeds(
  edit groups: Groups,
  leaver_rank: Int,
  leaver_place: Int,
  max_size: ProofOnly<Int>,
) {
  proved require are_sound(groups) and leaver_rank >= 1
  proved require are_spread_around(groups, leaver_place, leaver_rank)
  proved require have_one_gap(groups, leaver_place, max_size)
  claim are_regrouped(groups, old groups) and are_spread(groups)
  claim at_most_one_is_empty(groups) and every group in groups { group.size <= max_size }
  claim if are_spread(old groups) { groups == old groups }

  var vacancy = leaver_place, rank = 1
  proof top_seed_is_free(groups, vacancy, leaver_rank)
  while rank < groups.size {
    invariant are_regrouped(groups, old groups) and have_one_gap(groups, vacancy, max_size)
    invariant are_spread_around(groups, vacancy, max(leaver_rank, rank + 1))

    proof rules.double_is_power(rank)
    proof rules.powers_are_far_apart(rank, groups.size)
    prove if 2 * rank >= leaver_rank { are_spread_around(groups, vacancy, 2 * rank) } by {
      tier_is_free(groups, vacancy, max(leaver_rank, rank + 1), rank)
    }

    rank *= 2
    if rank < leaver_rank { continue }
    proof last_seed_ends_it(groups, vacancy, rank)
    place = groups.find_where(group => group.any(player => player.seed == rank)) else return
    at = groups[place].find_where(player => player.seed == rank) else panic("it was just found")
    section_size = groups.size / rank
    proof rules.sections_tell_meeting(place, vacancy, rank, groups.size)
    prove if are_spread(groups) { rules.meeting(place, vacancy, groups.size) >= 2 * rank } by {
      spread_seed_can_stay(groups, vacancy, rank, place, at)
    }

    if place / section_size == vacancy / section_size {
      proof seed_can_stay(groups, vacancy, rank, place, at)
      continue
    }

    spec before = groups
    move(edit groups, place, at, vacancy)
    proof seed_takes_vacancy(groups, before, vacancy, rank, place, at)
    vacancy = place
  }

  proof last_seed_ends_it(groups, vacancy, max(leaver_rank, rank + 1))
}

// A seed who is due a bye gets it by staying put while their opponent moves.
fn make_room(edit groups: Groups, bye_count: Int) {
  proved require are_sound(groups) and are_spread(groups) and at_most_one_is_empty(groups)
  proved require bye_count == byes_among(groups) and 0 <= bye_count < groups.size
  proved require every group in groups { group.size <= room_in(group, bye_count) + 1 }
  claim are_regrouped(groups, old groups) and are_spread(groups) and at_most_one_is_empty(groups)
  claim every group in groups { group.size <= room_in(group, bye_count) }
  claim if have_room(old groups) { groups == old groups }

  for at in 0..groups.size {
    invariant are_regrouped(groups, old groups) and are_spread(groups)
    invariant at_most_one_is_empty(groups)
    invariant every i, group in groups { group.size <= room_in(group, bye_count) + Int(i >= at) }
    invariant if have_room(old groups) { groups == old groups }

    if groups[at].size <= capacity(groups[at], bye_count) { continue }
    last = groups[at].size - 1
    proof some_group_is_open(groups, bye_count, at)
    open = List
      .filled_by(groups.size, i => i)
      .filter(i => { groups[i].size < capacity(groups[i], bye_count) })
    target = open.min_by(i => (groups[i].size, has_clubmate(groups[i], groups[at][last])))
      else panic("the bracket has room for everyone")
    spec before = groups
    move(edit groups, at, last, target)
    proof weakest_moves_freely(groups, before, at, target, bye_count)
  }
}

fn capacity(group: [Player], bye_count: Int) -> Int {
  claim result == room_in(group, bye_count)

  if group.any(player => player.rank() <= bye_count) { 1 } else { 2 }
}

fn has_clubmate(group: [Player], player: Player) -> Bool {
  player.club is some(club) and group.any(member => member.is_in(club))
}

// A match can only still be empty if every seed has a bye. Then two unseeded opponents get one
// each. They're clubmates if there's such a pair, and are otherwise chosen by lot.
fn fill_empty_match(edit groups: Groups, edit lots: Rng) {
  proved require are_sound(groups) and are_spread(groups) and at_most_one_is_empty(groups)
  proved require have_room(groups)
  claim are_regrouped(groups, old groups) and are_spread(groups) and have_room(groups)
  claim every group in groups { group.size > 0 }
  claim if is_settled(old groups) { groups == old groups }

  empty = groups.find_where(group => group.is_empty()) else return
  proof some_match_is_played(groups)
  played = List.filled_by(groups.size, i => i).filter(i => groups[i].size == 2)
  clashes = played.filter(i => as_match(groups[i]).is_clash())
  candidates = if clashes.is_empty() { played } else { clashes }
  chosen = candidates[lots.below(candidates.size)]
  move(edit groups, chosen, 1, empty)
  proof weakest_moves_freely(groups, old groups, chosen, empty, byes_among(groups))
}
