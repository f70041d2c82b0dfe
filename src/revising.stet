// Mends a bracket after a withdrawal, leaving most players where they are.
import random { Rng }
import ./bracket { Match }
import ./players { Player }

// The players in each match, strongest first. Partway through, a match may have none or three.
type Groups = List<List<Player>>

// Returns the bracket without the leaver, with the seeds spread and the byes in order. It may have
// clashes that could be avoided.
pub fn without(leaver: Player, matches: [Match], edit lots: Rng) -> List<Match> {
  player_count = bracket.players_in(matches).size - 1
  match_count = bracket.match_count(player_count)

  // If the bracket halves, neighboring matches merge: the old second round becomes the first.
  merged = matches.size / match_count
  var groups: Groups = List.filled(match_count, [])
  for at, pair in matches {
    for player in pair.players() {
      if player != leaver {
        join(edit groups[at / merged], player.after_withdrawal_of(leaver))
      }
    }
  }

  if leaver.seed is some(rank) {
    place = matches.find_where(pair => pair.players().has(leaver)) else panic("the leaver is drawn")
    spread_seeds(edit groups, rank, place / merged)
  }

  make_room(edit groups, 2 * match_count - player_count)
  fill_empty_match(edit groups, edit lots)
  groups.map(as_match)
}

fn as_match(group: [Player]) -> Match { Match { first: group[0], second: group.get(1) } }

fn join(edit group: List<Player>, take player: Player) {
  group.push(player)
  group.sort_by(member => member.rank())
}

// Only the seeds who have just entered a higher tier, now ranked 2, 4, 8 and so on, can be out of
// place. Each belongs in the half, quarter or eighth that has the vacancy. One who isn't there
// already takes the vacancy, and leaves a new one for the next tier.
fn spread_seeds(edit groups: Groups, leaver_rank: Int, leaver_place: Int) {
  var vacancy = leaver_place, rank = 1
  while rank < groups.size {
    rank *= 2
    if rank < leaver_rank { continue }
    place = groups.find_where(group => group.any(player => player.seed == rank)) else return
    section_size = groups.size / rank
    if place / section_size == vacancy / section_size { continue }
    at = groups[place].find_where(player => player.seed == rank) else panic("it was just found")
    promoted = groups[place].remove(at)
    join(edit groups[vacancy], promoted)
    vacancy = place
  }
}

// A seed who is due a bye gets it by staying put while their opponent moves.
fn make_room(edit groups: Groups, bye_count: Int) {
  for at in 0..groups.size {
    if groups[at].size <= capacity(groups[at], bye_count) { continue }
    mover = groups[at].pop() else panic("the match is too full")
    open = List
      .filled_by(groups.size, i => i)
      .filter(i => { groups[i].size < capacity(groups[i], bye_count) })
    target = open.min_by(i => (groups[i].size, has_clubmate(groups[i], mover)))
      else panic("the bracket has room for everyone")
    join(edit groups[target], mover)
  }
}

fn capacity(group: [Player], bye_count: Int) -> Int {
  if group.any(player => player.rank() <= bye_count) { 1 } else { 2 }
}

fn has_clubmate(group: [Player], player: Player) -> Bool {
  player.club is some(club) and group.any(member => member.is_in(club))
}

// A match can only still be empty if every seed has a bye. Then two unseeded opponents get one
// each. They're clubmates if there's such a pair, and are otherwise chosen by lot.
fn fill_empty_match(edit groups: Groups, edit lots: Rng) {
  empty = groups.find_where(group => group.is_empty()) else return
  played = List.filled_by(groups.size, i => i).filter(i => groups[i].size == 2)
  clashes = played.filter(i => as_match(groups[i]).is_clash())
  candidates = if clashes.is_empty() { played } else { clashes }
  chosen = candidates[lots.below(candidates.size)]
  mover = groups[chosen].pop() else panic("the match has two players")
  groups[empty].push(mover)
}
