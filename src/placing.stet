// Makes a first bracket by lot, with the seeds spread and the byes given out.
import random { Rng }
import ./bracket { Match }
import ./players { Player }

pub fn place(entrants: [Player], edit lots: Rng) -> List<Match> {
  require entrants.size >= 2

  match_count = bracket.match_count(entrants.size)
  bye_count = 2 * match_count - entrants.size
  lineup = line_up(entrants, match_count, bye_count, edit lots)

  // Each of the lineup's leaders heads a match, and the rest are their opponents.
  standard_order(match_count).map(leader => Match {
    first: lineup[leader],
    second: if leader < bye_count { none } else { lineup[match_count + leader - bye_count] },
  })
}

// Returns the seeds that get a match to themselves, and then everyone else by lot. Seeds 3 and 4
// draw lots for their places, as do 5 to 8, and so on. Within such a tier, those with byes draw
// apart from those without, which keeps the byes evenly spread.
fn line_up(entrants: [Player], match_count: Int, bye_count: Int, edit lots: Rng) -> List<Player> {
  var lineup = entrants.sorted_by(player => player.rank())
  spread_count = min(entrants.count(player => player.seed is not none), match_count)
  var start = 1
  while start < spread_count {
    end = min(2 * start, spread_count)
    split = bye_count.clamp(start, end)
    lots.shuffle(edit lineup[start..split])
    lots.shuffle(edit lineup[split..end])
    start = end
  }

  lots.shuffle(edit lineup[spread_count..])
  lineup
}

// Returns who heads each match in the traditional layout, counting from 0 for the top seed.
fn standard_order(match_count: Int) -> List<Int> {
  var order: List<Int> = [0]
  while order.size < match_count {
    var doubled = List<Int>()
    for at, leader in order {
      rival = 2 * order.size - 1 - leader
      doubled.extend(if at % 2 == 0 { [leader, rival] } else { [rival, leader] })
    }

    order = doubled
  }

  order
}

expect standard_order(8).map(leader => leader + 1) == [1, 8, 5, 4, 3, 6, 7, 2]
