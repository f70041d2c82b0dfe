// What a swap does to a bracket.
part lemmas/swaps

import ./bracket { Match }
import ./limits
import ./names
import ./players { Player }
import ./rules
import ./sections
import ./seeding

// Either the whole matches in places a and b change places, or one player from each.
pub data Swap { a: Int, b: Int, movers: Movers }
pub type Movers = matches | players(from_a: Side, from_b: Side)
pub type Side = first | second

// The matches and the players are there. Each swap is written just once, with b above a.
pub spec fn is_possible(matches: [Match], swap: Swap) -> Bool {
  0 <= swap.b < swap.a < matches.size
    and if swap.movers is :players(from_a, from_b) {
      player_on(matches[swap.a], from_a) is not none
        and player_on(matches[swap.b], from_b) is not none
    }
}

pub spec fn made(matches: [Match], swap: Swap) -> [Match] {
  claim result.size == matches.size

  if not is_possible(matches, swap) { return matches }
  (x, y) = exchanged(matches[swap.a], matches[swap.b], swap.movers)
  matches.with_item_at(swap.a, x).with_item_at(swap.b, y)
}

pub spec fn exchanged(x: Match, y: Match, movers: Movers) -> (Match, Match) {
  :players(from_a, from_b) = movers else return (y, x)
  one = player_on(x, from_a) else return (x, y)
  other = player_on(y, from_b) else return (x, y)
  (with_player_on(x, from_a, other), with_player_on(y, from_b, one))
}

pub spec fn player_on(pair: Match, side: Side) -> Player? {
  if side == :first { pair.first } else { pair.second }
}

// The higher seed is still the first.
pub spec fn with_player_on(pair: Match, side: Side, player: Player) -> Match {
  if side == :second { return match_of(pair.first, player) }
  if pair.second is some(second) { match_of(player, second) } else { Match { first: player } }
}

spec fn match_of(one: Player, other: Player) -> Match {
  if other.rank() < one.rank() {
    Match { first: other, second: one }
  } else {
    Match { first: one, second: other }
  }
}

// This is all that has to be looked at to see whether a swap keeps the limits, if it adds no clash.
pub spec fn is_allowed(matches: [Match], swap: Swap) -> Bool {
  after = made(matches, swap)
  is_possible(matches, swap)
    and (swap.movers == :matches or matches[swap.a].is_bye() == matches[swap.b].is_bye())
    and limits.suits_seeds(after[swap.a], swap.a, matches.size)
    and limits.suits_seeds(after[swap.b], swap.b, matches.size)
    and sections.are_even(limits.bye_counts(after))
}
