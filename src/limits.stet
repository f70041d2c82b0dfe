// The limits that a new --apart draw has to keep.
part lemmas/limits

import ./bracket { Match }
import ./players { Player }
import ./rules
import ./sections

// The largest field, which is a power of two, and the size of its bracket.
pub const max_players = 1024
pub const max_matches = max_players / 2
pub const max_rounds = max_players.trailing_zeros()

pub spec fn are_kept(matches: [Match], ordinary: [Match]) -> Bool {
  rules.is_valid(matches, [])
    and matches.size == ordinary.size
    and is_permutation(bracket.everyone_in(matches), bracket.everyone_in(ordinary))
    and (every player: Player { has_bye(matches, player) == has_bye(ordinary, player) })
    and is_traditional(matches)
}

pub spec fn has_bye(matches: [Match], player: Player) -> Bool {
  any pair in matches { pair.second is none and pair.first == player }
}

// The seeds are in their tiers' matches, and the byes are evenly spread.
pub spec fn is_traditional(matches: [Match]) -> Bool {
  (every at, pair in matches { suits_seeds(pair, at, matches.size) })
    and sections.are_even(bye_counts(matches))
}

pub spec fn bye_counts(matches: [Match]) -> [Int] { matches.map(pair => Int(pair.second is none)) }

// A seed heads a match that's kept for their tier, unless they're beyond the number of matches.
pub spec fn suits_seeds(pair: Match, at: Int, match_count: Int) -> Bool {
  tier = tier_at(at, match_count)
  (pair.first.rank() > match_count or tier / 2 < pair.first.rank() <= tier)
    and if pair.second is some(second) { second.rank() > match_count }
}

// The last seed of the tier that the traditional layout keeps a match for: 1 at the top, 2 at the
// bottom, 4 for seeds 3 and 4, and so on. Of every four matches, the middle two are kept for the
// last tier, and the others are laid out as in a bracket of half the size.
pub spec fn tier_at(at: Int, match_count: Int) -> Int {
  if match_count <= 1 or at % 4 == 1 or at % 4 == 2 { return match_count }
  tier_at(at / 2, match_count / 2)
}
