// The rules that a bracket has to keep, and the check that every draw goes through.
part fewest_clashes, lemmas/layout, lemmas/rounds

import ./bracket { Match, head_count, heads_are_players }
import ./names
import ./players { Name, Player }
import ./seeding

// The bracket is a power of two, and no smaller one would do.
pub spec fn is_right_size(matches: [Match]) -> Bool {
  matches.size.is_power_of_two() and any pair in matches { pair.second is not none }
}

// If a seed has to play, everyone with a bye is a higher seed.
pub spec fn byes_are_in_order(matches: [Match]) -> Bool {
  every bye in matches {
    every played in matches {
      if bye.second is none and played.second is some(second) {
        may_rest_before(bye.first, played.first) and may_rest_before(bye.first, second)
      }
    }
  }
}

spec fn may_rest_before(resting: Player, playing: Player) -> Bool {
  if playing.seed is some(lower) { resting.seed is some(higher) and higher < lower }
}

// Two players who are both in the top 2^k can't meet while 2^(k+1) or more are left.
pub spec fn seeds_are_spread(matches: [Match]) -> Bool {
  every a in 0..2 * matches.size {
    every b in 0..a {
      left_when_meeting(a, b, 2 * matches.size) < 2 * max(rank_on(matches, a), rank_on(matches, b))
    }
  }
}

// Each match has two lines. A bye's empty line ranks with the unseeded.
spec fn rank_on(matches: [Match], line: Int) -> Int {
  pair = matches.get(line / 2) else return Int.max_value()
  (if line % 2 == 0 { pair.first.seed } else { pair.second?.seed }) else Int.max_value()
}

// How many players are left in the round where the winners from lines a and b meet: 2 in the
// final, 4 in the semifinals, and so on.
pub spec fn left_when_meeting(a: Int, b: Int, line_count: Int) -> Int {
  if a / 2 == b / 2 or line_count <= 2 { return line_count }
  left_when_meeting(a / 2, b / 2, line_count / 2)
}

// If there's a clash, one club is in every match but the seeds' byes.
pub spec fn clashes_are_forced(matches: [Match]) -> Bool {
  every pair in matches {
    if pair.is_clash() and pair.first.club is some(club) { is_everywhere(matches, club) }
  }
}

pub spec fn is_everywhere(matches: [Match], club: Str) -> Bool {
  every pair in matches {
    pair.has_club(club) or (pair.is_bye() and pair.first.seed is not none)
  }
}

pub spec fn are_kept(matches: [Match]) -> Bool {
  is_right_size(matches)
    and byes_are_in_order(matches)
    and seeds_are_spread(matches)
    and clashes_are_forced(matches)
}

pub table Flaw    | message: Str {
  wrong_size      | "the bracket is the wrong size"
  misplaced_bye   | "someone has a bye while a higher seed plays"
  seeds_too_close | "two seeds could meet too early"
  avoidable_clash | "clubmates meet who could be kept apart"
  upside_down     | "a match lists its lower seed first"
  misnumbered     | "the seeds don't count up from 1"
  blank_name      | "a name is blank"
  repeated_name   | "a name is in it twice"
  two_spellings   | "a club is spelled in two ways"
}

// This is all that's asked of a list of entrants.
pub spec fn can_be_drawn(field: [Player]) -> Bool {
  field.size >= 2 and seeding.counts_up(field) and names.are_clear(field, [])
}

pub spec fn higher_seeds_come_first(matches: [Match]) -> Bool {
  every pair in matches {
    if pair.second is some(second) { pair.first.rank() <= second.rank() }
  }
}

// This is all that's asked of a draw.
pub spec fn is_valid(matches: [Match], withdrawn: [Name]) -> Bool {
  are_kept(matches)
    and higher_seeds_come_first(matches)
    and seeding.counts_up(bracket.everyone_in(matches))
    and names.are_clear(bracket.everyone_in(matches), withdrawn)
}

pub fn flaw(matches: [Match], withdrawn: [Name] = []) -> Flaw? {
  claim (result is none) == is_valid(matches, withdrawn)

  if not matches.size.is_power_of_two() or matches.all(pair => pair.is_bye()) { return :wrong_size }
  if not check_byes(matches) { return :misplaced_bye }
  if not check_spread(matches) { return :seeds_too_close }
  if not check_clashes(matches) { return :avoidable_clash }
  if matches.any(pair => pair.second is some(second) and second.rank() < pair.first.rank()) {
    return :upside_down
  }

  everyone = bracket.players_in(matches)
  if not seeding.check(everyone) { return :misnumbered }
  if not names.check_blanks(everyone, withdrawn) { return :blank_name }
  if not names.check_distinct(everyone, withdrawn) { return :repeated_name }
  if not names.check_spellings(everyone) { return :two_spellings }
  none
}

fn check_byes(matches: [Match]) -> Bool {
  claim result == byes_are_in_order(matches)

  weakest =
    matches.filter(pair => pair.is_bye()).map(pair => pair.first.rank()).max() else return true
  matches.all(pair => {
    second = pair.second else return true
    [pair.first.seed, second.seed].all(
      seed => seed is none or (seed is some(rank) and weakest < rank)
    )
  })
}

fn check_spread(matches: [Match]) -> Bool {
  require matches.size.is_power_of_two()
  claim result == seeds_are_spread(matches)

  ranks = List.filled_by(2 * matches.size, line => {
    pair = matches[line / 2]
    (if line % 2 == 0 { pair.first.seed } else { pair.second?.seed }) else Int.max_value()
  })

  favorites_last(ranks)
}

spec fn ranks_are_spread(ranks: [Int]) -> Bool {
  every a in 0..ranks.size {
    every b in 0..a {
      left_when_meeting(a, b, ranks.size) < 2 * max(ranks[a], ranks[b])
    }
  }
}

// Plays the tournament with the higher seed always winning. Nobody may go out in a round that as
// many players get through as their rank.
fn favorites_last(ranks: [Int]) -> Bool {
  require ranks.size.is_power_of_two()
  claim result == ranks_are_spread(ranks)

  half = ranks.size / 2
  if half == 0 { return true }
  for at in 0..half {
    if max(ranks[2 * at], ranks[2 * at + 1]) <= half { return false }
  }

  winners = List.filled_by(half, at => min(ranks[2 * at], ranks[2 * at + 1]))
  proof winners_stand_for_their_matches(ranks, winners)
  favorites_last(winners)
}

proof fn winners_stand_for_their_matches(ranks: [Int], winners: [Int]) {
  require ranks.size == 2 * winners.size
  require every at, winner in winners { winner == min(ranks[2 * at], ranks[2 * at + 1]) }
  require every at in 0..winners.size { max(ranks[2 * at], ranks[2 * at + 1]) > winners.size }
  claim ranks_are_spread(ranks) == ranks_are_spread(winners)
}

fn check_clashes(matches: [Match]) -> Bool {
  claim result == clashes_are_forced(matches)

  clash = matches.first_where(pair => pair.is_clash()) else return true
  club = clash.first.club else panic("a clash has a club")
  matches.all(pair => pair.has_club(club) or (pair.is_bye() and pair.first.seed is not none))
}
