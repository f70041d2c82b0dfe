// Restates the rules about seeds match by match, which is how a bracket is built.
part of rules

// The first players of the matches are spread, and no seed who has to be spread is a second.
pub spec fn firsts_are_spread(matches: [Match]) -> Bool {
  every a, pair in matches {
    (if pair.second is some(second) { second.rank() > matches.size })
      and every b, other in matches {
        if a != b {
          meet_late_enough(pair.first, a, other.first, b, matches.size)
        }
      }
  }
}

// Two players in different matches can't meet too early.
pub spec fn meet_late_enough(one: Player, a: Int, other: Player, b: Int, match_count: Int) -> Bool {
  left_when_meeting(a, b, match_count) < 2 * max(one.rank(), other.rank())
}

pub proof fn spread_by_match(matches: [Match]) {
  require higher_seeds_come_first(matches), matches.size <= 1 << 56
  claim seeds_are_spread(matches) == firsts_are_spread(matches)

  if seeds_are_spread(matches) { firsts_follow_from_lines(matches) }
}

proof fn firsts_follow_from_lines(matches: [Match]) {
  require higher_seeds_come_first(matches), seeds_are_spread(matches)
  claim firsts_are_spread(matches)

  prove every a, pair in matches {
    if pair.second is some(second) { second.rank() > matches.size }
  } by {
    prove left_when_meeting(2 * a + 1, 2 * a, 2 * matches.size) == 2 * matches.size
  }

  prove every a, pair in matches {
    every b, other in matches {
      if a != b {
        meet_late_enough(pair.first, a, other.first, b, matches.size)
      }
    }
  } by {
    meeting_is_mutual(a, b, matches.size)
    prove left_when_meeting(2 * a, 2 * b, 2 * matches.size) == left_when_meeting(a, b, matches.size)
  }
}

// A bracket keeps every rule but the one about clubs.
pub spec fn is_laid_out(matches: [Match]) -> Bool {
  is_right_size(matches)
    and byes_are_in_order(matches)
    and higher_seeds_come_first(matches)
    and firsts_are_spread(matches)
}

// If a second is seeded, there are enough higher seeds to lead every match.
pub proof fn seconds_are_weakest(matches: [Match]) {
  require firsts_are_spread(matches), seeding.counts_up(bracket.everyone_in(matches))
  claim every pair in matches {
    every other in matches {
      if pair.second is some(second) { other.first.rank() <= second.rank() }
    }
  }

  field = bracket.everyone_in(matches)
  top = matches.size
  seeding.top_is_full(field, top)
  seeding.no_seed_is_past_the_count(field)
  heads_are_players(matches, player => seeding.is_in_top(player, top))
  prove every pair in matches {
    if pair.second is some(second) { second.rank() > top }
  }

  prove head_count(matches, player => seeding.is_in_top(player, top))
    == matches.count(pair => seeding.is_in_top(pair.first, top))
  if seeding.seed_count(field) >= top {
    prove every pair in matches { seeding.is_in_top(pair.first, top) }
  } else {
    bracket.everyone_has_a_match(matches)
    prove every pair in matches {
      if pair.second is some(second) { second.seed is none }
    }
  }
}

// Everyone with a bye outranks a seed who plays, so that seed's number is past the count of byes.
pub proof fn top_seeds_have_the_byes(matches: [Match], played: Match, player: Player) {
  require byes_are_in_order(matches), seeding.counts_up(bracket.everyone_in(matches))
  require matches.has(played), played.has(player), not played.is_bye(), matches.size <= 1 << 56
  claim player.rank() > 2 * matches.size - bracket.everyone_in(matches).size

  bracket.each_match_played_adds_one(matches)
  seed = player.seed else return
  seeding.top_is_full(bracket.everyone_in(matches), seed)
  heads_are_players(matches, other => seeding.is_in_top(other, seed))
  prove every pair in matches {
    if pair.is_bye() { seeding.is_in_top(pair.first, seed) }
  }

  // The byes and this player are all in the top `seed`.
  prove head_count(matches, other => seeding.is_in_top(other, seed)) > bye_count(matches)
}

// The layout depends only on which lines have a seed or a bye.
pub proof fn reserve_keeps_layout(
  after: [Match],
  leaver: Player,
  reserve: Player,
  before: [Match],
) {
  require is_laid_out(before), bracket.is_line_taken(after, leaver, reserve, before)
  require leaver.seed == reserve.seed
  claim is_laid_out(after)

  prove every at, pair in after {
    pair.first.seed == before[at].first.seed
      and pair.second?.seed == before[at].second?.seed
      and pair.is_bye() == before[at].is_bye()
  }
}
