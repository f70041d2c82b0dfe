// Why swapping clubmates keeps the other rules.
part of clubs

// Only the rule about clubs may still be broken.
pub spec fn is_ready(matches: [Match]) -> Bool {
  opaque
  rules.is_laid_out(matches) and seeding.counts_up(bracket.everyone_in(matches))
}

pub spec fn is_redrawn(after: [Match], before: [Match]) -> Bool {
  is_ready(after)
    and is_permutation(bracket.everyone_in(after), bracket.everyone_in(before))
    and has_same_shape(after, before)
}

// The byes, and the seeds who head matches, are where they were.
pub spec fn has_same_shape(after: [Match], before: [Match]) -> Bool {
  after.size == before.size and every at, pair in after {
    pair.first.seed == before[at].first.seed and pair.is_bye() == before[at].is_bye()
  }
}

spec fn has_no_new_clash(after: [Match], before: [Match]) -> Bool {
  after.size == before.size and every i, pair in after {
    if pair.is_clash() { pair == before[i] }
  }
}

// `places` has each match above `end` that's in this role, just once.
spec fn lists(places: [Int], role: Role, club: Str, matches: [Match], end: Int) -> Bool {
  (every place in places { 0 <= place < end }) and every i, pair in matches {
    places.count_of(i) == if i < end and role_of(pair, club) == role { 1 } else { 0 }
  }
}

spec fn is_trade(before: [Match], after: [Match], at: Int, other: Int) -> Bool {
  if not (0 <= at < before.size and 0 <= other < before.size and at != other) { return false }
  clubmate = before[at].second else return false
  (kept, taken) = (before[at].first, before[other])
  if taken.second is some(second) {
    after
      == before
        .with_item_at(other, Match { first: taken.first, second: clubmate })
        .with_item_at(at, Match { first: kept, second })
  } else {
    taken.first.seed is none
      and after == before
        .with_item_at(other, Match { first: clubmate })
        .with_item_at(at, Match { first: kept, second: taken.first })
  }
}

proof fn trade_keeps_layout(before: [Match], after: [Match], at: Int, other: Int) {
  require is_ready(before), is_trade(before, after, at, other)
  claim rules.is_laid_out(after) and has_same_shape(after, before)

  rules.seconds_are_weakest(before)
  prove after.size == before.size
  prove before[other].second is not none or before[at].second?.seed is none
  prove every i, pair in after {
    pair.first.seed == before[i].first.seed and pair.is_bye() == before[i].is_bye()
  }

  prove after[at].second is not none
  prove rules.is_right_size(after)
  prove rules.higher_seeds_come_first(after)
  prove rules.byes_are_in_order(after)
}

proof fn trade_keeps_players(before: [Match], after: [Match], at: Int, other: Int) {
  require is_trade(before, after, at, other)
  claim is_permutation(bracket.everyone_in(after), bracket.everyone_in(before))

  prove every player: Player {
    bracket.head_count(after, each => each == player)
      == bracket.everyone_in(before).count_of(player)
  } by {
    bracket.heads_are_players(before, each => each == player)
  }

  bracket.holds_field(after, bracket.everyone_in(before))
}
