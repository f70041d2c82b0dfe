// Why a swap keeps the limits just when it's allowed.
part of swaps

pub proof fn only_allowed_swaps_keep_limits(matches: [Match], ordinary: [Match], swap: Swap) {
  require limits.are_kept(matches, ordinary), is_possible(matches, swap)
  require limits.are_kept(made(matches, swap), ordinary)
  claim is_allowed(matches, swap)

  :players(from_a, from_b) = swap.movers else return
  if matches[swap.a].is_bye() == matches[swap.b].is_bye() { return }

  // Otherwise someone who had to play would now have a bye.
  (resting, playing) = if matches[swap.a].is_bye() { (swap.a, swap.b) } else { (swap.b, swap.a) }
  rested = made(matches, swap)[resting].first
  prove limits.has_bye(matches, rested)
  bracket.everyone_has_a_match(matches)
  names.player_is_there_once(rested, bracket.everyone_in(matches))
  bracket.player_has_one_match(matches, rested, playing)
}

pub proof fn allowed_swap_keeps_limits(matches: [Match], ordinary: [Match], swap: Swap) {
  require limits.are_kept(matches, ordinary), is_allowed(matches, swap), matches.size <= 1 << 56
  require made(matches, swap).count(pair => pair.is_clash())
    <= matches.count(pair => pair.is_clash())
  claim limits.are_kept(made(matches, swap), ordinary)

  after = made(matches, swap)
  swap_keeps_players(matches, swap)
  swap_keeps_byes(matches, swap)
  swap_keeps_order(matches, swap)
  swap_keeps_clashes_forced(matches, swap)
  limits.tiers_are_spread(after)
  rules.spread_by_match(after)
  seeding.order_is_ignored(bracket.everyone_in(after), bracket.everyone_in(matches))
  names.order_is_ignored(bracket.everyone_in(after), bracket.everyone_in(matches), [])
}

proof fn swap_keeps_players(matches: [Match], swap: Swap) {
  require is_possible(matches, swap)
  claim is_permutation(bracket.everyone_in(made(matches, swap)), bracket.everyone_in(matches))

  prove every player: Player {
    bracket.head_count(made(matches, swap), each => each == player)
      == bracket.everyone_in(matches).count_of(player)
  } by {
    bracket.heads_are_players(matches, each => each == player)
  }

  bracket.holds_field(made(matches, swap), bracket.everyone_in(matches))
}

// Two byes change places, or else nobody who has one is involved, or two whole matches move.
spec fn is_exchange(after: [Match], before: [Match], a: Int, b: Int) -> Bool {
  after.size == before.size
    and 0 <= b < a < before.size
    and (every at, pair in after { at == a or at == b or pair == before[at] })
    and ((after[a] == before[b] and after[b] == before[a])
      or have_same_players(after[a], after[b], before[a], before[b]))
}

// Two matches that are played have the same four players as two others.
spec fn have_same_players(x: Match, y: Match, was_x: Match, was_y: Match) -> Bool {
  x.second is some(x_second)
    and y.second is some(y_second)
    and not was_x.is_bye()
    and not was_y.is_bye()
    and (was_x.has(x.first) or was_y.has(x.first))
    and (was_x.has(y.first) or was_y.has(y.first))
    and (was_x.has(x_second) or was_y.has(x_second))
    and (was_x.has(y_second) or was_y.has(y_second))
}

proof fn allowed_swap_is_exchange(matches: [Match], swap: Swap) {
  require is_allowed(matches, swap)
  claim is_exchange(made(matches, swap), matches, swap.a, swap.b)
}

proof fn swap_keeps_byes(matches: [Match], swap: Swap) {
  require is_allowed(matches, swap)
  claim every player: Player {
    limits.has_bye(made(matches, swap), player) == limits.has_bye(matches, player)
  }
}

proof fn swap_keeps_order(matches: [Match], swap: Swap) {
  require is_allowed(matches, swap), rules.is_right_size(matches)
  require rules.byes_are_in_order(matches), rules.higher_seeds_come_first(matches)
  claim rules.is_right_size(made(matches, swap)) and rules.byes_are_in_order(made(matches, swap))
  claim rules.higher_seeds_come_first(made(matches, swap))

  allowed_swap_is_exchange(matches, swap)
  exchange_keeps_byes_in_order(made(matches, swap), matches, swap.a, swap.b)
}

proof fn exchange_keeps_byes_in_order(after: [Match], before: [Match], a: Int, b: Int) {
  require is_exchange(after, before, a, b),
    rules.is_right_size(before),
    rules.byes_are_in_order(before)
  claim rules.is_right_size(after) and rules.byes_are_in_order(after)
}

// A club that's in every match can only leave one by clashing in another.
proof fn swap_keeps_clashes_forced(matches: [Match], swap: Swap) {
  require is_allowed(matches, swap), rules.clashes_are_forced(matches)
  require made(matches, swap).count(pair => pair.is_clash())
    <= matches.count(pair => pair.is_clash())
  claim rules.clashes_are_forced(made(matches, swap))

  after = made(matches, swap)
  (was_x, was_y, x, y) = (matches[swap.a], matches[swap.b], after[swap.a], after[swap.b])
  prove Int(x.is_clash()) + Int(y.is_clash()) <= Int(was_x.is_clash()) + Int(was_y.is_clash())
  clash = matches.first_where(pair => pair.is_clash()) else return
  club = clash.first.club else return
  prove rules.is_everywhere(matches, club)

  prove (x.has_club(club) and y.has_club(club)) or (x == was_y and y == was_x)
}
