// What follows from the seeds counting up from 1.
part of seeding

pub spec fn is_in_top(player: Player, top: Int) -> Bool {
  player.seed is some(seed) and seed <= top
}

pub spec fn top_count(field: [Player], top: Int) -> Int {
  field.count(player => is_in_top(player, top))
}

pub proof fn top_grows_by_holders(field: [Player], top: Int) {
  claim top_count(field, top) == top_count(field, top - 1) + holder_count(field, top)
}

pub proof fn top_is_full(field: [Player], top: Int) {
  require counts_up(field), top >= 0
  claim top_count(field, top) == min(top, seed_count(field))
  decreases top

  if top == 0 { return }
  top_is_full(field, top - 1)
  top_grows_by_holders(field, top)
}

pub proof fn no_seed_is_past_the_count(field: [Player]) {
  require counts_up(field)
  claim every player in field {
    if player.seed is some(seed) { seed <= seed_count(field) }
  }

  top = seed_count(field)
  top_is_full(field, top)
}

pub proof fn order_is_ignored(a: [Player], b: [Player]) {
  require is_permutation(a, b)
  claim seed_count(a) == seed_count(b) and counts_up(a) == counts_up(b)
}

pub proof fn only_seeds_matter(a: [Player], b: [Player]) {
  require a.size == b.size, every at, player in a { player.seed == b[at].seed }
  claim counts_up(a) == counts_up(b)
}

proof fn sorted_seeds_tell(field: [Player], seeds: [Seed]) {
  require is_permutation(seeds, field.filter_map(player => player.seed))
  require every i in 0..seeds.size {
    every j in 0..i { seeds[j] <= seeds[i] }
  }

  claim counts_up(field) == every at, seed in seeds { seed == at + 1 }

  seeds_stand_for_players(field, seeds, 0)
  if counts_up(field) {
    prove every at in 0..seeds.size { seeds[at] == at + 1 } by {
      seeds_stand_for_players(field, seeds, at)
      seeds_stand_for_players(field, seeds, at + 1)
      top_is_full(field, at)
      top_is_full(field, at + 1)
      count_finds_position(seeds, seed => seed <= at, at)
      count_finds_position(seeds, seed => seed <= at + 1, at)
    }
  } else if every at, seed in seeds { seed == at + 1 } {
    prove every top in 1..=seeds.size { holder_count(field, top) == 1 } by {
      seeds_stand_for_players(field, seeds, top)
      seeds_stand_for_players(field, seeds, top - 1)
      top_grows_by_holders(field, top)
      count_of_prefix(seeds, seed => seed <= top, top)
      count_of_prefix(seeds, seed => seed <= top - 1, top - 1)
    }
  }
}

proof fn seeds_stand_for_players(field: [Player], seeds: [Seed], top: Int) {
  require is_permutation(seeds, field.filter_map(player => player.seed))
  claim seeds.size == seed_count(field)
  claim seeds.count(seed => seed <= top) == top_count(field, top)

  unsorted_seeds_stand_for_players(field, top)
}

proof fn unsorted_seeds_stand_for_players(field: [Player], top: Int) {
  claim field.filter_map(player => player.seed).size == seed_count(field)
  claim field.filter_map(player => player.seed).count(seed => seed <= top) == top_count(field, top)

  if field.size > 0 {
    unsorted_seeds_stand_for_players(field[..field.size - 1], top)
  }
}

// If the items that pass a test all come first, their count says which they are.
pub proof fn count_finds_position<T: Exact>(items: [T], passes: fn(T) -> Bool, at: Int) {
  require 0 <= at < items.size
  require every i in 0..items.size {
    every j in 0..i {
      if passes(items[i]) { passes(items[j]) }
    }
  }

  claim passes(items[at]) == (at < items.count(passes))

  if passes(items[at]) { prove items[..at].count(passes) == at }
}

proof fn count_of_prefix<T: Exact>(items: [T], passes: fn(T) -> Bool, size: Int) {
  require 0 <= size <= items.size, every at, item in items { passes(item) == (at < size) }
  claim items.count(passes) == size
}

// When the lower seeds move up, they fill the leaver's gap.
pub proof fn withdrawal_keeps_count(leaver: Player, field: [Player]) {
  require counts_up(field), field.count_of(leaver) == 1, field.size <= 1 << 56
  claim counts_up(players.left_after(leaver, field))
  claim players.left_after(leaver, field).size == field.size - 1

  left = players.left_after(leaver, field)
  holders_move_up(leaver, field, 1)
  prove every seed in 1..=seed_count(left) { holder_count(left, seed) == 1 } by {
    holders_move_up(leaver, field, seed)
  }
}

proof fn holders_move_up(leaver: Player, field: [Player], seed: Int) {
  require 1 <= seed <= 1 << 56
  claim players.left_after(leaver, field).size == field.size - field.count_of(leaver)
  claim seed_count(players.left_after(leaver, field))
    == seed_count(field) - if leaver.seed is none { 0 } else { field.count_of(leaver) }
  claim holder_count(players.left_after(leaver, field), seed)
    == (if seed <= leaver.rank() { holder_count(field, seed) } else { 0 })
      + (if seed >= leaver.rank() { holder_count(field, seed + 1) } else { 0 })
      - (if seed == leaver.rank() { field.count_of(leaver) } else { 0 })

  if field.size > 0 { holders_move_up(leaver, field[..field.size - 1], seed) }
}
