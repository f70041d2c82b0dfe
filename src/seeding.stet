// The rule that a field's seeds count up from 1.
part lemmas/seeding

import ./players { Player, Seed }

// There are no ties and no gaps.
pub spec fn counts_up(field: [Player]) -> Bool {
  every seed in 1..=seed_count(field) { holder_count(field, seed) == 1 }
}

pub spec fn seed_count(field: [Player]) -> Int { field.count(player => player.seed is not none) }

pub spec fn holder_count(field: [Player], seed: Int) -> Int {
  field.count(player => player.seed is some(own) and own == seed)
}

pub fn check(field: [Player]) -> Bool {
  claim result == counts_up(field)

  seeds = field.filter_map(player => player.seed).sorted()
  proof sorted_seeds_tell(field, seeds)
  for at, seed in seeds {
    if seed != at + 1 { return false }
  }

  true
}
