// The rules of `--apart`, in a slow and obvious form that shares no logic with the program.
import ./bracket { Match }
import ./model { bracket_of }
import ./players { Player }

// Returns each player and the index of their match, from top to bottom.
pub fn lineup(matches: [Match]) -> List<(Player, Int)> {
  var found = List<(Player, Int)>()
  for at, pair in matches {
    found.push((pair.first, at))
    if pair.second is some(second) { found.push((second, at)) }
  }

  found
}

// The round in which players from these two matches would meet, counting from 1.
pub fn round_of(a: Int, b: Int) -> Int {
  var round = 1
  while a >> (round - 1) != b >> (round - 1) { round += 1 }
  round
}

// Returns the counts that brackets are compared by, in order.
pub fn counts(matches: [Match]) -> List<Int> {
  var found = List.filled(matches.size.trailing_zeros() + 2, 0)
  everyone = lineup(matches)
  for i, (one, a) in everyone {
    for (other, b) in everyone[..i] {
      if one.club is none or one.club != other.club { continue }
      round = round_of(a, b)
      found[if round == 1 { 0 } else { round }] += 1
      if round == 2 and matches[a].second is none and matches[b].second is none { found[1] += 1 }
    }
  }

  found
}

fn names_with_byes(matches: [Match]) -> List<Text> {
  matches.filter(pair => pair.second is none).map(pair => "{pair.first.name}").sorted()
}

// The seed who heads each match in the traditional layout, as in 1, 8, 5, 4, 3, 6, 7, 2.
fn traditional_seeds(match_count: Int) -> List<Int> {
  if match_count == 1 { return [1] }
  var seeds = List<Int>()
  for at, seed in traditional_seeds(match_count / 2) {
    seeds.insert(2 * at, seed)
    seeds.insert(2 * at + 1 - at % 2, match_count + 1 - seed)
  }

  seeds
}

expect traditional_seeds(8) == [1, 8, 5, 4, 3, 6, 7, 2]

// The tiers are 1, 2, 3 to 4, 5 to 8 and so on.
fn tier_of(seed: Int) -> Int { (seed - 1).leading_zeros() }

fn seeds_head_their_tiers(matches: [Match]) -> Bool {
  layout = traditional_seeds(matches.size)
  lineup(matches).all(((player, at)) => {
    seed = player.seed else return true
    seed > matches.size or tier_of(seed) == tier_of(layout[at])
  })
}

fn byes_are_even(matches: [Match]) -> Bool {
  if matches.size == 1 { return true }
  (top, bottom) = (matches[..matches.size / 2], matches[matches.size / 2..])
  (top.count(pair => pair.second is none) - bottom.count(pair => pair.second is none)).abs() <= 1
    and byes_are_even(top)
    and byes_are_even(bottom)
}

pub fn keeps_limits(matches: [Match], ordinary: [Match]) -> Bool {
  byes_are_even(matches)
    and seeds_head_their_tiers(matches)
    and names_with_byes(matches) == names_with_byes(ordinary)
    and model.is_legal(matches, lineup(ordinary).map(((player, _)) => player))
    and model.clash_count(matches) == model.clash_count(ordinary)
}

// Returns what each swap of two players, or of two whole matches, would make of a bracket.
fn every_swap(matches: [Match]) -> List<List<Match>> {
  var found = List<List<Match>>()
  everyone = lineup(matches)
  for i, (one, a) in everyone {
    for (other, b) in everyone[..i] {
      var swapped = copy matches
      swapped[a] = with_stand_in(matches[a], one, other)
      swapped[b] = with_stand_in(matches[b], other, one)
      if a != b { found.push(swapped) }
    }
  }

  for a in 0..matches.size {
    for b in 0..a {
      var swapped = copy matches
      swapped.swap(a, b)
      found.push(swapped)
    }
  }

  found
}

fn with_stand_in(pair: Match, leaver: Player, stand_in: Player) -> Match {
  if pair.first == leaver {
    Match { ..pair, first: stand_in }
  } else {
    Match { ..pair, second: stand_in }
  }
}

// Returns the brackets within the limits that are one swap away, and better.
pub fn improvements(matches: [Match], ordinary: [Match]) -> List<List<Match>> {
  now = counts(matches)
  every_swap(matches).filter(swapped => counts(swapped) < now and keeps_limits(swapped, ordinary))
}

test "the model counts clashes, clubmates with byes, and then pairs by round" {
  field = model.field("aaaab", 0)
  expect counts(bracket_of(field, [1, 0, 2, 0, 3, 0, 4, 5])) == [0, 1, 2, 4]
  expect counts(bracket_of(field, [1, 2, 5, 0, 3, 0, 4, 0])) == [1, 1, 1, 4]
}

test "the model refuses a bracket for each of the limits" {
  field = model.field("------", 3)
  ordinary = bracket_of(field, [1, 0, 4, 5, 3, 6, 2, 0])
  expect keeps_limits(bracket_of(field, [1, 0, 3, 5, 4, 6, 2, 0]), ordinary)
  expect not keeps_limits(bracket_of(field, [2, 0, 4, 5, 3, 6, 1, 0]), ordinary)

  unseeded = model.field("------", 0)
  even = bracket_of(unseeded, [1, 0, 4, 5, 3, 6, 2, 0])
  expect not keeps_limits(bracket_of(unseeded, [4, 0, 1, 5, 3, 6, 2, 0]), even)
  expect not keeps_limits(bracket_of(unseeded, [1, 0, 2, 0, 4, 5, 3, 6]), even)
}
