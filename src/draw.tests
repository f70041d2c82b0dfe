import ./apart_model
import ./model

// The field without one player, and with the seeds that are left numbered from 1 again.
fn field_without(field: [Player], leaver: Player) -> List<Player> {
  var rest = field.filter(player => player.name != leaver.name)
  for at, edit player in rest {
    if player.seed is not none { player.seed = at + 1 }
  }

  rest
}

// Where a bracket halves, matches 1 and 2 count as the same place as the new match 1, and so on.
fn moved_count(before: Draw, after: Draw) -> Int {
  was = model.places(before.matches)
  merged = before.matches.size / after.matches.size
  model.places(after.matches)
    .count((name, at) => was.get(name).map(old_at => old_at / merged) != at)
}

// The bracket with everyone who is left in the same place, if that fills each match.
fn undisturbed(before: Draw, rest: [Player], match_count: Int) -> List<Match>? {
  was = model.places(before.matches)
  merged = before.matches.size / match_count
  var matches = List<Match>()
  for at in 0..match_count {
    group = rest.filter(player => was.get(player.name).map(old_at => old_at / merged) == at)
    if group.size > 2 { return none }
    matches.push(Match { first: try group.first(), second: group.get(1) })
  }

  matches
}

test "any withdrawal from a small field keeps the rules, and moves nobody if that would do" {
  set_time_limit(120s)
  size = each(3..=8)
  seed_count = each(0..=size)
  for leaver_at in 0..size {
    plain = model.field("-".repeat(size), seed_count)
    legal = model.legal_pairings(field_without(plain, plain[leaver_at]))
    for number, clubs in model.every_club_list(size) {
      field = model.field(clubs, seed_count)
      rest = field_without(field, field[leaver_at])
      before = make(field, number)
      after = before.without(field[leaver_at])
      fewest = model.fewest_clashes(rest, legal)
      expect model.is_legal(after.matches, rest) and model.clash_count(after.matches) == fewest
      if undisturbed(before, rest, after.matches.size) is some(still)
          and model.is_legal(still, rest)
          and model.clash_count(still) == fewest {
        expect moved_count(before, after) == 0
      }
    }
  }
}

type FieldSize = Int where 3 <= it <= 70
type ClubCount = Int where 1 <= it <= 5

test "as players leave, down to the last two, the rules hold and nobody moves without need" (
  size: FieldSize,
  club_count: ClubCount,
  number: Int,
) {
  var rng = random.new(number)
  var field = model.field_by_lot(size, "aab-c"[..club_count], rng.below(size + 1), edit rng)
  var drawn = make(field, number)
  expect model.clash_count(drawn.matches) == model.forced_clashes(field)
  while field.size > 2 {
    leaver = field[rng.below(field.size)]
    revised = drawn.without(drawn.player_named(leaver.name))
    field = field_without(field, leaver)
    fewest = model.forced_clashes(field)
    expect model.is_legal(revised.matches, field) and model.clash_count(revised.matches) == fewest
    if undisturbed(drawn, field, revised.matches.size) is some(still)
        and model.is_legal(still, field)
        and model.clash_count(still) == fewest {
      expect moved_count(drawn, revised) == 0
    }

    drawn = revised
  }

  expect drawn.without(field[0]) fails WithdrawalError.last_two
}

test "without clubs, a withdrawal moves at most a seed from each tier, and two opponents" {
  size = each(3..=34)
  for seed_count in 0..=size {
    field = model.field("-".repeat(size), seed_count)
    before = make(field, seed_count)
    tier_count = before.matches.size.trailing_zeros()
    for leaver in field {
      max_moves = if leaver.seed is none { 1 } else { tier_count + 2 }
      expect moved_count(before, before.without(leaver)) <= max_moves
    }
  }
}

test "an ordinary draw is already within the limits of --apart" (size: FieldSize, number: Int) {
  var rng = random.new(number)
  field = model.field_by_lot(size, "aaab-c", rng.below(size + 1), edit rng)
  ordinary = make(field, number).matches
  expect apart_model.keeps_limits(ordinary, ordinary)
}

test "a withdrawal from an --apart draw moves those whom it would in an ordinary one" (
  size: FieldSize,
  number: Int,
) {
  var rng = random.new(number)
  field = model.field_by_lot(size, "aaabbc-", rng.below(size + 1), edit rng)
  var drawn = make_apart(field, number)
  var ordinary = restore(number, false, [], drawn.matches)
  for entrant in rng.sample(field, min(8, size - 2)) {
    leaver = drawn.player_named(entrant.name)
    drawn = drawn.without(leaver)
    ordinary = ordinary.without(leaver)
    expect drawn.matches == ordinary.matches and drawn.is_apart and not ordinary.is_apart
  }
}

// `field` has the reserve in it, and `fewest` is how many clashes it forces.
fn expect_reserve_placed(before: Draw, leaver: Player, field: [Player], fewest: Int) -> Draw {
  reserve = field.last() else panic("the reserve is the last to come")
  after = before.with_reserve(leaver, reserve)
  expect model.is_legal(after.matches, field) and model.clash_count(after.matches) == fewest
  expect after.withdrawn == before.withdrawn + [leaver.name] and after.is_apart == before.is_apart
  still = model.with_line_taken(before.matches, leaver, reserve)
  if model.clash_count(still) == fewest {
    expect after.matches == still
  } else {
    // One swap ends a new clash, and another may end an old one. The reserve counts as moved.
    expect moved_count(before, after) <= 5
  }

  after
}

test "in any small field, a reserve takes the leaver's line unless clubmates could be parted" {
  set_time_limit(120s)
  size = each(2..=6)
  seed_count = each(0..size)
  legal = model.legal_pairings(model.field("-".repeat(size), seed_count))
  for number, clubs in model.every_club_list(size + 1) {
    everyone = model.field(clubs, seed_count)  // The last of them is the reserve.
    before = make(everyone[..size], number)
    for leaver in everyone[seed_count..size] {
      field = field_without(everyone, leaver)
      _ = expect_reserve_placed(before, leaver, field, model.fewest_clashes(field, legal))
    }
  }
}

test "as players leave and reserves come in, the rules hold, alike with or without --apart" (
  size: FieldSize,
  club_count: ClubCount,
  number: Int,
) {
  var rng = random.new(number)
  everyone = model.field_by_lot(size + 12, "aab-c"[..club_count], rng.below(size + 1), edit rng)
  var field = copy everyone[..size]
  var drawn = make_apart(field, number)
  var ordinary = restore(number, false, [], drawn.matches)
  for reserve in everyone[size..] {
    leaver = field[rng.below(field.size)]
    if leaver.seed is none {
      field = field_without(field, leaver) + [reserve]
      drawn = expect_reserve_placed(drawn, leaver, field, model.forced_clashes(field))
      ordinary = ordinary.with_reserve(leaver, reserve)
    } else {
      expect drawn.with_reserve(leaver, reserve) fails WithdrawalError.reserve_for_seed
      if field.size == 2 { continue }
      field = field_without(field, leaver)
      drawn = drawn.without(leaver)
      ordinary = ordinary.without(leaver)
    }

    expect drawn.matches == ordinary.matches and not ordinary.is_apart
  }
}

test "a reserve can't have the name of anyone who is playing or has withdrawn" {
  field = model.field("----", 0)
  drawn = make(field, 1).without(field[0])
  expect drawn.with_reserve(field[1], Player {
    name: each("P002", "p003", "P00\u{ad}4"),
  }) fails WithdrawalError.reserve_is_playing

  expect drawn.with_reserve(field[1], Player {
    name: "p001",
  }) fails WithdrawalError.reserve_has_withdrawn
}

test "a reserve's club is spelled as in the bracket, even if only the leaver was in it" {
  field = model.field("abc-", 0)
  drawn = make(field, 1).without(field[2])
  (typed, spelled) = each(("A", "a"), ("B", "b"), ("C", "C"))
  revised = drawn.with_reserve(field[0], Player { name: "Al", club: "{typed}" })
  expect revised.player_named("Al").club == spelled
}
