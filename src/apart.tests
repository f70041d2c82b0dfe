import ./apart_model
import ./draw
import ./model

fn expect_kept_apart(field: [Player], number: Int) {
  ordinary = draw.make(field, number).matches
  matches = draw.make_apart(field, number).matches
  expect apart_model.keeps_limits(matches, ordinary)
  expect apart_model.improvements(matches, ordinary) == []
  expect matches == ordinary or apart_model.counts(matches) < apart_model.counts(ordinary)
  expect (matches == ordinary) == apart_model.improvements(ordinary, ordinary).is_empty()
}

test "no swap would better the draw of any small field" {
  size = each(2..=7)
  seed_count = each(0..=size)
  for number, clubs in model.every_club_list(size) {
    expect_kept_apart(model.field(clubs, seed_count), number)
  }
}

type FieldSize = Int where 8 <= it <= 40

test "no swap would better the draw of a larger field" (size: FieldSize, number: Int) {
  set_time_limit(120s)
  var rng = random.new(number)
  clubs = rng.choice(["aaabbbccdef-", "abcdefghij", "aab-", "aaaab", "ab---"])
    else panic("there's a choice")
  seed_count = rng.choice([rng.below(9), rng.below(size + 1)]) else panic("there's a choice")
  expect_kept_apart(model.field_by_lot(size, clubs, seed_count, edit rng), number)
}

test "how a club is spelled changes nobody's place" (size: FieldSize, number: Int) {
  var rng = random.new(number)
  field = model.field_by_lot(size, "aaabbc-", rng.below(9), edit rng)
  respelled = field.map(player => {
    Player { ..player, club: player.club.map(club => if club == "a" { "z" } else { club }) }
  })

  expect model.places(draw.make_apart(respelled, number).matches)
    == model.places(draw.make_apart(field, number).matches)
}

test "players who differ only in name are as likely to be moved, and to end in each place" {
  field = model.field("aabbccdd", 0)
  var moves = Map<Text, Int>(), landings = Map<(Text, Int), Int>()
  for number in 0..4000 {
    was = model.places(draw.make(field, number).matches)
    for name, at in model.places(draw.make_apart(field, number).matches) {
      landings.increment((name, at))
      if at != was[name] { moves.increment(name) }
    }
  }

  mean = moves.values().sum() / 8
  expect moves.size == 8 and moves.all((_, count) => (count - mean).abs() <= mean / 10)
  expect landings.size == 32 and landings.all((_, count) => 900 <= count <= 1100)
}

test "the number decides between swaps that would do equally well" {
  // Seeds 1 and 3 are in one half, so either seed 3 or their whole match has to change halves.
  field = model.field("a-a-----", 8)
  ordinary = model.bracket_of(field, [1, 8, 3, 6, 4, 5, 2, 7])
  var with_opponent = 0
  for number in 0..400 {
    var lots = random.new(number)
    if improved(ordinary, edit lots)[2] == ordinary[1] { with_opponent += 1 }
  }

  expect 160 <= with_opponent <= 240
}
