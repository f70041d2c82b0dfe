import ./apart_model
import ./draw
import ./model

fn expect_kept_apart(field: [Player], number: Int) {
  var lots = random.new(number)
  ordinary = draw.make(field, number).matches
  matches = improved(ordinary, edit lots)
  expect apart_model.keeps_limits(matches, ordinary)
  expect apart_model.improvements(matches, ordinary) == []
  expect matches == ordinary or apart_model.counts(matches) < apart_model.counts(ordinary)
  expect (matches == ordinary) == apart_model.improvements(ordinary, ordinary).is_empty()
}

test "no swap would better the draw of any small field" {
  size = each(2..=7)
  seed_count = each(0..=size)
  for number, clubs in model.every_club_list(size) {
    expect_kept_apart(model.field(clubs, seed_count), number)
  }
}

type FieldSize = Int where 8 <= it <= 40

test "no swap would better the draw of a larger field" (size: FieldSize, number: Int) {
  set_time_limit(120s)
  var rng = random.new(number)
  clubs = rng.choice(["aaabbbccdef-", "abcdefghij", "aab-", "aaaab", "ab---"])
    else panic("there's a choice")
  seed_count = rng.choice([rng.below(9), rng.below(size + 1)]) else panic("there's a choice")
  expect_kept_apart(model.field_by_lot(size, clubs, seed_count, edit rng), number)
}
