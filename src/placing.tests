import ./model

fn placed(entrants: [Player], number: Int) -> List<Match> {
  var lots = random.new(number)
  place(entrants, edit lots)
}

test "every size of field and number of seeds gives a legal bracket" {
  for size in 2..=40 {
    for seed_count in 0..=size {
      entrants = model.field("-".repeat(size), seed_count)
      expect model.is_legal(placed(entrants, 100 * size + seed_count), entrants)
    }
  }
}

test "byes are shared evenly between the halves" (number: Int) {
  for size in 3..=32 {
    matches = placed(model.field("-".repeat(size), min(size, 8)), number)
    half = matches.size / 2
    top = matches[..half].count(pair => pair.is_bye())
    expect (top - matches[half..].count(pair => pair.is_bye())).abs() <= 1
  }
}

test "seeds 3 and 4 draw lots for their halves, and the unseeded for spare byes" {
  entrants = model.field("-".repeat(11), 4)
  var top_half_count = 0, spare_byes = Map<Text, Int>()
  for number in 0..700 {
    for at, pair in placed(entrants, number) {
      if pair.first.seed == 3 and at < 4 { top_half_count += 1 }
      if pair.is_bye() and pair.first.seed is none { spare_byes.increment(pair.first.name) }
    }
  }

  expect 300 <= top_half_count <= 400
  expect spare_byes.size == 7 and spare_byes.all((_, count) => 70 <= count <= 130)
}
