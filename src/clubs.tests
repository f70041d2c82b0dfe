import ./model
import ./placing

test "no legal bracket has fewer clashes, in any small field" {
  size = each(2..=8)
  for seed_count in 0..=size {
    legal = model.legal_pairings(model.field("-".repeat(size), seed_count))
    for number, clubs in model.every_club_list(size) {
      entrants = model.field(clubs, seed_count)
      var lots = random.new(number)
      var matches = placing.place(entrants, edit lots)
      separate(edit matches, edit lots)
      expect model.is_legal(matches, entrants)
      expect model.clash_count(matches) == model.fewest_clashes(entrants, legal)
      expect model.clash_count(matches) == model.forced_clashes(entrants)
    }
  }
}

test "nobody loses a bye if a swap between matches will do" (number: Int) {
  players = model.field("aabcdef", 0)
  var matches: List<Match> = [
    Match { first: players[0], second: players[1] },
    Match { first: players[2] },
    Match { first: players[3], second: players[4] },
    Match { first: players[5], second: players[6] },
  ]
  var lots = random.new(number)
  separate(edit matches, edit lots)
  expect model.clash_count(matches) == 0 and matches[1] == Match { first: players[2] }
}
