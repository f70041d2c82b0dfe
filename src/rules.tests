import random
import ./model { bracket_of }

test "each kind of flaw is found" {
  expect flaw(bracket_of(model.field("a-a-", 2), [1, 4, 2, 3])) is none
  expect flaw([]) == :wrong_size
  expect flaw(bracket_of(model.field("--", 0), [1, 0, 2, 0])) == :wrong_size
  expect flaw(bracket_of(model.field("------", 0), [1, 2, 3, 4, 5, 6])) == :wrong_size
  expect flaw(bracket_of(model.field("---", 2), [1, 3, 2, 0])) == :misplaced_bye
  expect flaw(bracket_of(model.field("---", 1), [1, 3, 2, 0])) == :misplaced_bye
  expect flaw(bracket_of(model.field("----", 2), [1, 2, 3, 4])) == :seeds_too_close
  expect flaw(bracket_of(model.field("-----", 2), [1, 0, 2, 0, 3, 0, 4, 5])) == :seeds_too_close
  expect flaw(bracket_of(model.field("a-a-", 2), [1, 3, 2, 4])) == :avoidable_clash
  expect flaw(bracket_of(model.field("-aa", 0), [1, 0, 2, 3])) == :avoidable_clash
  expect flaw(bracket_of(model.field("--", 1), [2, 1])) == :upside_down
  expect flaw(bracket_of(model.field("---", 3), [1, 3])) == :misnumbered
  expect flaw(bracket_of(model.field("--", 0), [1, 1])) == :repeated_name
  expect flaw(bracket_of(model.field("--", 0), [1, 2]), ["p002"]) == :repeated_name
  expect flaw(bracket_of(model.field("--", 0), [1, 2]), ["Al", "AL"]) == :repeated_name
  expect flaw(bracket_of(model.field("--", 0), [1, 2]), ["\u{200b}"]) == :blank_name
  expect flaw(bracket_of(model.field("aA", 0), [1, 2])) == :two_spellings
}

test "the check agrees with the model on brackets that were thrown together" {
  size = each(2..=8)
  var lots = random.new(size)
  for seed_count in 0..=size {
    legal = model.legal_pairings(model.field("-".repeat(size), seed_count))
    for clubs in model.every_club_list(size) {
      field = model.field(clubs, seed_count)
      var shuffled = copy field, matches = List<Match>()
      lots.shuffle(edit shuffled)
      for at in 0..bracket.match_count(size) {
        pair =
          [shuffled[at]] + shuffled.filter(p => p == shuffled.get(at + bracket.match_count(size)))
        ranked = pair.sorted_by(player => player.rank())
        matches.push(Match { first: ranked[0], second: ranked.get(1) })
      }

      lots.shuffle(edit matches)
      is_right = model.is_legal(matches, field)
        and model.clash_count(matches) == model.fewest_clashes(field, legal)
      expect (flaw(matches) is none) == is_right
    }
  }
}
