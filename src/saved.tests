import ./model

test "a draw reads back as it was saved" (number: Int) {
  field = model.field("aab-bac", 3)
  drawn = draw.make(field, number).without(field[1])
  restored = decode(encode(drawn))
  expect restored.number == number and restored.matches == drawn.matches
  expect restored.withdrawn == ["P002"]
}

test "a damaged file is read or refused, without a panic" (position: u16, byte: u8) {
  var contents = encode(draw.make(model.field("aab-bac", 3), 1))
  contents[Int(position) % contents.size] = byte
  restored = decode(contents) catch _ { return }
  expect model.is_legal(restored.matches, bracket.players_in(restored.matches))
}

const saved_before_apart: [u8] = embed "../test/published/open-revised.json"

test "a file from before --apart opens as an ordinary draw, and is saved as it was" {
  restored = decode(saved_before_apart)
  expect not restored.is_apart and encode(restored) == saved_before_apart
}
