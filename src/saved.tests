import ./model

test "a draw reads back as it was saved" (number: Int) {
  drawn = draw.make(model.field("aab-bac", 3), number)
  restored = decode(encode(drawn))
  expect restored.number == number and restored.matches == drawn.matches
}

test "a damaged file is read or refused, without a panic" (position: u16, byte: u8) {
  var contents = encode(draw.make(model.field("aab-bac", 3), 1))
  contents[Int(position) % contents.size] = byte
  restored = decode(contents) catch _ { return }
  expect model.keeps_limits(restored.matches, bracket.players_in(restored.matches))
}
