test "a key matches its own text, and no part of it" {
  key = SeatKey.new()
  text = key.expose()
  expect key.matches(text)
  expect not key.matches(each("", text.first_bytes(31), "{text}0"))
}
