// Returns the key in what a player was told, from the line after their game's announcement.
pub fn key_in(told: Str, party: Str) -> Text {
  opening = told.cut_text("*** Time to dress the bear.").1 else panic("no game was started")
  opening.lines()[1].cut_text("type: rejoin {party} ").1 else panic("no key was given")
}

test "a key matches its own text, and no part of it" {
  key = SeatKey.new()
  text = key.expose()
  expect key.matches(text)
  expect not key.matches(each("", text.first_bytes(31), "{text}0"))
}
