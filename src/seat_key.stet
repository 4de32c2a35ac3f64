// The secret that lets a player take their seat again. Its text is private to this module, so a key
// can't be put in a message by mistake.
import codec
import sha256

pub type SeatKey { text: Text }

pub fn SeatKey.new() -> SeatKey {
  claim last Random.bytes(count) returned bytes and count >= 16 and result.text == codec.hex(bytes)

  SeatKey { text: codec.hex(Random.bytes(16)) }
}

pub fn SeatKey.matches(self, guess: Str) -> Bool {
  claim result == (guess == @text)

  sha256.constant_time_eq(@text, guess)
}

// main.stet says who may call this.
pub fn SeatKey.expose(self) -> Text { @text }
