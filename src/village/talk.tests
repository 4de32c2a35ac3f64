import ../commands

// Returns what the first player hears for "say " and then `typed`, by the rules alone. It takes its
// spaces from Unicode's list, and not from the code's.
fn answer_to_talk(typed: Str) -> Text {
  var text = "", has_gap = false
  for c in typed.chars {
    is_control = Int(c) < 32 or 127 <= Int(c) < 160
    if c == '\t' or (c.is_space() and not is_control) {
      has_gap = text != ""
      continue
    }

    if is_control or 0x202a <= Int(c) <= 0x202e or 0x2066 <= Int(c) <= 0x2069 {
      return "! Use plain text only."
    }

    text.add("{if has_gap { " " } else { "" }}{c}")
    has_gap = false
  }

  if text == "" { "! Say what?" } else { "p0 says: {text}" }
}

fn World.expect_talk(edit self, typed: Str) {
  _ = tasks.sleep(2s)  // so that there isn't too much talk
  _ = @take_seen(0)
  @send(0, commands.parse("say {typed}") else panic("it's a command"))
  answer = answer_to_talk(typed)
  expect @take_lines(0) == [answer]
  expect @take_seen(1) == (if answer.starts_with("!") { "" } else { "{answer}\n" }, "")
}

type Gap = nothing | space | tab | no_break
type Phrase = List<(Gap, Gap, Char)> where it.size <= 42

test "any talk is tidied or refused as the rules say" (phrase: Phrase) {
  gaps = ["", " ", "\t", "\u{a0}"]
  var world = World(3, 0)
  world.expect_talk(phrase.map(((a, b, c)) => "{gaps[Int(a)]}{gaps[Int(b)]}{c}").join(""))
}

test "each character is kept, refused or taken for a space as the rules say, wherever it is" {
  var world = World(3, 0)
  for code in 0..0x3100 {
    c = Char.of(u32(code)) else panic("it's below the surrogates")
    for typed in ["{c}", "{c}a", "a{c}", "a{c}b"] { world.expect_talk(typed) }
  }
}
