expect parse("  JOIN Oak  ann-2 ") == :join("oak", "ann-2")
expect parse("join oak abcdefghijklmnop") is some(:join(_, _))
expect parse("Invite DOT") == :invite("dot")
expect parse("dismiss dot") == :dismiss("dot")
expect parse("tie 3") == :move(:tie(3, none))
expect parse("tie 3 12") == :move(:tie(3, 12))
expect parse(" \tSaY\t Grüß \t DICH!\u{a0} \t") == :say("Grüß DICH!")
expect parse("say \t ") == :say("")

test "talk keeps the control characters other than a tab, wherever they are" {
  text = each("\r", "\ra", "a\r", "a\u{c}b", "\u{b}")
  expect parse("say {text}") == :say(text)
}

test "of all Unicode's characters, just its spaces are dropped from talk" {
  for code in 0xa0..=0x10ffff {
    c = Char.of(u32(code)) else continue
    expect parse("say {c}") == :say(if c.is_space() { "" } else { "{c}" })
  }
}

test "say has to be a word of its own" {
  expect parse(each("sayhi", "says hi", "say: hi", "say\u{1b}[2J", "say\u{a0}hi")) is none
}

test "a move needs the right count of whole numbers" {
  expect parse(each("tie", "tie 1 x", "tie 1 2 3", "pluck 1.5", "feel 99999999999999999999"))
    is none
}

test "a line that isn't a command is refused" {
  expect parse(each("", "join oak", "join oak ann bob", "leave now", "dance")) is none
  expect parse([0xff]) is none
}

test "a name can't pass for a number or carry a control character" {
  name = each("7", "-", "ann:", "a\u{1b}b", "é", "abcdefghijklmnopq")
  expect parse("join oak {name}") is none
  expect parse("join {name} ann") is none
  expect parse("invite {name}") is none
  expect parse("dismiss {name}") is none
}

test "no line makes the parser panic" (line: List<u8>) { _ = parse(line) }
