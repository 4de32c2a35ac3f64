type Lines = Int where 0 <= it <= 15  // of a kilobyte each
type Step = add(text: Lines, chatter: Lines) | send(Lines)

fn kilobytes_of(letter: Str, lines: Lines) -> Text { "{letter.repeat(1023)}\n".repeat(lines) }

test "only someone far behind misses anything, and chatter neither grows nor piles up" (
  steps: List<Step>,
) {
  // `expected` has a letter for each kilobyte that's waiting.
  var unsent = Backlog.new(), expected = ""
  for step in steps {
    match step {
      :add(text, chatter) => {
        before = unsent.bytes.size
        unsent.add(Outbox {
          text: kilobytes_of("t", text),
          chatter: kilobytes_of("c", chatter),
          chatter_places: List.filled(chatter, 0),
        })

        is_whole = unsent.bytes.size - before == (text + chatter) << 10
        expect is_whole or expected.size >= 16
        expected.add("{if is_whole { "c".repeat(chatter) } else { "" }}{"t".repeat(text)}")
      }
      :send(kilobytes) => {
        count = min(kilobytes, expected.size)
        unsent.drop_sent(count << 10)
        expected = expected[count..]
      }
    }

    expect unsent.bytes.chunks(1024).map(line => line[0]) == expected.bytes
    expect expected.count("c") < 32
    if unsent.has_piled_up() { expect expected.count("t") >= 64 } else { expect expected.size < 96 }
  }
}

fn Backlog.pass_through(edit self, line: Str, kind: Chatter) {
  var outbox = Outbox.new()
  expect outbox.add_chatter(line, kind)
  @add(outbox)
  @drop_sent(@bytes.size)
}

test "patience is a minute, until there has been any talk or over 64 KB of notices" {
  var unsent = Backlog.new()
  (kilobytes, kind) = each((0, Chatter.talk), (64, :notice))
  for _ in 0..kilobytes { unsent.pass_through("n".repeat(1023), :notice) }
  expect unsent.patience.duration() == 1m

  unsent.pass_through("", kind)
  expect unsent.patience.duration() == 30m
  unsent.add(Outbox.new())
  expect unsent.patience.duration() == 30m
}
