// After a pause of some seconds, a player may leave and come back, and then says some lines.
type Speech {
  pause: Int where 0 <= it <= 10,
  by: Who,
  comes_back: Bool,
  lines: Int where 1 <= it <= 7,
}

type Speeches = List<Speech> where it.size <= 15  // so that no join is refused

test "in any ten seconds, everyone hears just a seat's first five lines and a party's first 25" (
  speeches: Speeches,
  is_between_games: Bool,
  is_hurried: Bool,
) {
  var world = World(5, 0)
  while is_between_games and world.game() is not none { world.stall() }

  // When each line was heard. Between games, someone who comes back has a new seat.
  var now = 0, by_party = List<Int>(), by_seat = List.filled(5, List<Int>())
  for speech in speeches {
    pause = if is_hurried { speech.pause / 5 } else { speech.pause }
    _ = tasks.sleep(1s * pause)
    now += pause
    who = speech.by % 5
    if speech.comes_back {
      world.send(who, :leave)
      world.act(who, if is_between_games { :join } else { :come_back })
      if is_between_games { by_seat[who] = [] }
    }

    _ = world.take_seen(0)
    for _ in 0..speech.lines {
      world.send(who, :say("hi"))
      is_heard = by_seat[who].count(time => now - time < 10) < 5
        and by_party.count(time => now - time < 10) < 25
      for listener in 0..5 {
        expect world.take_lines(listener).join("\n")
          == if is_heard {
            "p{who} says: hi"
          } else if listener == who {
            "! There's too much talk. Try again in a few seconds."
          } else {
            ""
          }
      }

      if is_heard {
        by_seat[who].push(now)
        by_party.push(now)
      }
    }
  }
}
