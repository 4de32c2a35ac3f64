// How a scene gathers a party, and brings its game to some point.
import server/scenarios { Checkpoint, checkpoint, wait }
import ../seat_key { key_in }
import ./clients { receive, send, wait_until }

// Connects each player under their own name, has them join, and discards what they're told.
pub fn gather(party: Str, names: [Str]) {
  for name in names {
    expect send(name, "join {party} {name}").contains("{name} joins {party}")
  }

  for name in names { _ = receive(name) }
}

pub const trio: [Str; 3] = ["ann", "bob", "cat"]

// When a game started, and the line that each of its people would rejoin it with.
pub data Started { start: Checkpoint, rejoins: List<Text> }

// The trio gather in oak, and start a game.
pub fn start_game() -> Started {
  gather("oak", trio)
  start = checkpoint()
  opening = send("ann", "start")
  var told = trio.map(name => receive(name))
  told[0].insert(0, opening)
  rejoins = told.map(text => rejoin_line(text))
  for line in rejoins { expect told.join("").count(line) == 1 }
  Started { start, rejoins }
}

// Ann starts a game with two computers.
pub fn start_alone() -> Started {
  _ = send("ann", "join oak ann\ninvite dot\ninvite eve")
  start = checkpoint()
  Started { start, rejoins: [rejoin_line(send("ann", "start"))] }
}

// Returns the line to rejoin with, from what a player in oak was told as their game started.
pub fn rejoin_line(told: Str) -> Text { "rejoin oak {key_in(told, "oak")}" }

// Everyone leaves, and stays away until the party has been forgotten.
pub fn abandon_game() {
  for name in trio { _ = send(name, "leave") }
  wait(61s)
}

pub type Costume = spread | hung_on_1

table anchor_for(costume: Costume, bundle: Int) -> Int {
  :spread    | 24 => 23
  :spread    | _  => bundle % 6 + 1
  :hung_on_1 | 7  => 3
  :hung_on_1 | _  => 1
}

// The trio put on bundles 7 to 24. Returns what Ann is told as the parade begins.
pub fn dress_bear(costume: Costume = :spread) -> Text {
  for number in 7..=24 {
    told = send(trio[(number - 1) / 2 % 3], "tie {anchor_for(costume, number)}")
    expect told.contains("puts on bundle {number}.")
  }

  for name in trio[1..] { _ = receive(name) }
  receive("ann")
}

// The trio end the game that they've dressed, without plucking anything.
pub fn pass_at_every_door() {
  for turn in 0..9 { _ = send(trio[turn % 3], "stop") }
}

// Cat hears of no forfeit until `time`, and hears of this one within a second.
pub fn expect_forfeit(name: Str, start: Checkpoint, time: Duration) {
  wait_until(start, time - 300ms)
  expect not receive("cat").contains("out of time")
  wait_until(start, time + 1s)
  expect receive("cat").starts_with("{name} has run out of time.\n")
}
