// Floods players who read slowly or not at all with the longest talk, against the built server and
// over real sockets, whose buffers a scene doesn't have.
import exec
import net
import tasks
import server/listener { Connection }
import ./built_server

const remark = "a".repeat(252)
const burst = 100
const bursts = 400
const bytes_per_second = 2000
const hops = 1000

fn join(socket: net.Conn, party: Str, name: Str) -> Connection {
  var connection = listener.wrap_outgoing(socket.id(), 20s)
  connection.send("join {party} {name}\n")
  skip_to(edit connection, "{name} joins")
  connection
}

fn skip_to(edit connection: Connection, start: Str) {
  while not connection.read_line(1000).starts_with(start) {}
}

fn expect_next(edit connection: Connection, expected: Str) {
  line = connection.read_line(1000).utf8_lossy()
  if line != expected { panic("expected {expected}, but heard: {line}") }
}

fn flood_slow_reader(port: net.Port) {
  sockets = List.filled_by(2, _ => net.connect("127.0.0.1", port))
  var bob = join(sockets[0], "oak", "bob"), ann = join(sockets[1], "oak", "ann")
  bob.send("invite dot\nstart\n")
  skip_to(edit bob, "> Put on bundle 7")
  skip_to(edit ann, "It's bob's turn.")

  var said = 0
  for _ in 0..bursts {
    bob.send("say {remark}\n".repeat(burst))
    for _ in 0..burst {
      answer = bob.read_line(1000).utf8_lossy()
      if answer == "bob says: {remark}" {
        said += 1
      } else if not answer.starts_with("! There's too much talk.") {
        panic("unexpected: {answer}")
      }
    }
  }

  bob.send("tie 1\ntie 1\n")
  skip_to(edit bob, "It's ann's turn.")
  began = Clock.monotonic()
  var heard = 0
  loop {
    line = ann.read_line(1000).utf8_lossy()
    _ = tasks.sleep(1s * (line.size + 1) / bytes_per_second)
    if Clock.monotonic() - began > 3s { panic("ann's prompt is late") }
    if line.starts_with("bob says: ") { heard += 1 }
    if line.starts_with("> Put on bundle 9") { break }
  }

  if said < 5 or heard != said { panic("bob said {said} lines, and ann heard {heard}") }
  ann.send("tie 1\n")
  expect_next(edit ann, "ann puts on bundle 9.")
}

// Ann fills her connection with her own talk, which isn't limited if she keeps founding new
// parties.
fn flood_deaf_player(port: net.Port) {
  sockets = List.filled_by(2, _ => net.connect("127.0.0.1", port))
  var ann = join(sockets[0], "elm", "ann"), bob = join(sockets[1], "ash", "bob")
  for _ in 0..hops {
    ann.send("leave\njoin elm ann\n{"say {remark}\n".repeat(5)}")
  }

  // She reads none of it, and her lines don't wait until she has.
  ann.send("leave\njoin ash ann\ninvite dot\nstart\n")
  skip_to(edit bob, "> Put on bundle 7")
  bob.send("tie 1\ntie 1\n")
  skip_to(edit bob, "It's ann's turn.")
  ann.send("tie 1\n")
  expect_next(edit bob, "ann puts on bundle 9.")

  // She has missed only talk and notices, and no line is torn.
  var joins = 0, talk = 0
  loop {
    line = ann.read_line(1000).utf8_lossy()
    if line.starts_with("ann joins ash") { break }
    if line == "ann says: {remark}" {
      talk += 1
    } else if line == "ann joins elm: ann." {
      joins += 1
    } else if line != "You leave the party." {
      panic("unexpected: {line}")
    }
  }

  if joins != hops or talk == 0 { panic("ann heard {joins} joins and {talk} lines of talk") }

  // Once she has caught up, she hears talk again.
  skip_to(edit ann, "> Put on bundle 10")
  bob.send("say hello\n")
  expect_next(edit ann, "bob says: hello")
  Console.print("ann heard {talk} of {5 * hops} lines of talk")
}

fn main() {
  (server, port) = built_server.start()
  flood_slow_reader(port)
  flood_deaf_player(port)
  _ = exec.stop(server, :term, 10s)
}
