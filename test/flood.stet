// Floods a party with the longest talk, against the built server and over real sockets, whose
// buffers a scene doesn't have.
import exec
import net
import settings
import server/listener { Connection }

const remark = "a".repeat(252)
const burst = 100
const bursts = 200

fn join(socket: net.Conn, name: Str) -> Connection {
  var connection = listener.wrap_outgoing(socket.id(), 20s)
  connection.send("join oak {name}\n")
  skip_to(edit connection, "{name} joins")
  connection
}

fn skip_to(edit connection: Connection, start: Str) {
  while not connection.read_line(1000).starts_with(start) {}
}

fn expect_next(edit connection: Connection, expected: Str) {
  line = connection.read_line(1000).utf8_lossy()
  if line != expected { panic("expected {expected}, but heard: {line}") }
}

fn main() {
  program = Env.get("PROGRAM") else panic("PROGRAM isn't set")
  port = settings.port("PORT") else panic("PORT isn't set")
  command = exec.any_program(program, ["--listen", "127.0.0.1:{port}"])
  :started(server) = exec.start(command, exec.Start { output: :pipe, error: :inherit })
    else panic("the server didn't start")
  if Exec.stream(server, :output)?.next() is none { panic("the server didn't start") }

  sockets = List.filled_by(3, _ => net.connect("127.0.0.1", port))
  var ann = join(sockets[0], "ann"), bob = join(sockets[1], "bob"), cat = join(sockets[2], "cat")
  cat.send("start\n")
  skip_to(edit cat, "It's ann's turn.")
  skip_to(edit bob, "It's ann's turn.")

  // Those who keep up miss nothing. Ann reads none of it, and her moves don't wait until she has.
  for bundle in 7..=8 {
    for _ in 0..bursts {
      bob.send("say {remark}\n".repeat(burst))
      for _ in 0..burst {
        expect_next(edit bob, "bob says: {remark}")
        expect_next(edit cat, "bob says: {remark}")
      }
    }

    ann.send("tie 1\n")
    expect_next(edit cat, "ann puts on bundle {bundle}.")
    skip_to(edit bob, "ann puts on")
  }

  // Once she has caught up, she hears talk again.
  skip_to(edit ann, "It's bob's turn.")
  cat.send("say hello\n")
  expect_next(edit ann, "cat says: hello")
  _ = exec.stop(server, :term, 10s)
}
