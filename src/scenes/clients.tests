// How a scene's clients connect, type, read and wait.
import net
import tasks
import server/scenarios { Checkpoint, checkpoint, close, wait, write_bytes }

// Answers that several scenes expect.
pub const may_start = "Anyone may type \"start\".\n"
pub const mid_game = "! That party is in the middle of a game.\n"
pub const name_taken = "! Someone in that party has that name.\n"
pub const too_busy = "! There's too much coming and going. Try again in a few seconds.\n"
pub const too_much_talk = "! There's too much talk. Try again in a few seconds.\n"

pub const remark = "a".repeat(252)  // the longest that fits in a line

// Sends a line on the named connection, and returns all that has arrived since it was last read.
pub fn send(connection: Str, line: Str) -> Text {
  write_bytes(connection, "{line}\n", 200ms).bytes().utf8_lossy()
}

pub fn receive(connection: Str) -> Text { write_bytes(connection, "", 200ms).bytes().utf8_lossy() }

// Each of them has been sent just this since they last read.
pub fn expect_heard(connections: [Str], lines: Str) {
  for connection in connections { expect receive(connection) == lines }
}

// Returns all that arrives in the four seconds after a line is sent.
pub fn send_and_wait(connection: Str, line: Str) -> Text {
  sent = checkpoint()
  reply = send(connection, line)
  wait_until(sent, 4s - 200ms)
  reply + receive(connection)
}

// It's sent just these lines, and is then closed.
pub fn expect_last_words(connection: Str, lines: Str) {
  reply = write_bytes(connection, "", 200ms)
  expect reply.bytes() == lines and reply.is_closed()
}

pub type Departure = leave | quit | cut_off

pub fn depart(connection: Str, departure: Departure) {
  if departure is :cut_off { close(connection) } else { _ = send(connection, departure.name) }
}

// Unlike a named connection, this one can send without reading.
pub fn connect() -> net.Conn { net.connect("127.0.0.1", 8090) }

pub fn type_in(socket: net.Conn, lines: Str) {
  expect Net.write(socket, lines) is :sent
  wait(100ms)
}

// Returns all that has arrived.
pub fn drain(socket: net.Conn) -> Text {
  var bytes = List<u8>()
  while tasks.limit_waits(200ms, () => Net.read(socket, edit bytes, 1 << 16)) is :ok(_) {}
  bytes.utf8_lossy()
}

pub fn time_since(start: Checkpoint) -> Duration { Duration.from_ms(checkpoint().at - start.at) }

pub fn wait_until(start: Checkpoint, time: Duration) { wait(time - time_since(start), jumps: 2000) }
