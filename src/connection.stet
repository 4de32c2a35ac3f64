// Handles one connection: it reads the client's lines, passes on each command, and keeps to the
// deadline for silence. What's sent back is output.stet's job.
import net
import shared_state
import tasks
import server/listener
import ./commands
import ./output { Backlog }
import ./village { ClientId, Shared }

const max_line_size = 256

pub const options: listener.Options = listener.Options {
  idle_timeout: forever,  // It would count from the last byte, so read_line has its own deadline.
  shutdown_timeout: 4s,
  files_per_connection: 0,
  memory_per_connection: 192 << 10,  // a full outbox with its chatter, and a full backlog
  limits: tasks.Limits { cpu: :per_slice(10s), memory: 4 << 20 },
}

// However the connection ends, even in a panic, this is dropped and the client leaves the village.
unique type Presence { client: ClientId } cleanup disconnect(client)

fn disconnect(client: ClientId) {
  shared_state.change(Shared, (state, tx) => state.disconnect(edit tx, client))
}

pub fn handle(edit connection: listener.Connection) {
  var unsent = Backlog.new()
  converse(edit connection, edit unsent) catch reason {
    // The client has left the village by now, so this wait keeps no seat.
    unsent.send_leftovers(edit connection)
    fail reason
  }
}

// It goes on reading while there's no room to send, since chatter may have taken that room. It
// stops only once text has piled up, so that a client can't ask for more than it reads.
fn converse(edit connection: listener.Connection, edit unsent: Backlog) {
  presence = Presence { client: shared_state.change(Shared, (state, tx) => state.connect(edit tx)) }
  client = presence.client
  var last_line = Clock.monotonic()
  loop {
    outbox = shared_state.change(Shared, (state, _) => state.take_outbox(client))
    unsent.add(outbox)
    if outbox.is_last or unsent.has_piled_up() {
      tasks.cancel_when(
        () => unsent.send_all(edit connection),
        () => wait_out_silence(client, last_line),
      )
    }

    if outbox.is_last { return }

    connection.mark_idle()
    line = unsent.send_and_read_line(
      edit connection,
      same => read_line(edit same, client, last_line),
    ) else continue
    last_line = Clock.monotonic()
    if not line.trim().is_empty() { handle_line(client, line) }
  }
}

// Returns none if there's output to send first, and fails with :idle after too long a silence. The
// start of a game sends output to all of its players, so each then gets its new deadline.
fn read_line(
  edit connection: listener.Connection,
  client: ClientId,
  last_line: MonotonicTime,
) -> List<u8>? {
  time_left = silence_left(client, last_line)
  if time_left <= 0s { fail listener.EndReason.idle }
  tasks.limit_waits(
    time_left,
    () => connection.read_line_or(
      max_line_size,
      village.output_for(client),
      () => shared_state.read(Shared, state => state.has_output(client)),
    ),
  )
}

fn silence_left(client: ClientId, last_line: MonotonicTime) -> Duration {
  shared_state.read(Shared, state => state.silence_deadline(client, last_line)) - Clock.monotonic()
}

// Waits until the client has been silent for too long, which the start of a game may put off.
fn wait_out_silence(client: ClientId, last_line: MonotonicTime) {
  loop {
    time_left = silence_left(client, last_line)
    if time_left <= 0s or tasks.sleep(time_left) is not :woke { return }
  }
}

// People type these lines by hand, so a slip mustn't cost them their connection.
fn handle_line(client: ClientId, line: [u8]) {
  command = commands.parse(line) else return refuse(client, "That isn't a command. Try \"help\".")
  shared_state.change(Shared, (state, tx) => state.obey(edit tx, client, command)) catch refused {
    refuse(client, refused.reason)
  }
}

fn refuse(client: ClientId, reason: Str) {
  shared_state.change(Shared, (state, tx) => state.tell(edit tx, client, "! {reason}"))
}

// The listener calls this whenever a connection ends, unless `handle` returned normally.
pub fn send_goodbye(socket: net.Conn, reason: listener.EndReason) {
  goodbye = match reason {
    :full => "The village is full. Try again later.\n"
    :draining => "The server is shutting down. Goodbye.\n"
    :idle => "You've been silent for too long. Goodbye.\n"
    :too_long => "That line is too long. Goodbye.\n"
    :stopped(_) | :closed | :aborted => return
  }

  _ = Net.write(socket, goodbye)
}
