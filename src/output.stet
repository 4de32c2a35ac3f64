// The way out to a client: where a line waits, when it's missed, and when that ends a connection.
//
// There are two kinds of output. Chatter is talk, and notices of others who come and go. Anyone can
// keep making it, so it may be missed, and it never ends a connection. Text is all the rest. It's
// never missed, so too much of it does end one.
//
// A line waits in three places:
// 1. The client's Outbox, in the village, where any command or the timer can add to it.
// 2. The connection's Backlog, which takes the whole outbox each time around its loop.
// 3. The system's buffers, which take as much of the backlog as they have room for.
//
// So a client that stops reading fills those from last to first:
// - While the system's buffers are full, the backlog grows, and the client's lines are still read.
// - Once the backlog's chatter is full, new chatter is missed.
// - Once the backlog's text has piled up, the connection does nothing but send it. It ends if the
//   client reads nothing for as long as the backlog's Patience lasts, or is silent for too long.
// - Meanwhile the outbox fills, and it too misses chatter once that's full. Text that doesn't fit
//   there is replaced by a goodbye.
//
// A goodbye in the outbox, whether that one or one for a quit or a key, is the connection's last
// line. It's sent as a backlog that has piled up is, and then the connection ends.
//
// If it's reading that fails, as after silence or a line that's too long, the backlog is still
// sent, with the short patience. What's left in the outbox is lost.
import net
import tasks
import server/listener { Connection, EndReason }

const max_outbox_text = 64 << 10
const max_outbox_chatter = 16 << 10
const max_backlog_text = 64 << 10
const max_backlog_chatter = 16 << 10
const max_batch_size = 8 << 10  // too little for a batch to make its client miss chatter
const short_patience = 1m
const long_patience = 30m  // as long as a silence may last

pub type Chatter = talk | notice

pub type Outbox {
  pub readonly text: Text = "",
  pub readonly chatter: Text = "",
  pub readonly is_last: Bool = false,  // The connection ends once this has been sent.
  chatter_places: List<Size> = [],     // where in `text` each line of `chatter` belongs
  has_talk: Bool = false,
}

pub fn Outbox.new() -> Outbox { Outbox {} }

pub fn Outbox.is_empty(self) -> Bool { @text == "" and @chatter == "" }

// Returns whether anything was added, which may be a goodbye in place of the lines.
pub fn Outbox.add_text(edit self, lines: Str) -> Bool {
  if @is_last { return false }
  @is_last = @text.size + lines.size > max_outbox_text
  @text.add(if @is_last { "You fell too far behind. Goodbye.\n" } else { "{lines}\n" })
  true
}

// Returns false if the line is missed.
pub fn Outbox.add_chatter(edit self, line: Str, kind: Chatter) -> Bool {
  if @is_last or @chatter.size + line.size >= max_outbox_chatter { return false }
  @chatter.add("{line}\n")
  @chatter_places.push(@text.size)
  if kind is :talk { @has_talk = true }
  true
}

// Nothing can be added after this.
pub fn Outbox.close(edit self) { @is_last = true }

// Returns all of its lines, in the order that they were added.
pub fn Outbox.text_with_chatter(self) -> Text {
  var merged = "", done = 0
  for index, line in @chatter.lines() {
    place = @chatter_places[index]
    merged.add("{@text[done..place]}{line}\n")
    done = place
  }

  merged + @text[done..]
}

pub type Backlog {
  bytes: List<u8> = [],
  patience: Patience = :short(0),
  chatter: Size = 0,  // At most this many of the bytes are chatter.
}

pub fn Backlog.new() -> Backlog { Backlog {} }

// Adds all of the outbox, except that a client who is far behind misses its chatter.
pub fn Backlog.add(edit self, outbox: Outbox) {
  if @chatter >= max_backlog_chatter { return @bytes.extend(outbox.text) }

  @bytes.extend(outbox.text_with_chatter())
  @chatter += outbox.chatter.size
  @patience = @patience.after(outbox)
}

pub fn Backlog.has_piled_up(self) -> Bool { @bytes.size - @chatter >= max_backlog_text }

// Does what `read_line` does, and meanwhile sends as much as there's room for.
pub fn Backlog.send_and_read_line(
  edit self,
  edit connection: Connection,
  read_line: fn(edit Connection) -> List<u8>? fails EndReason,
) -> List<u8>? {
  // The replies to lines that arrive together are sent together.
  is_batching = @bytes.size < max_batch_size and connection.buffered().has('\n')
  socket = connection.socket
  if not is_batching and not @bytes.is_empty() {
    :sent(count) = Net.write_some(socket, @bytes) else fail EndReason.aborted
    @drop_sent(count)
  }

  if is_batching or @bytes.is_empty() { return read_line(edit connection) }

  var ending: EndReason? = none
  (line, count) = tasks.race(
    () => read_line(edit connection) catch reason {
      ending = reason
      none
    },
    () => {
      (_, sent) = net.write_counted(socket, @bytes, forever)
      _ = tasks.sleep(forever)  // so that the read isn't canceled
      sent
    },
  )

  @drop_sent(count)
  if ending is some(reason) { fail reason }
  line
}

// Waits until all of it has been sent, and fails if its patience runs out first.
pub fn Backlog.send_all(edit self, edit connection: Connection) {
  @flush(edit connection, @patience.duration())
}

// Sends what's left once the conversation has failed.
pub fn Backlog.send_leftovers(edit self, edit connection: Connection) {
  if not @bytes.is_empty() { @flush(edit connection, short_patience) }
}

// Fails if nothing can be sent for as long as `timeout`.
fn Backlog.flush(edit self, edit connection: Connection, timeout: Duration) {
  // A send that fails doesn't say how far it got. So the backlog is emptied first, or
  // `send_leftovers` would wait all over again, and repeat what had gone.
  bytes = copy @bytes
  @drop_sent(bytes.size)

  connection.write_timeout = timeout
  connection.send(bytes)
  connection.flush()
  connection.mark_idle()
}

fn Backlog.drop_sent(edit self, count: Size) {
  @bytes.remove_range(0, count)
  @chatter = min(@chatter, @bytes.size)
}

// How long a client whose text has piled up may go without reading. That may not be the client's
// own doing, since chatter can fill the system's buffers. So once it has been sent any talk, or
// more notices than the backlog's room for text makes up for, it gets the benefit of the doubt.
type Patience = short(notice_bytes: Size) | long

fn Patience.after(self, outbox: Outbox) -> Patience {
  :short(earlier) = self else return :long
  notice_bytes = earlier + outbox.chatter.size
  if outbox.has_talk or notice_bytes > max_backlog_text { :long } else { :short(notice_bytes) }
}

fn Patience.duration(self) -> Duration {
  if self is :long { long_patience } else { short_patience }
}
