// The output that has left a client's outbox, but that the system has had no room for yet.
import ./village { Outbox, max_chatter_size, max_outbox_size }

pub type Backlog {
  pub readonly bytes: List<u8> = [],
  chatter: Size = 0,        // At most this many of the bytes are chatter.
  total_chatter: Size = 0,  // since the connection began
  has_had_talk: Bool = false,
}

pub fn Backlog.new() -> Backlog { Backlog {} }

// Adds all of the outbox, except that a client who is far behind misses its chatter.
pub fn Backlog.add(edit self, outbox: Outbox) {
  if @chatter >= max_chatter_size { return @bytes.extend(outbox.text) }

  @bytes.extend(outbox.text_with_chatter())
  @chatter += outbox.chatter.size
  @total_chatter += outbox.chatter.size
  if outbox.has_talk { @has_had_talk = true }
}

pub fn Backlog.drop_sent(edit self, count: Size) {
  @bytes.remove_range(0, count)
  @chatter = min(@chatter, @bytes.size)
}

// Whether a whole outbox's worth is waiting, without counting chatter.
pub fn Backlog.has_piled_up(self) -> Bool { @bytes.size - @chatter >= max_outbox_size }

// Chatter can fill the system's buffers, and leave no room there for the rest. A backlog makes up
// for an outbox's worth of that. Beyond it, or after any talk, a client gets the benefit of the
// doubt.
pub fn Backlog.may_be_due_to_chatter(self) -> Bool {
  @has_had_talk or @total_chatter > max_outbox_size
}
