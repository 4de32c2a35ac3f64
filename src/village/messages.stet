// Addresses lines to clients, by putting them in their outboxes. output.stet says what becomes of
// them from there.
part of village

const output_added = tasks.Notify.new()

// This is woken whenever something is added to the client's outbox.
pub fn output_for(client: ClientId) -> tasks.Notify { output_added.derive(client) }

pub fn Village.has_output(self, client: ClientId) -> Bool {
  not @clients.at(client).outbox.is_empty()
}

pub fn Village.take_outbox(edit self, client: ClientId) -> Outbox {
  replace(edit @clients.at_to_edit(client).outbox, Outbox.new())
}

pub fn Village.tell(edit self, edit tx: Tx, client: ClientId, lines: Str) {
  edit outbox = @clients.at_to_edit(client).outbox
  if outbox.add_text(lines) { tx.wake_all(output_for(client)) }
}

// Tells a client its last words, after which its connection ends.
fn Village.send_off(edit self, edit tx: Tx, client: ClientId, lines: Str) {
  @tell(edit tx, client, lines)
  @clients.at_to_edit(client).outbox.close()
}

fn Village.tell_party(edit self, edit tx: Tx, party: Party, lines: Str) {
  for client in party.clients() { @tell(edit tx, client, lines) }
}

// Tells a party who has come or gone. That's chatter to all but the client who has come.
fn Village.announce(edit self, edit tx: Tx, party: Party, line: Str, arrival: ClientId? = none) {
  for client in party.clients() {
    if client == arrival {
      @tell(edit tx, client, line)
    } else {
      @pass_on(edit tx, client, line, :notice)
    }
  }
}

// Adds a line of chatter to a client's outbox, unless it has fallen behind.
fn Village.pass_on(edit self, edit tx: Tx, client: ClientId, line: Str, kind: Chatter) {
  claim @differs_only_in_chatter_from(old self)
  claim every other: ClientId {
    other == client or identical(@clients.get(other), (old @clients).get(other))
  }

  edit outbox = @clients.at_to_edit(client).outbox
  if outbox.add_chatter(line, kind) { tx.wake_all(output_for(client)) }
}
