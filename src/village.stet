// The state that all connections share: who is connected, which party they're in, and what they
// have yet to be sent. A change runs on a draft, so a command that's refused changes nothing.
import shared_state { SharedState, Table, Tx, Visitor }
import tasks
import ./commands { Command, Name }
import ./words

const max_players = 5
const max_outbox_size = 64 << 10  // A client that falls further behind than this is disconnected.
const output_added = tasks.Notify.new()

pub shared port Shared = SharedState<Village>

pub type ClientId = Int

// If `is_last` is set, the connection ends once `text` has been sent.
pub data Outbox { text: Text = "", is_last: Bool = false }

data Client { outbox: Outbox = Outbox {}, party: Name? = none }
data Player { name: Name, client: ClientId }
data Party { players: List<Player> = [] }

// A party lasts only while a client is in it, so the listener's limit on clients limits both
// tables.
pub type Village {
  clients: Table<ClientId, Client> = Table(),
  parties: Table<Name, Party> = Table(),
  next_client: ClientId = 0,
}

// Why a command wasn't carried out, in words for the player who gave it.
pub data Refused { reason: Text }

fn Village.visit_tables(edit self, edit visitor: Visitor) {
  @clients.visit(edit visitor)
  @parties.visit(edit visitor)
}

pub fn new() -> SharedState<Village> { shared_state.new(Village {}, Village.visit_tables) }

// This is woken whenever something is added to the client's outbox.
pub fn output_for(client: ClientId) -> tasks.Notify { output_added.derive(client) }

pub fn Village.has_output(self, client: ClientId) -> Bool { @clients.at(client).outbox.text != "" }

pub fn Village.take_outbox(edit self, client: ClientId) -> Outbox {
  replace(edit @clients.at_to_edit(client).outbox, Outbox {})
}

pub fn Village.tell(edit self, edit tx: Tx, client: ClientId, lines: Str) {
  edit outbox = @clients.at_to_edit(client).outbox
  if outbox.is_last { return }
  outbox.is_last = outbox.text.size + lines.size > max_outbox_size
  outbox.text.add(if outbox.is_last { "You fell too far behind. Goodbye.\n" } else { "{lines}\n" })
  tx.wake_all(output_for(client))
}

// Tells a client its last words, after which its connection ends.
fn Village.dismiss(edit self, edit tx: Tx, client: ClientId, lines: Str) {
  @tell(edit tx, client, lines)
  @clients.at_to_edit(client).outbox.is_last = true
}

fn Village.tell_party(edit self, edit tx: Tx, party: Party, lines: Str) {
  for player in party.players { @tell(edit tx, player.client, lines) }
}

pub fn Village.connect(edit self, edit tx: Tx) -> ClientId {
  client = @next_client
  @next_client += 1
  @clients.put(client, Client {})
  @tell(edit tx, client, words.welcome)
  client
}

// It's safe to call this twice, as a cleanup may.
pub fn Village.disconnect(edit self, edit tx: Tx, client: ClientId) {
  if @clients.get(client)?.party is some(party_name) { @leave(edit tx, client, party_name) }
  @clients.remove(client)
}

pub fn Village.obey(edit self, edit tx: Tx, client: ClientId, command: Command) fails Refused {
  match command {
    :join(party_name, name) => @join(edit tx, client, party_name, name)
    :leave => {
      @leave(edit tx, client, @party_of(client))
      @tell(edit tx, client, "You leave the party.")
    }
    :help => @tell(edit tx, client, words.help)
    :quit => @dismiss(edit tx, client, "Goodbye.")
  }
}

fn Village.party_of(self, client: ClientId) -> Name {
  @clients.at(client).party else fail Refused { reason: "Join a party first." }
}

fn Village.join(edit self, edit tx: Tx, client: ClientId, party_name: Name, name: Name) {
  if @clients.at(client).party is not none { fail Refused { reason: "Leave your party first." } }

  var party = @parties.get(party_name) else Party {}
  if party.players.size == max_players { fail Refused { reason: "That party is full." } }
  if party.players.any(player => player.name == name) {
    fail Refused { reason: "Someone in that party has that name." }
  }

  party.players.push(Player { name, client })
  @clients.at_to_edit(client).party = party_name
  @tell_party(edit tx, party, "{name} joins {party_name}: {party.names().join(", ")}.")
  @parties.put(party_name, party)
}

fn Village.leave(edit self, edit tx: Tx, client: ClientId, party_name: Name) {
  var party = copy @parties.at(party_name)
  leaver = party.players.remove(party.seat_of(client))
  @clients.at_to_edit(client).party = none
  @tell_party(edit tx, party, "{leaver.name} leaves.")
  if party.players.is_empty() {
    @parties.remove(party_name)
  } else {
    @parties.put(party_name, party)
  }
}

fn Party.names(self) -> List<Text> { @players.map(player => player.name) }

fn Party.seat_of(self, client: ClientId) -> Int {
  @players.find_where(player => player.client == client) else panic("a client is in its own party")
}
