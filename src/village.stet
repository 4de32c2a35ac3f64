// The state that all connections share: who is connected, which party they're in, and what they
// have yet to be sent. A change runs on a draft, so a command that's refused changes nothing.
part village/games, village/party, village/rules, village/seats, village/talk, village/waiting

import rate_limit { Window, WindowLimit }
import shared_state { SharedState, Table, Tx, Visitor }
import tasks
import ./commands { Command, Name }
import ./computer
import ./game { Event, Game, Move, PlayerCount, max_players, min_players }
import ./seat_key { SeatKey }
import ./story
import ./words

pub const max_outbox_size = 64 << 10   // A client that falls further behind is disconnected.
pub const max_chatter_size = 16 << 10  // A client that has this much waiting misses any more.
const turn_limit = 2m
const absent_turn_limit = 15s  // for a player who is away, and has had their time to rejoin
pub const silence_limit = 30m  // This is longer than the wait between a player's turns.
const output_added = tasks.Notify.new()

pub shared port Shared = SharedState<Village>

pub type ClientId = Int

// If `is_last` is set, the connection ends once this has been sent. Chatter is talk, and notices of
// others who come and go. It waits apart from the rest, since anyone can keep making it, and it
// mustn't get a slow reader cut off.
pub data Outbox {
  text: Text = "",
  chatter: Text = "",
  chatter_places: List<Size> = [],  // where in `text` each line of `chatter` belongs
  has_talk: Bool = false,
  is_last: Bool = false,
}

pub fn Outbox.text_with_chatter(self) -> Text {
  var merged = "", done = 0
  for index, line in @chatter.lines() {
    place = @chatter_places[index]
    merged.add("{@text[done..place]}{line}\n")
    done = place
  }

  merged + @text[done..]
}

type Chatter = talk | notice

data Client {
  outbox: Outbox = Outbox {},
  party: Name? = none,
  game_began: MonotonicTime? = none,  // the latest that it was seated at the start of
}

// Apart from the games that wait, a party lasts only while a client is in it. So the listener's
// limit on clients limits both tables.
pub type Village {
  clients: Table<ClientId, Client> = Table(),
  parties: Table<Name, Party> = Table(),
  waiting_games: Size = 0,  // how many parties are deserted, as `keep` and `forget` count them
  next_client: ClientId = 0,
}

// Why a command wasn't carried out, in words for the player who gave it.
pub data Refused { reason: Text }

fn Village.visit_tables(edit self, edit visitor: Visitor) {
  @clients.visit(edit visitor)
  @parties.visit(edit visitor)
}

pub fn new() -> SharedState<Village> { shared_state.new(Village {}, Village.visit_tables) }

// This is woken whenever something is added to the client's outbox.
pub fn output_for(client: ClientId) -> tasks.Notify { output_added.derive(client) }

pub fn Village.has_output(self, client: ClientId) -> Bool {
  outbox = @clients.at(client).outbox
  outbox.text != "" or outbox.chatter != ""
}

// Returns when a client that sends no more lines will have been silent for too long. Waiting for a
// game isn't silence, so the count begins again when one starts.
pub fn Village.silence_deadline(self, client: ClientId, last_line: MonotonicTime) -> MonotonicTime {
  claim if @clients.get(client)?.game_began is some(began) and began > last_line {
    result == began + 30m
  } else {
    result == last_line + 30m
  }

  max(last_line, @clients.at(client).game_began else last_line) + silence_limit
}

pub fn Village.take_outbox(edit self, client: ClientId) -> Outbox {
  replace(edit @clients.at_to_edit(client).outbox, Outbox {})
}

pub fn Village.tell(edit self, edit tx: Tx, client: ClientId, lines: Str) {
  edit outbox = @clients.at_to_edit(client).outbox
  if outbox.is_last { return }
  outbox.is_last = outbox.text.size + lines.size > max_outbox_size
  outbox.text.add(if outbox.is_last { "You fell too far behind. Goodbye.\n" } else { "{lines}\n" })
  tx.wake_all(output_for(client))
}

// Tells a client its last words, after which its connection ends.
fn Village.send_off(edit self, edit tx: Tx, client: ClientId, lines: Str) {
  @tell(edit tx, client, lines)
  @clients.at_to_edit(client).outbox.is_last = true
}

fn Village.tell_party(edit self, edit tx: Tx, party: Party, lines: Str) {
  for client in party.clients() { @tell(edit tx, client, lines) }
}

// Tells a party who has come or gone. That's chatter to all but the client who has come.
fn Village.announce(edit self, edit tx: Tx, party: Party, line: Str, arrival: ClientId? = none) {
  for client in party.clients() {
    if client == arrival {
      @tell(edit tx, client, line)
    } else {
      @pass_on(edit tx, client, line, :notice)
    }
  }
}

// Adds a line of chatter to a client's outbox, unless it has fallen behind.
fn Village.pass_on(edit self, edit tx: Tx, client: ClientId, line: Str, kind: Chatter) {
  claim @differs_only_in_chatter_from(old self)
  claim every other: ClientId {
    other == client or identical(@clients.get(other), (old @clients).get(other))
  }

  edit outbox = @clients.at_to_edit(client).outbox
  if outbox.is_last or outbox.chatter.size + line.size >= max_chatter_size { return }
  outbox.chatter.add("{line}\n")
  outbox.chatter_places.push(outbox.text.size)
  if kind is :talk { outbox.has_talk = true }
  tx.wake_all(output_for(client))
}

pub fn Village.connect(edit self, edit tx: Tx) -> ClientId {
  client = @next_client
  @next_client += 1
  @clients.put(client, Client {})
  @tell(edit tx, client, words.welcome)
  client
}

// It's safe to call this twice, as a cleanup may.
pub fn Village.disconnect(edit self, edit tx: Tx, client: ClientId) {
  claim @respects_games_of(old self, client, :leave)
  claim Village.tell never called

  if @clients.get(client)?.party is some(party_name) { @leave(edit tx, client, party_name) }
  @clients.remove(client)
}

pub fn Village.obey(edit self, edit tx: Tx, client: ClientId, command: Command) fails Refused {
  // A client plays, talks and looks only as itself, and what it sees is sent to nobody else.
  claim before Village.say(_, _, speaker, _) { speaker == client }
  claim before Village.play(_, _, mover, _) { mover == client }
  claim before Party.look(_, viewer) { viewer == client }
  claim before Village.tell(_, _, reader, _) { Party.look never called or reader == client }

  // What `tell` sends can pile up and end a connection. So only a game's news is sent that way to
  // anyone else, apart from the goodbye to a connection whose seat is taken with its key.
  claim before Village.tell(_, _, reader, _) {
    reader == client
      or command is :start | :move(_)
      or (command is :rejoin(name, key)
        and (old @parties).get(name) is some(party)
        and party.players.any(player => player.client() == reader and player.has_key(key)))
  }

  // A client that has been told goodbye couldn't hear the answer, so it can change nothing more.
  claim if (old @clients).get(client)?.outbox.is_last == true { identical(self, old self) }

  claim @respects_games_of(old self, client, command)
  claim if command is :say(_) { @differs_only_in_chatter_from(old self) }

  if @clients.at(client).outbox.is_last { return }
  match command {
    :join(party_name, name) => @join(edit tx, client, party_name, name)
    :rejoin(party_name, key) => @rejoin(edit tx, client, party_name, key)
    :leave => {
      @leave(edit tx, client, @party_of(client))
      @tell(edit tx, client, "You leave the party.")
    }
    :invite(name) => @seat_player(edit tx, @party_of(client), Player { name, person: none })
    :dismiss(name) => @dismiss(edit tx, @party_of(client), name)
    :start => @start(edit tx, @party_of(client))
    :move(move) => @play(edit tx, client, move)
    :say(text) => @say(edit tx, client, text)
    :look => @tell(edit tx, client, @parties.at(@party_of(client)).look(client))
    :rules => @tell(edit tx, client, words.rules)
    :help => @tell(edit tx, client, words.help)
    :quit => {
      // The minute to rejoin starts now, however long the goodbye takes to send.
      if @clients.at(client).party is some(party_name) { @leave(edit tx, client, party_name) }
      @send_off(edit tx, client, "Goodbye.")
    }
  }
}

fn Village.party_of(self, client: ClientId) -> Name {
  @clients.at(client).party else fail Refused { reason: "Join a party first." }
}

// Returns the parties where the player whose turn it is has run out of time.
pub fn Village.overdue_parties(self, now: MonotonicTime) -> List<Name> {
  @parties.keys_where((_, party) => party.is_overdue(now))
}

// Forfeits the party's turn, if that's still overdue.
pub fn Village.hurry(edit self, edit tx: Tx, party_name: Name, now: MonotonicTime) {
  claim Game.forfeit_turn called
    == ((old @parties).get(party_name) is some(waiting) and waiting.is_overdue(now))

  claim before Village.publish(_, _, told, _, news) {
    last Game.forfeit_turn returned events and identical(news, events[..]) and told == party_name
  }

  party = copy @parties.get(party_name) else return
  if not party.is_overdue(now) { return }

  var play = copy party.game else panic("only a game has turns")
  @tell_party(edit tx, party, "{party.players[play.mover()].name} has run out of time.")
  events = play.forfeit_turn()
  @publish(edit tx, party_name, play, events)
}

// Returns the parties where it's a computer's turn.
pub fn Village.parties_awaiting_computers(self) -> List<Name> {
  @parties.keys_where((_, party) => party.awaits_computer())
}

// Plays the party's turn, if that's still a computer's.
pub fn Village.play_computer(edit self, edit tx: Tx, party_name: Name) {
  // It moves for a computer whenever it's that one's turn, and never for a person.
  claim computer.take_turn called
    == ((old @parties).get(party_name) is some(own)
      and own.game is some(stored)
      and own.players.get(stored.turn % stored.players) is some(mover)
      and mover.person is none)

  // The computer's luck is drawn for this turn alone.
  claim before computer.take_turn(played, seed) {
    last Random.bytes(8) returned bytes
      and seed == bytes.load_le64(0)
      and (old @parties).get(party_name)?.game is some(stored)
      and identical(played, stored)
  }

  claim never uses Village.tell except [Village.publish]
  claim before Village.publish(_, _, told, _, news) {
    last computer.take_turn returned events and identical(news, events[..]) and told == party_name
  }

  party = @parties.get(party_name) else return
  if not party.awaits_computer() { return }

  var play = copy party.game else panic("only a game has turns")
  events = computer.take_turn(edit play, Random.bytes(8).load_le64(0))
  @publish(edit tx, party_name, play, events)
}

fn Party.awaits_computer(self) -> Bool {
  @game is some(play) and @players[play.mover()].is_computer()
}

fn Party.is_overdue(self, now: MonotonicTime) -> Bool {
  // No turn outlasts two minutes, and it's cut short only for a player who has been away a minute.
  claim if @game is some(play) and @turn_began is some(began) {
    if now - began >= 2m { result } else { not result or @is_away_for(60s, play.mover(), now) }
  }

  // Such a player gets 15 seconds.
  claim if @game is some(play) and @turn_began is some(began) {
    if now - began < 15s { not result } else { result or not @is_away_for(60s, play.mover(), now) }
  }

  play = @game else return false
  began = @turn_began else panic("a game is stored along with its turn's start")
  if now - began >= turn_limit { return true }

  mover = @players[play.mover()].person else return false
  if mover.client is not none { return false }
  left = mover.last_left else panic("a seat is emptied only by leaving it")
  now - began >= absent_turn_limit and now - left >= time_to_rejoin
}
