// The state that all connections share: who is connected, which party they're in, and what they
// have yet to be sent. A change runs on a draft, so a command that's refused changes nothing.
part village/games, village/messages, village/party, village/quotas, village/rules
part village/seats, village/talk, village/turns, village/waiting

import rate_limit { Window, WindowLimit }
import shared_state { SharedState, Table, Tx, Visitor }
import tasks
import ./commands { Command, Name }
import ./computer
import ./game { Event, Game, Move, PlayerCount, max_players, min_players }
import ./output { Chatter, Outbox }
import ./seat_key { SeatKey }
import ./story
import ./talk_text
import ./words

const silence_limit = 30m  // This is longer than the wait between a player's turns.

pub shared port Shared = SharedState<Village>

pub type ClientId = Int

data Client {
  outbox: Outbox = Outbox.new(),
  party: Name? = none,
  game_began: MonotonicTime? = none,  // the latest that it was seated at the start of
}

// Apart from the games that wait, a party lasts only while a client is in it. So the listener's
// limit on clients limits both tables.
pub type Village {
  clients: Table<ClientId, Client> = Table(),
  parties: Table<Name, Party> = Table(),
  waiting_games: Size = 0,  // how many parties are deserted, as `keep` and `forget` count them
  next_client: ClientId = 0,
}

// Why a command wasn't carried out, in words for the player who gave it.
pub data Refused { reason: Text }

fn Village.visit_tables(edit self, edit visitor: Visitor) {
  @clients.visit(edit visitor)
  @parties.visit(edit visitor)
}

pub fn new() -> SharedState<Village> { shared_state.new(Village {}, Village.visit_tables) }

// Returns when a client that sends no more lines will have been silent for too long. Waiting for a
// game isn't silence, so the count begins again when one starts.
pub fn Village.silence_deadline(self, client: ClientId, last_line: MonotonicTime) -> MonotonicTime {
  claim if @clients.get(client)?.game_began is some(began) and began > last_line {
    result == began + 30m
  } else {
    result == last_line + 30m
  }

  max(last_line, @clients.at(client).game_began else last_line) + silence_limit
}

pub fn Village.connect(edit self, edit tx: Tx) -> ClientId {
  client = @next_client
  @next_client += 1
  @clients.put(client, Client {})
  @tell(edit tx, client, words.welcome)
  client
}

// It's safe to call this twice, as a cleanup may.
pub fn Village.disconnect(edit self, edit tx: Tx, client: ClientId) {
  claim @respects_games_of(old self, client, :leave)
  claim Village.tell never called

  if @clients.get(client)?.party is some(party_name) { @leave(edit tx, client, party_name) }
  @clients.remove(client)
}

pub fn Village.obey(edit self, edit tx: Tx, client: ClientId, command: Command) fails Refused {
  // A client plays, talks and looks only as itself, and what it sees is sent to nobody else.
  claim before Village.say(_, _, speaker, _) { speaker == client }
  claim before Village.play(_, _, mover, _) { mover == client }
  claim before Party.look(_, viewer) { viewer == client }
  claim before Village.tell(_, _, reader, _) { Party.look never called or reader == client }

  // What `tell` sends can pile up and end a connection. So only a game's news is sent that way to
  // anyone else, apart from the goodbye to a connection whose seat is taken with its key.
  claim before Village.tell(_, _, reader, _) {
    reader == client
      or command is :start | :move(_)
      or (command is :rejoin(name, key)
        and (old @parties).get(name) is some(party)
        and party.players.any(player => player.client() == reader and player.has_key(key)))
  }

  // A client that has been told goodbye couldn't hear the answer, so it can change nothing more.
  claim if (old @clients).get(client)?.outbox.is_last == true { identical(self, old self) }

  claim @respects_games_of(old self, client, command)
  claim if command is :say(_) { @differs_only_in_chatter_from(old self) }

  if @clients.at(client).outbox.is_last { return }
  match command {
    :join(party_name, name) => @join(edit tx, client, party_name, name)
    :rejoin(party_name, key) => @rejoin(edit tx, client, party_name, key)
    :leave => {
      @leave(edit tx, client, @party_of(client))
      @tell(edit tx, client, "You leave the party.")
    }
    :invite(name) => @seat_player(edit tx, @party_of(client), Player { name, person: none })
    :dismiss(name) => @dismiss(edit tx, @party_of(client), name)
    :start => @start(edit tx, @party_of(client))
    :move(move) => @play(edit tx, client, move)
    :say(text) => @say(edit tx, client, text)
    :look => @tell(edit tx, client, @parties.at(@party_of(client)).look(client))
    :rules => @tell(edit tx, client, words.rules)
    :help => @tell(edit tx, client, words.help)
    :quit => {
      // The minute to rejoin starts now, however long the goodbye takes to send.
      if @clients.at(client).party is some(party_name) { @leave(edit tx, client, party_name) }
      @send_off(edit tx, client, "Goodbye.")
    }
  }
}

fn Village.party_of(self, client: ClientId) -> Name {
  @clients.at(client).party else fail Refused { reason: "Join a party first." }
}
