// What the tests in village/ share.
import ./seat_key { key_in }

// A village with a party called oak, for tests to play in without a server. There's a client for
// each seat, and then the outsiders. `keys` has those that were given as its first game started.
type World { state: Village, clients: List<ClientId>, keys: List<Text> = [] }

// A position in a world's list of clients, or in oak's seats.
type Who = Int where 0 <= it < 6

// What a client does.
type Act =
  | send(Command)
  | join            // It joins oak under its own name.
  | play            // It tries a tie and a stop, of which the game allows one at most.
  | play_alone      // It starts a game with two computers, in elm unless it's in oak.
  | come_back       // It rejoins with its own key.
  | take_seat(Who)  // It rejoins with the key that this seat has now.
  | drop            // It loses its connection, and makes a new one.
  | stall           // It does nothing for so long that the timer acts.

// Returns a world whose game has just started, with the given seed. The first player invites those
// in `computers`, whose clients stay outside.
fn World.new(players: PlayerCount, seed: u32, computers: [Int] = [], outsiders: Size = 1) -> World {
  var state = Village {}, tx = Tx.for_test()
  clients = List.filled_by(players + outsiders, _ => state.connect(edit tx))
  var world = World { state, clients }
  for seat in 0..players {
    if computers.has(seat) { world.send(0, :invite("p{seat}")) } else { world.act(seat, :join) }
  }

  world.send(0, :start)
  world.state.parties.at_to_edit("oak").game = Game.new(players, seed)
  for seat, client in world.clients[..players].list() {
    told = world.state.clients.at(client).outbox.text
    world.keys.push(if computers.has(seat) { "guess" } else { key_in(told, "oak") })
  }

  world
}

fn World.game(self) -> Game? { (try @state.parties.get("oak")).game }

// As in the server, a refused command's draft is dropped, and its client is told why.
fn World.send(edit self, who: Int, command: Command) {
  var draft = copy @state, tx = Tx.for_test()
  draft.obey(edit tx, @clients[who], command) catch refused {
    return @state.tell(edit tx, @clients[who], "! {refused.reason}")
  }

  @state = draft
}

fn World.act(edit self, who: Int, act: Act) {
  match act {
    :send(command) => @send(who, command)
    :join => @send(who, :join("oak", "p{who}"))
    :play => for move in [Move.tie(1, none), :stop] { @send(who, :move(move)) }
    :play_alone => for command in [
      Command.join("elm", "ann"),
      :invite("dot"),
      :invite("eve"),
      :start,
    ] {
      @send(who, command)
    }
    :come_back => @send(who, :rejoin("oak", @keys.get(who) else "guess"))
    :take_seat(seat) => {
      key = (@state.parties.get("oak")?.players else []).get(seat)?.person?.key.expose()
      @send(who, :rejoin("oak", key else "guess"))
    }
    :drop => {
      var tx = Tx.for_test()
      for _ in 0..2 { @state.disconnect(edit tx, @clients[who]) }  // as a cleanup may
      @clients[who] = @state.connect(edit tx)
    }
    :stall => @stall()
  }
}

// In every game, a computer plays if it's its turn, and then a turn is forfeited.
fn World.stall(edit self) {
  var tx = Tx.for_test()
  for party in @state.parties.keys() {
    @state.play_computer(edit tx, party)
    @state.hurry(edit tx, party, Clock.monotonic() + 1h)
  }
}

fn World.take_lines(edit self, who: Int) -> List<Text> {
  @state.take_outbox(@clients[who]).text_with_chatter().lines().map(line => "{line}")
}

// Takes what the viewer and the outsider have been sent. Only the viewer's own key is blanked.
fn World.take_seen(edit self, viewer: Int) -> (Text, Text) {
  sent = @clients.list().map(client => @state.take_outbox(client).text_with_chatter())
  (sent[viewer].replace(@keys[viewer], "KEY"), sent[sent.size - 1])
}

fn Village.forget_abandoned(edit self, now: MonotonicTime) {
  for party in @abandoned_parties(now) { @stop_waiting(party, now) }
}
