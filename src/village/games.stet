// Starting a party's game, making its people's moves, and telling each seat what it may know.
part of village

fn Village.start(edit self, edit tx: Tx, party_name: Name) {
  claim @leaves_games_of(old self)

  // Each game's chance comes from 64 bits that are drawn for it alone.
  claim before Game.new(_, seed) {
    last Random.bytes(8) returned bytes and seed == bytes.load_le64(0)
  }

  claim before Village.publish(_, _, _, play, _) {
    last Game.new returned fresh and identical(play, fresh)
  }

  // Keys go to the party's players just as they're seated.
  claim before Village.give_key(_, _, _, person) {
    (old @parties).get(party_name) is some(own)
      and any seated in own.players { seated.person is some(holder) and identical(holder, person) }
  }

  var party = copy @parties.at(party_name)
  if party.game is not none { fail Refused { reason: "The game has already started." } }
  count = PlayerCount.of(party.players.size)
    else fail Refused { reason: "A game needs at least {min_players} players." }

  @tell_party(edit tx, party, "*** Time to dress the bear. The order of play is {party.roster()}.")
  for player in party.players {
    if player.person is some(person) { @give_key(edit tx, party_name, person) }
  }

  for client in party.clients() { @clients.at_to_edit(client).game_began = Clock.monotonic() }

  @publish(edit tx, party_name, Game.new(count, Random.bytes(8).load_le64(0)), [])
}

fn Village.give_key(edit self, edit tx: Tx, party_name: Name, person: Person) {
  // A key is sent only to the client that holds its seat.
  claim before SeatKey.expose(key) { identical(key, person.key) }
  claim before Village.tell(_, _, client, _) { person.client == client }

  client = person.client else panic("between games, every person is connected")
  key = person.key.expose()
  @tell(edit tx, client, "  (secret) If you're cut off, type: rejoin {party_name} {key}")
}

fn Village.play(edit self, edit tx: Tx, client: ClientId, move: Move) {
  claim @respects_games_of(old self, client, :move(move))

  // A move is made for the seat that this client holds, in its own party's game.
  claim before Game.play(played, seat, made) {
    made == move
      and (old @clients).get(client)?.party is some(name)
      and (old @parties).get(name) is some(own)
      and own.seats(client, seat)
      and own.game is some(stored)
      and identical(played, stored)
  }

  // That party alone hears of it, and hears just what the game reported.
  claim never uses Village.tell except [Village.publish]
  claim before Village.publish(_, _, told, _, news) {
    last Game.play returned events
      and identical(news, events[..])
      and (old @clients).get(client)?.party == told
  }

  party_name = @party_of(client)
  party = @parties.at(party_name)
  var play = copy party.game else fail Refused { reason: "The game hasn't started." }
  events = play.play(party.seat_of(client), move) catch refusal {
    fail Refused { reason: story.explain(refusal) }
  }

  @publish(edit tx, party_name, play, events)
}

// Stores the game as it now stands, and tells each player their share of what has happened.
fn Village.publish(edit self, edit tx: Tx, party_name: Name, play: Game, events: [Event]) {
  // Each client is sent only the text that was made for its own seat.
  claim before Village.tell(_, _, client, lines) {
    last story.update(viewer: seat) returned text
      and text == lines
      and (old @parties).get(party_name) is some(told)
      and told.seats(client, seat)
  }

  // A turn's two minutes start as it's announced, and the moves in it add nothing to them.
  claim if (old @parties).get(party_name) is some(before)
      and @parties.get(party_name) is some(after) {
    if before.game?.turn == play.turn {
      after.turn_began == before.turn_began
    } else {
      last Clock.monotonic returned now and after.turn_began == now
    }
  }

  var party = copy @parties.at(party_name)
  names = party.names()
  is_new_turn = party.game?.turn != play.turn
  if is_new_turn { party.turn_began = Clock.monotonic() }
  for seat, player in party.players {
    client = player.client() else continue
    @tell(edit tx, client, story.update(play, names, seat, events, is_new_turn))
  }

  if play.stage() is :over { party.finish_game() } else { party.game = play }
  @keep(party_name, party)
}

// Whoever went first will go last in the next game.
fn Party.finish_game(edit self) {
  @game = none
  first = @players.remove(0)
  @players.push(first)
  @players.retain(player => player.is_computer() or player.client() is not none)
}

fn Party.look(self, client: ClientId) -> Text {
  claim before story.overview(_, _, viewer) { @seats(client, viewer) }

  play = @game else return "Waiting to start: {@roster()}."
  story.overview(play, @names(), @seat_of(client))
}
