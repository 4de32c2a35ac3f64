// How people and computers take their seats in a party, and give them up.
part of village

fn Village.join(edit self, edit tx: Tx, client: ClientId, party_name: Name, name: Name) {
  claim @leaves_games_of(old self)

  // Each player gets a new key of their own.
  claim if succeeds {
    last SeatKey.new returned key
      and @parties.get(party_name)?.players.last()?.person is some(person)
      and person.client == client
      and identical(person.key, key)
  }

  if @clients.at(client).party is not none { fail Refused { reason: "Leave your party first." } }

  @seat_player(edit tx, party_name, Player { name, person: Person { key: SeatKey.new(), client } })
  @clients.at_to_edit(client).party = party_name
}

// Seats a person or a computer last in the party. If it's full, a computer gives way to a person.
fn Village.seat_player(edit self, edit tx: Tx, party_name: Name, newcomer: Player) {
  claim if succeeds and newcomer.client() is not none {
    @parties.get(party_name)?.players.last() is some(player) and identical(player, newcomer)
  }

  claim @leaves_games_of(old self)

  var party = @parties.get(party_name) else Party {}
  party.refuse_during_game()
  is_full = party.players.size == max_players
  spare_seat = party.players.find_last_where(player => player.is_computer())
  if is_full and (newcomer.is_computer() or spare_seat is none) {
    fail Refused { reason: "That party is full." }
  }

  if party.players.any(player => player.name == newcomer.name) {
    fail Refused { reason: "Someone in that party has that name." }
  }

  spend(:party_joins, edit party.joins)
  if is_full and spare_seat is some(seat) { @unseat(edit tx, edit party, seat) }
  party.players.push(newcomer)
  arrival = newcomer.client()
  @announce(edit tx, party, "{newcomer.name} joins {party_name}: {party.roster()}.", arrival)
  if party.players.size >= min_players {
    @announce(edit tx, party, "Anyone may type \"start\".", arrival)
  }

  @keep(party_name, party)
}

fn Village.dismiss(edit self, edit tx: Tx, party_name: Name, name: Name) {
  claim @leaves_games_of(old self)

  var party = copy @parties.at(party_name)
  party.refuse_during_game()
  seat = party.players.find_where(player => player.is_computer() and player.name == name)
    else fail Refused { reason: "No computer in your party has that name." }

  @unseat(edit tx, edit party, seat)
  @keep(party_name, party)
}

fn Village.rejoin(edit self, edit tx: Tx, client: ClientId, party_name: Name, key: Str) {
  // The only seat that can change hands is one whose key was given.
  claim if (old @parties).get(party_name) is some(before) {
    @parties.get(party_name) is some(after)
      and after.players.size == before.players.size
      and every seat, player in before.players {
        identical(after.players[seat], player)
          or (player.has_key(key) and after.seats(client, seat))
      }
  }

  // Without a key, nothing of the party is shown. With one, a rejoin that isn't refused gets in.
  claim before Party.look(party, _) {
    any player in party.players { player.has_key(key) }
  }

  claim if succeeds
      and (old @parties).get(party_name) is some(before)
      and before.players.any(player => player.has_key(key)) {
    Party.look called
  }

  if @clients.at(client).party is not none { fail Refused { reason: "Leave your party first." } }

  var party = @parties.get(party_name) else Party {}
  seat = party.players.find_where(player => player.has_key(key))
    else return @send_off(edit tx, client, "No seat has that key. Goodbye.")

  edit person = party.person_at(seat)
  spend(:seat_rejoins, edit person.rejoins)

  // The server may not have noticed yet that the old connection is dead.
  if replace(edit person.client, client) is some(earlier) {
    @clients.at_to_edit(earlier).party = none
    @send_off(edit tx, earlier, "You've rejoined from somewhere else. Goodbye.")
  }

  @clients.at_to_edit(client).party = party_name
  @announce(edit tx, party, "{party.players[seat].name} is back.", client)
  @tell(edit tx, client, party.look(client))
  @keep(party_name, party)
}

fn Village.leave(edit self, edit tx: Tx, client: ClientId, party_name: Name) {
  claim @respects_games_of(old self, client, :leave)

  // Each time that a player leaves a game, their minute to rejoin starts afresh.
  claim if (old @parties).get(party_name) is some(before)
      and before.game is not none
      and @parties.get(party_name) is some(after) {
    last Clock.monotonic returned now
      and after.players.size == before.players.size
      and every seat, player in after.players {
        identical(player, before.players[seat]) or player.person?.last_left == now
      }
  }

  var party = copy @parties.at(party_name)
  @clients.at_to_edit(client).party = none
  @unseat(edit tx, edit party, party.seat_of(client))

  // This step keeps the proof of the first claim quick.
  prove if (old @parties).get(party_name) is some(before) and before.game is not none {
    party.keeps_seats_of(before, client, :leave)
  }

  @keep(party_name, party)
}

// Between games, the seat goes with its player. During one, it's kept for them to rejoin.
fn Village.unseat(edit self, edit tx: Tx, edit party: Party, seat: Int) {
  notice = "{party.players[seat].name} leaves."
  if party.game is none {
    _ = party.players.remove(seat)
  } else {
    edit person = party.person_at(seat)
    person.last_left = Clock.monotonic()
    person.client = none
  }

  @announce(edit tx, party, notice)
}

fn Party.refuse_during_game(self) {
  if @game is not none {
    fail Refused { reason: "That party is in the middle of a game." }
  }
}
