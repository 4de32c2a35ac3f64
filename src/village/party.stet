// A party and its players, as plain data.
part of village

// A player with no person is a computer.
data Player { name: Name, person: Person? }

// A person who leaves a game keeps the seat, and can take it again with the key. A name isn't
// enough for that, since the seat shows its player's ties.
type Person {
  key: SeatKey,
  client: ClientId?,
  last_left: MonotonicTime? = none,
  rejoins: Window = Window.new(),
  talk: Window = Window.new(),
}
  // The timer relies on this, and a panic there would end the server.
  claim @client is not none or @last_left is not none

// The players are in seat order. A game that's over isn't kept.
data Party {
  players: List<Player> = [],
  game: Game? = none,
  turn_began: MonotonicTime? = none,
  joins: Window = Window.new(),
  talk: Window = Window.new(),
}

fn Party.clients(self) -> List<ClientId> { @players.filter_map(player => player.client()) }

fn Party.names(self) -> List<Text> { @players.map(player => player.name) }

fn Party.roster(self) -> Text {
  @players
    .map(player => "{player.name}{if player.is_computer() { " (computer)" } else { "" }}")
    .join(", ")
}

fn Party.seat_of(self, client: ClientId) -> Int {
  @players.find_where(player => player.client() == client)
    else panic("a client is in its own party")
}

fn Party.person_at(self, seat: Int) -> edit Person {
  edit person = @players[seat].person else panic("a computer has no client and no key")
  person
}

fn Player.is_computer(self) -> Bool { @person is none }

fn Player.client(self) -> ClientId? { @person?.client }

fn Player.has_key(self, key: Str) -> Bool { @person is some(person) and person.key.matches(key) }
