// The turns that the timer plays: those that are overdue, and the computers'.
part of village

const turn_limit = 2m
const absent_turn_limit = 15s  // for a player who is away, and has had their time to rejoin

// Returns the parties where the player whose turn it is has run out of time.
pub fn Village.overdue_parties(self, now: MonotonicTime) -> List<Name> {
  @parties.keys_where((_, party) => party.is_overdue(now))
}

// Forfeits the party's turn, if that's still overdue.
pub fn Village.hurry(edit self, edit tx: Tx, party_name: Name, now: MonotonicTime) {
  claim Game.forfeit_turn called
    == ((old @parties).get(party_name) is some(waiting) and waiting.is_overdue(now))

  claim before Village.publish(_, _, told, _, news) {
    last Game.forfeit_turn returned events and identical(news, events[..]) and told == party_name
  }

  party = copy @parties.get(party_name) else return
  if not party.is_overdue(now) { return }

  var play = copy party.game else panic("only a game has turns")
  @tell_party(edit tx, party, "{party.players[play.mover()].name} has run out of time.")
  events = play.forfeit_turn()
  @publish(edit tx, party_name, play, events)
}

fn Party.is_overdue(self, now: MonotonicTime) -> Bool {
  // No turn outlasts two minutes, and it's cut short only for a player who has been away a minute.
  claim if @game is some(play) and @turn_began is some(began) {
    if now - began >= 2m { result } else { not result or @is_away_for(60s, play.mover(), now) }
  }

  // Such a player gets 15 seconds.
  claim if @game is some(play) and @turn_began is some(began) {
    if now - began < 15s { not result } else { result or not @is_away_for(60s, play.mover(), now) }
  }

  play = @game else return false
  began = @turn_began else panic("a game is stored along with its turn's start")
  if now - began >= turn_limit { return true }

  mover = @players[play.mover()].person else return false
  if mover.client is not none { return false }
  left = mover.last_left else panic("a seat is emptied only by leaving it")
  now - began >= absent_turn_limit and now - left >= time_to_rejoin
}

// Returns the parties where it's a computer's turn.
pub fn Village.parties_awaiting_computers(self) -> List<Name> {
  @parties.keys_where((_, party) => party.awaits_computer())
}

// Plays the party's turn, if that's still a computer's.
pub fn Village.play_computer(edit self, edit tx: Tx, party_name: Name) {
  // It moves for a computer whenever it's that one's turn, and never for a person.
  claim computer.take_turn called
    == ((old @parties).get(party_name) is some(own)
      and own.game is some(stored)
      and own.players.get(stored.turn % stored.players) is some(mover)
      and mover.person is none)

  // The computer's luck is drawn for this turn alone.
  claim before computer.take_turn(played, seed) {
    last Random.bytes(8) returned bytes
      and seed == bytes.load_le64(0)
      and (old @parties).get(party_name)?.game is some(stored)
      and identical(played, stored)
  }

  claim never uses Village.tell except [Village.publish]
  claim before Village.publish(_, _, told, _, news) {
    last computer.take_turn returned events and identical(news, events[..]) and told == party_name
  }

  party = @parties.get(party_name) else return
  if not party.awaits_computer() { return }

  var play = copy party.game else panic("only a game has turns")
  events = computer.take_turn(edit play, Random.bytes(8).load_le64(0))
  @publish(edit tx, party_name, play, events)
}

fn Party.awaits_computer(self) -> Bool {
  @game is some(play) and @players[play.mover()].is_computer()
}
