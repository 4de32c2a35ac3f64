// How long a party is kept. With nobody connected, only a game waits, and only for a minute.
part of village

const time_to_rejoin = 60s
const max_waiting_games = 1000

// Stores a party that has changed. One that's deserted is forgotten instead, unless it has a game
// and there's room for that to wait.
fn Village.keep(edit self, party_name: Name, take party: Party) {
  spec has_person = any player in (old party).players { player.client() is not none }
  spec may_wait = (old party).game is not none
    and ((old self).is_waiting(party_name) or old @waiting_games < 1000)
  claim @parties.has(party_name) == (has_person or may_wait)
  claim @waiting_games <= max(old @waiting_games, 1000)
  claim if @parties.get(party_name) is some(kept) { identical(kept, old party) }
  claim every name: Name {
    name == party_name or identical(@parties.get(name), (old @parties).get(name))
  }

  was_waiting = @is_waiting(party_name)
  if party.is_deserted() {
    has_room = was_waiting or @waiting_games < max_waiting_games
    if party.game is none or not has_room { return @forget(party_name) }
    if not was_waiting { @waiting_games += 1 }
  } else if was_waiting {
    @waiting_games -= 1
  }

  @parties.put(party_name, party)
}

fn Village.forget(edit self, party_name: Name) {
  if @is_waiting(party_name) { @waiting_games -= 1 }
  @parties.remove(party_name)
}

// Returns the parties whose games have waited for long enough.
pub fn Village.abandoned_parties(self, now: MonotonicTime) -> List<Name> {
  @parties.keys_where((_, party) => party.is_abandoned(now))
}

// Forgets the party, if it's still abandoned.
pub fn Village.stop_waiting(edit self, party_name: Name, now: MonotonicTime) {
  // A party goes just when each of its people has been away for a minute, and no other party does.
  claim if (old @parties).get(party_name) is some(party) {
    @parties.has(party_name) == any seat, player in party.players {
      player.person is not none and not party.is_away_for(60s, seat, now)
    }
  }

  claim every name: Name {
    name == party_name or @parties.has(name) == (old @parties).has(name)
  }

  if @parties.get(party_name)?.is_abandoned(now) == true { @forget(party_name) }
}

fn Village.is_waiting(self, party_name: Name) -> Bool {
  @parties.get(party_name) is some(party) and party.is_deserted()
}

fn Party.is_deserted(self) -> Bool { @players.all(player => player.client() is none) }

// Whether every person has gone, and has had their time to rejoin.
fn Party.is_abandoned(self, now: MonotonicTime) -> Bool {
  @is_deserted()
    and not @players.any(
      player => player.person?.last_left is some(left) and now - left < time_to_rejoin
    )
}
