// The terms in which the village's claims are stated. They avoid the code's constants, so that one
// slip can't change both.
part of village

// This is all that a client's command may do to any game that's under way, in any party.
spec fn Village.respects_games_of(
  self,
  before: Village,
  client: ClientId,
  command: Command,
) -> Bool {
  every name: Name {
    if before.parties.get(name) is some(party) and party.game is some(play) {
      is_own_move = command is :move(_) and party.seats(client, play.turn % play.players)
      match @parties.get(name) {
        none => before.waiting_games >= 1000
          and every player in party.players { player.client() is none or player.client() == client }
        some(after) => (is_own_move or identical(after.game, party.game))
          and (after.game is none or after.keeps_seats_of(party, client, command))
          and (after.game?.turn != play.turn or after.turn_began == party.turn_began)
      }
    }
  }
}

// No party with a game has changed at all.
spec fn Village.leaves_games_of(self, before: Village) -> Bool {
  every name: Name {
    if before.parties.get(name) is some(party) and party.game is not none {
      @parties.get(name) is some(after) and identical(after, party)
    }
  }
}

// Every seat has the same name, key and client as before, except that this client may have given up
// its own, or taken one with its key. Nobody else's minute to rejoin has changed.
spec fn Party.keeps_seats_of(self, before: Party, client: ClientId, command: Command) -> Bool {
  @players.size == before.players.size and every seat, player in before.players {
    after = @players[seat]
    after.name == player.name
      and identical(after.person?.key, player.person?.key)
      and (after.person?.last_left == player.person?.last_left or player.client() == client)
      and (after.client() == player.client()
        or (player.client() == client and after.client() is none)
        or (after.client() == client and command is :rejoin(_, key) and player.has_key(key)))
  }
}

spec fn Party.seats(self, client: ClientId, seat: Int) -> Bool {
  0 <= seat < @players.size and @players[seat].client() == client
}

spec fn Party.is_away_for(self, time: Duration, seat: Int, now: MonotonicTime) -> Bool {
  0 <= seat < @players.size
    and @players[seat].client() is none
    and @players[seat].person?.last_left is some(left)
    and now - left >= time
}

// No game, seat or clock has changed, and nobody has been sent anything else or told goodbye.
spec fn Village.differs_only_in_chatter_from(self, before: Village) -> Bool {
  (every name: Name {
    match before.parties.get(name) {
      none => not @parties.has(name)
      some(was) => @parties.get(name) is some(now) and now.differs_only_in_talk_from(was)
    }
  })
    and @waiting_games == before.waiting_games
    and every client: ClientId {
      if before.clients.get(client) is some(was) {
        @clients.get(client) is some(now)
          and now.party == was.party
          and now.game_began == was.game_began
          and now.outbox.text == was.outbox.text
          and now.outbox.is_last == was.outbox.is_last
      }
    }
}

// Only the counts of talk have changed.
spec fn Party.differs_only_in_talk_from(self, before: Party) -> Bool {
  identical(self, Party { ..before, players: @players, talk: @talk })
    and @players.size == before.players.size
    and every seat, player in before.players {
      @players[seat].name == player.name and match player.person {
        none => @players[seat].person is none
        some(was) =>
          @players[seat].person is some(now) and identical(now, Person { ..was, talk: now.talk })
      }
    }
}

// The control characters, and those that change the direction of the text after them.
spec fn is_unplain(code: Int) -> Bool {
  code < 32 or 127 <= code < 160 or 0x202a <= code <= 0x202e or 0x2066 <= code <= 0x2069
}
