// What players say to their party.
part of village

fn Village.say(edit self, edit tx: Tx, client: ClientId, text: Str) {
  claim @differs_only_in_chatter_from(old self)

  // It goes only to the speaker's party, under the name of the speaker's own seat.
  claim before Village.pass_on(_, _, listener, line, _) {
    (old @clients).get(client)?.party is some(name)
      and (old @parties).get(name) is some(own)
      and own.players.any(player => player.client() == listener)
      and any player in own.players {
        player.client() == client and line == "{player.name} says: {text}"
      }
  }

  // It's refused just for these reasons, and then nobody hears it.
  claim fails
    == ((old @clients).get(client)?.party is none
      or text == ""
      or (any c in text.char_list() { is_unplain(Int(c)) })
      or spend failed _)
  claim if fails { Village.pass_on never called }

  party_name = @party_of(client)
  if text.is_empty() { fail Refused { reason: "Say what?" } }
  if not talk_text.is_plain(text) { fail Refused { reason: "Use plain text only." } }

  var party = copy @parties.at(party_name)
  seat = party.seat_of(client)
  spend(:seat_talk, edit party.person_at(seat).talk)
  spend(:party_talk, edit party.talk)

  line = "{party.players[seat].name} says: {text}"
  for listener in party.clients() { @pass_on(edit tx, listener, line, :talk) }
  @keep(party_name, party)
}
