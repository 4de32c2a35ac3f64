# Notes

## Open questions about the spec
None.

## What must always hold
1. A bundle stays on exactly as long as some chain of ties connects it to the dancer.
2. Every bundle is worn, held by one player or lying in the street. None vanishes or comes back.
3. I'm shown only the ties that I made or uncovered.
4. I'm charged only for a loss that I caused, and every loss is charged once.
5. Straw that I've banked stays mine, and nobody else can make my move.
6. A game always reaches its end, even if someone stalls or walks away.
7. Nobody else is shown the key to my seat, and nobody can take my seat without it.
8. Which knots will be strained is left to chance, afresh in each game.
9. Nobody can get me cut off, or put off my cut-off for silence, by flooding me with notices or talk.
10. I don't lose a turn until I've had its two minutes, or have been away for a whole minute.
11. No turn outlasts two minutes, however its player comes and goes.
12. What I'm told of falls, charges, knots and scores is what really happened.
13. A computer can't cheat. It never peeks at a tie that its seat doesn't know, or at which knots
    chance will strain, not even by trying a move on a copy of the bear.
14. A computer never holds up a game.
15. No party lasts beyond a minute with no person connected to it.
16. What I say is heard only in my party, and only under my own name.
17. Talking never changes a game, or the time that anyone has for a turn.
18. While I'm connected, I miss nothing of the game itself, however far behind I am.

## Other rules
- Each player dresses eight bundles, two in each layer. The layers are worth 7, 6, 5 and 4. The
  innermost is tied to the dancer without asking, and no other bundle can be.
- A tie holds both ways, so a later bundle can hold on an earlier one that it was tied to.
- The bear dances before each door and once after the last. A dance strains a quarter of the knots,
  rounded up. A strained knot works loose, or snaps if it was loose already.
- A loss in a dance is charged to whoever last tied the knot that gave way, even if someone else had
  plucked the bundle's other support. If several knots snap, they go oldest first, and a bundle is
  charged to the knot that held it last. A knot is as old as its bundle, even once it's retied, and
  of a bundle's two knots, the one to the earlier bundle goes first.
- A pluck undoes all of the bundle's ties. Every pluck after a turn's first also strains a random
  knot, unless it drops straw or leaves the bear bare.
- The game ends as soon as the bear is bare, and level scores share the win.
- Chance comes from an ordinary generator with a 64-bit seed, and not from a cryptographic one.
- A spilled handful lies in the street, and is charged like any other loss.
- Everyone sees that a bundle is loose when a knot that was made for it is, but not where that leads.
- Everyone hears what falls and who is charged, and may guess at ties from that and from what sags.
- Once you know a tie, you see whether it's loose and whose knot it is, and hear when it snaps. Ties
  aren't revealed at the end of a game.
- Players move in the order that they joined. Whoever went first goes last in the party's next game.
- A turn is forfeited two minutes after it began. If its player is away, it's forfeited sooner, once
  both 15 seconds have passed since it began and 60 seconds since they last left. A forfeit may come
  up to a second late. The server then ties their remaining bundles to one random bundle each, or
  keeps their handful.
- Typing `leave` or `quit` and losing the connection all count as leaving. A player who rejoins has
  what remains of the two minutes. Leaving again starts a new 60 seconds, but adds nothing to those.
- A player who leaves a game keeps their seat and score until it ends. Rejoining ends the seat's
  earlier connection.
- A game with no person connected waits until 60 seconds after the last one left. Its party is then
  forgotten, up to a second late. Any rejoin ends the wait, unless it's refused. Meanwhile computers
  play, turns are forfeited and joins are refused, and if the game ends, the party is forgotten then.
- At most 1,000 games wait at a time. While that many do, another is forgotten at once. The places
  are first come, first served, with no share for a connection or an address.
- Between games, a party is forgotten as soon as its last person leaves, whatever computers it has.
- A key lasts for as long as its player has a seat in the party, so it's the same in the next game,
  and anyone who has seen it can take the seat then.
- Parties aren't listed, and anyone who knows a party's name may join it between games.
- A party takes 20 joins in ten seconds, and each seat takes 20 rejoins. Any more are refused until
  there's room.
- `invite` seats a computer last, is announced as a join is, and counts as one of the 20 joins. It's
  refused if a game is on, the party has five players, the name is taken or the joins are used up,
  in that order. Between games, anyone in the party may `dismiss` any of its computers.
- When a person joins a party of five between games, the computer that's last in the order gives way.
  Its name still counts as taken, and a join that's refused removes nobody.
- A computer has " (computer)" after its name in the list after a join, in "Waiting to start" and in
  the order of play, and nowhere else.
- Computers count toward the three to five players, stay for the next game and move round in the
  order. They have no key, and are never away.
- A computer moves under a person's rules and charges, and the others are told of it in the same
  words. It finishes its turn within two seconds, unless the server is nearly full, and the next
  person has their full two minutes. Where it ties its bundles varies by chance from game to game.
- A computer never plucks the top row's last bundle while any other is worn. For that, it doesn't count
  a top-row bundle of its own whose knot to the dancer has snapped.
- A name is a letter and then letters, digits or hyphens, up to 16 in all. Case is ignored.
  A `join`, `invite` or `dismiss` with anything else for a name isn't a command.
- `say TEXT` sends "NAME says: TEXT" to everyone who's connected to the party, at any time, with no
  board or prompt after it. It isn't kept for those who are away. Spaces and tabs at TEXT's ends are
  dropped, and each run of them inside it becomes one space. U+00A0, U+1680, U+2000 to U+200A,
  U+2028, U+2029, U+202F, U+205F and U+3000 count as spaces in TEXT, but don't end the word `say`.
- `say` is refused outside a party, with no text, or with a control character other than a tab
  (U+0000 to U+001F or U+007F to U+009F) or one that turns text round (U+202A to U+202E or U+2066 to
  U+2069), in that order. Only the speaker hears of that.
- Each seat may say five lines in any ten seconds, and each party 25. Rejoining renews neither, and
  a join between games gets a new seat. Any more are refused, after `say`'s other refusals. A refused
  line counts toward neither limit.
- Chatter is talk, and the notices that others have joined, left or come back, with the reminder to
  start that follows another's join. Someone who's far behind misses chatter until they catch up, and
  isn't told. That's when their connection is full, and 16 KB more is waiting to be sent.
  They're still sent everything else, including the notice of their own join or rejoin.
- Chatter never counts as output that piles up. While a connection is full, its lines are still acted
  on, until 64 KB of other output is waiting too. Then they wait until that has been sent, and the
  connection is closed if it can't be sent anything for a minute. It gets 30 minutes instead once it
  has been sent talk, or over 64 KB of notices.
- A mistake gets a line that begins with `!`, and the connection stays open. It's closed after a
  wrong key, a line of over 256 bytes, 30 minutes of silence, or a further 64 KB of output piling
  up. Once a client has been told goodbye, the rest of its lines are ignored.
- Silence counts from the later of a client's last line and the start of the latest game in which
  they were seated. A blank or refused line counts, and an unfinished one doesn't. Nothing else that
  the others do, or that the server sends, restarts it. The seat goes on time, whether or not the
  goodbye can be sent.
