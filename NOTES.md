# Notes

## What must always hold
1. A bundle stays on exactly as long as some chain of ties connects it to the dancer.
2. Every bundle is worn, held by one player or lying in the street. None vanishes or comes back.
3. I'm shown only the ties that I made or uncovered, even once the game is over.
4. I'm charged only for a loss that I caused, and every loss is charged once.
5. Straw that I've banked stays mine, and nobody else can make my move.
6. What I'm told of falls, charges, knots and scores is what really happened.
7. Which knots will be strained is left to chance, afresh in each game.
8. Nobody else is shown the key to my seat, and nobody can take my seat without it.
9. A game always reaches its end, even if someone stalls or walks away. No computer holds it up.
10. I don't lose a turn until I've had its two minutes, or have been away for a whole minute. And no
    turn outlasts two minutes, however its player comes and goes.
11. No party lasts beyond a minute with no person connected to it.
12. A computer can't cheat. It never peeks at a tie that its seat doesn't know, or at which knots
    chance will strain, not even by trying a move on a copy of the bear.
13. What I say is heard only in my party, and only under my own name. It never changes a game, or
    the time that anyone has for a turn.
14. While I'm connected, I miss nothing of the game itself, however far behind I am. No flood of
    notices or talk can get me cut off, or put off my cut-off for silence.

## Other rules
### The game
- The bear's four layers are worth 7, 6, 5 and 4. Only the innermost can be tied to the dancer.
- A tie holds both ways, so a later bundle can hold on an earlier one that it was tied to.
- A dance's quarter of the knots is rounded up. If several snap, they go oldest first. A knot is as
  old as its bundle, even once it's retied, and of a bundle's two knots, the one to the earlier bundle
  goes first. The knot that held a bundle last is charged in full, even if someone else had plucked
  the bundle's other support.
- A pluck undoes all of the bundle's ties. It strains no knot if it drops straw or leaves the bear
  bare. A spilled handful lies in the street, and is charged like any other loss.
- Level scores share the win.
- Everyone hears what falls and who is charged. Everyone sees that a bundle is loose when a knot that
  was made for it is, but not where that leads. Once you know a tie, you see whether it's loose and
  whose knot it is, and hear when it snaps.
- Players move in the order that they joined. Whoever went first goes last in the party's next game.

### Parties
- Parties aren't listed. A name is a letter and then letters, digits or hyphens, up to 16 in all. Case
  is ignored. A `join`, `invite` or `dismiss` with anything else for a name isn't a command.
- In any ten seconds, a party takes 20 joins and invitations, and each seat takes 20 rejoins. Any more
  are refused.
- Typing `leave` or `quit` and losing the connection all count as leaving. A player who leaves a game
  keeps their seat, key and score until it ends. Rejoining, in a game or after it, ends the seat's
  earlier connection.
- A turn is forfeited after two minutes, or after 15 seconds once its player has been away for a
  minute since they last left. That may come up to a second late. The server then ties their remaining
  bundles to one random bundle each, or keeps their handful.
- A party with no person connected is forgotten at once, unless it's in a game and fewer than 1,000
  others are waiting. Then it waits until a minute after the last person left, or up to a second more.
  Meanwhile computers play, turns are forfeited and joins are refused. A rejoin that isn't refused
  ends the wait, and if the game ends first, the party is forgotten then.

### Computers
- `invite` seats a computer last, and is announced as a join is. It's refused if a game is on, the
  party has five players, the name is taken or the joins are used up, in that order. Anyone in the
  party may `dismiss` any of its computers.
- When a person joins a party of five between games, the computer that's last in the order gives way.
  Its name still counts as taken, and a join that's refused removes nobody.
- A computer has " (computer)" after its name in the list after a join, in "Waiting to start" and in
  the order of play, and nowhere else.
- Computers stay for the next game, and move round in the order. They have no key, and are never away.
  They're charged as people are and told of in the same words, and use none of the next turn's time.
- A computer reties if no first pluck looks worth 5 points, and one time in ten anyway. In sparing the
  top row's last bundle, it doesn't count one of its own whose knot to the dancer has snapped.

### Talk
- `say TEXT` sends "NAME says: TEXT", with no board or prompt after it. It isn't kept for those who
  are away. Spaces and tabs at TEXT's ends are dropped, and each run of them inside it becomes one
  space. U+00A0, U+1680, U+2000 to U+200A, U+2028, U+2029, U+202F, U+205F and U+3000 count as spaces
  in TEXT, but don't end the word `say`.
- `say` is refused outside a party, with no text, with a control character other than a tab (U+0000 to
  U+001F or U+007F to U+009F) or one that turns text round (U+202A to U+202E or U+2066 to U+2069), or
  if there's too much talk, in that order. Only the speaker hears of that.
- In any ten seconds, a seat may say five lines and a party 25. A refused line counts toward neither
  limit, and rejoining renews neither, but a join between games gets a new seat.

### Connections
- A mistake gets a line that begins with `!`, and the connection stays open. It's closed after a wrong
  key, a line of over 256 bytes or 30 minutes of silence. Once a client has been told goodbye, the
  rest of its lines are ignored.
- Silence counts from the later of a client's last line and the start of the latest game in which they
  were seated, and nothing else restarts it. A blank or refused line counts, and an unfinished one
  doesn't. The seat goes on time, whether or not the goodbye can be sent.
- Chatter is talk, and the notices that others have joined, left or come back, with the reminder to
  start that follows another's join. Someone whose connection is full, with 16 KB more waiting, misses
  chatter until they catch up, and isn't told. They still get the notice of their own join or rejoin.
- Only other output piles up. Once 64 KB of it is waiting behind a full connection, the client's lines
  wait until that has been sent. The connection is closed if a further 64 KB piles up, or if it can't
  be sent anything for a minute. It gets 30 minutes instead once it has been sent talk, or over 64 KB
  of notices.
