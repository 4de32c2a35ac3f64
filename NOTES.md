# Notes

## Open questions about the spec
SPEC.md is a brief, so these were decided here. The owner may want them otherwise.

- **Does a tie hold both ways?** Yes. The spec says "some chain of ties", so a later bundle can hold
  on an earlier one that it was tied to.
- **Who causes a loss in a dance?** Whoever last tied the knot that gave way, even if someone else
  had plucked the bundle's other support. If several knots snap, they go oldest first, and a bundle
  is charged to the knot that held it last. A knot is as old as its bundle, even once it's retied,
  and of a bundle's two knots, the one to the earlier bundle goes first.
- **What stops the first player from safely peeling the bear, newest bundle first?** The spec has
  nothing, so every pluck after a turn's first also strains a random knot.
- **Should a player who is cut off get time to rejoin?** The 15 seconds of an absent player's turn
  count from its start, so one who is cut off later than that forfeits at once. They could count
  from when the player left.
- **Should time spent waiting for a game count as silence?** It does, so someone who waits 28 minutes
  without typing can be disconnected before their first turn, and has to rejoin. The 30 minutes
  could start again with each game.
- **Should each game have new keys?** It doesn't, so anyone who has seen a seat's key can take that
  seat in the party's later games, until its player leaves between games. New keys would stop that,
  but would shut out a player whose connection had died unnoticed just before the start.
- **Does chance need a cryptographic generator?** It has an ordinary one with a 64-bit seed. Whoever
  found the seed could foresee the strains, and the ties made for a player who runs out of time.
  Trying every seed takes centuries on one core, and a game lasts an hour at most. If games are ever
  played for stakes, each draw could come from the system's generator.

## What must always hold
1. A bundle stays on exactly as long as some chain of ties connects it to the dancer.
2. Every bundle is worn, held by one player or lying in the street. None vanishes or comes back.
3. I'm shown only the ties that I made or uncovered.
4. I'm charged only for a loss that I caused, and every loss is charged once.
5. Straw that I've banked stays mine, and nobody else can make my move.
6. A game always reaches its end, even if someone stalls or walks away.
7. Nobody else is shown the key to my seat, and nobody can take my seat without it.
8. Which knots will be strained is left to chance, afresh in each game.
9. Nobody can get me cut off by flooding me with notices.

## Other rules
- Each player dresses eight bundles, two in each layer. The layers are worth 7, 6, 5 and 4. The
  innermost is tied to the dancer without asking, and no other bundle can be.
- The bear dances before each door and once after the last. A dance strains a quarter of the knots,
  rounded up. A strained knot works loose, or snaps if it was loose already.
- A pluck undoes all of the bundle's ties. It strains no knot if it drops straw or leaves the bear
  bare. The game ends as soon as the bear is bare, and level scores share the win.
- A spilled handful lies in the street, and is charged like any other loss.
- Everyone sees that a bundle is loose when a knot that was made for it is, but not where that leads.
- Everyone hears what falls and who is charged, and may guess at ties from that and from what sags.
- Once you know a tie, you see whether it's loose and whose knot it is, and hear when it snaps. Ties
  aren't revealed at the end of a game.
- Players move in the order that they joined. Whoever went first goes last in the party's next game.
- A turn lasts two minutes, or 15 seconds if its player has left. Then the server ties their
  remaining bundles to one random bundle each, or keeps their handful.
- A player who leaves a game keeps their seat and score until it ends. Rejoining ends the seat's
  earlier connection. A party and its game are forgotten once nobody in it is connected.
- A key lasts for as long as its player has a seat in the party, so it's the same in the next game.
- Parties aren't listed, and anyone who knows a party's name may join it between games.
- A party takes 20 joins in ten seconds, and each seat takes 20 rejoins. Any more are refused until
  there's room.
- A name is a letter and then letters, digits or hyphens, up to 16 in all. Case is ignored.
- A mistake gets a line that begins with `!`, and the connection stays open. It's closed after a
  wrong key, a line of over 256 bytes, 30 minutes of silence, or 64 KB of output piling up. Once
  a client has been told goodbye, the rest of its lines are ignored.
