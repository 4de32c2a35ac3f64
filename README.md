# The Shedding Straw Bear

A push-your-luck game for three to five players, served over TCP. You dress a dancer in bundles of
straw, secretly tying each to earlier ones. Then the bear parades to three doors while you pluck
bundles for points, and you pay for whatever you bring down.

## Running it

    stet build
    tmp/main --listen 127.0.0.1:9000

Each player connects with a plain line client, such as `nc 127.0.0.1 9000`, and joins the same party
under a name of their own, as in `join oak ann`. Once there are three, anyone may type `start`.
Games are kept in memory, and connections aren't encrypted.

| Type | To |
|-|-|
| `tie 3` or `tie 3 5` | put on the next bundle, tied to one or two earlier ones |
| `feel 9` | uncover the ties at a bundle, once in a turn |
| `pluck 9` | add a bundle to your handful. Each pluck after the first strains a random knot |
| `stop` | keep your handful and end your turn. If anything falls before that, you spill it |
| `retie 9` | tighten a loose bundle for 5 points, in place of plucking. Its loose knots become yours |
| `look` | see the bear, the ties that you know, and the scores |
| `rejoin oak KEY` | take your seat again, with the key that you were given at the start |
| `rules`, `help`, `leave`, `quit` | |

You score the worth of the bundles that you hold, and lose a point for each that you put in the
street. In a dance, that's whoever last tied the knot that snapped. As your turn begins, you see this:

      Dressed by   ann      bob      cat
      worth 7       1   2    3   4    5   6~
      worth 6       7   8~   9~  x   11~  x
      worth 5      13~  x    x   x    x   x
      worth 4       .   .    .   .    .   .
      Your knots   3-dancer  4-dancer  9~2  9-5
      Other ties   11~9
      Door 2 of 3  ann 3, bob 6, cat 8   (~ loose, . held, x in the street)
    > Your move: feel N, pluck N, retie N or stop.

`9-5` is a tight knot from 9 to 5, and `9~2` is a loose one. NOTES.md has the finer rules.

## What's proved
- A bundle is worn exactly when some chain of ties connects it to the dancer. A pluck or a snapped
  knot drops just the bundles whose every chain ran through it.
- Every bundle is worn, held by one player or in the street. No move makes one vanish, puts it back
  on, changes who was charged for it, or takes one that was kept in an earlier turn.
- What falls at a pluck or a tug is charged to the plucker. What falls when a knot snaps in a dance
  is charged to whoever tied it last. A move that doesn't end a round charges no other player.
- A new tie is known only to its maker, feeling and retying uncover ties only to the seat that does
  it, and plucks and dances uncover none. The lists of ties and of news that the rules hand out for
  a seat hold only ties that it knows.
- A move out of turn is refused, and a refused move changes nothing. A forfeit ends the turn.

## What's only tested
- Scores, the order of turns and dances, which moves are allowed, spilling a handful, and that each
  move or dance reaches the bear with the right seat and cause. Random games are compared with a
  model, for places, charges, scores and who knows which ties.
- All of the server: the wording, that each seat's text goes to the right connection, parties, time
  limits and rejoining. So it's only tested that no secret leaks on its way out, and that games end.
- That the server doesn't panic. If a command does, its change is dropped and its connection ends.

## The code
src/ties.stet finds chains, src/bear.stet is the costume, and src/game.stet has the turns and scores.
src/story.stet and src/words.stet have the wording, src/village.stet keeps the parties, and
src/commands.stet and src/talk.stet handle a connection.
