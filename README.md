# The Shedding Straw Bear

This is a server for a push-your-luck game for three to five players, who reach it over TCP with a
plain line-by-line client. You dress a dancer in bundles of straw, secretly tying each to earlier
ones. Then the bear parades to three doors while you pluck bundles for points, and you pay for
whatever you bring down. Computers can fill the empty seats, so you can also play alone.

## A first game
Build the server and start it:

    stet build
    tmp/main --listen 127.0.0.1:9000

In another terminal, connect with a line client such as `nc 127.0.0.1 9000`. Then type these lines.
They found a party called oak, seat you in it as ann, invite two computers and start the game.

    join oak ann
    invite dot
    invite eve
    start

The answer to `start` looks like this, except that your key will be different:

    *** Time to dress the bear. The order of play is ann, dot (computer), eve (computer).
      (secret) If you're cut off, type: rejoin oak c55db238421058123acd4d2094e0d030
      Dressed by   ann      dot      eve
      worth 7       1   2    3   4    5   6
      Your knots   1-dancer  2-dancer
    > Put on bundle 7, worth 6: tie A, or tie A B (from 1 to 6).

Everyone's first two bundles are already tied to the dancer. In each turn you put on two more. Tie
bundle 7 to bundles 3 and 5, and then bundle 8 to bundle 7:

    tie 3 5
    tie 7

Only you are told where your ties lead. The computers then take their turns, and it's yours again:

    ann puts on bundle 7.
      (secret) 7 is tied to 3, by ann's tight knot.
      (secret) 7 is tied to 5, by ann's tight knot.
    > Put on bundle 8, worth 6: tie A, or tie A B (from 1 to 7).
    ann puts on bundle 8.
      (secret) 8 is tied to 7, by ann's tight knot.
    It's dot's turn.
    dot puts on bundle 9.
    dot puts on bundle 10.
    It's eve's turn.
    eve puts on bundle 11.
    eve puts on bundle 12.
      Dressed by   ann      dot      eve
      worth 7       1   2    3   4    5   6
      worth 6       7   8    9  10   11  12
      Your knots   1-dancer  2-dancer  7-3  7-5  8-7
    > Put on bundle 13, worth 5: tie A, or tie A B (from 1 to 12).

To play with friends, have each of them connect and join the same party under a name of their own.
Once it has three players, anyone may type `start`.

## The parade
When everyone has put on eight bundles, the parade begins, and you each have a turn at each of three
doors. The board now looks something like this:

      Dressed by   ann      bob      cat
      worth 7       1   2    3   4    5   6~
      worth 6       7   8~   9~  x   11~  x
      worth 5      13~  x    x   x    x   x
      worth 4       .   .    .   .    .   .
      Your knots   3-dancer  4-dancer  9~2  9-5
      Other ties   11~9
      Door 2 of 3  ann 3, bob 6, cat 8   (~ loose, . held, x in the street)
    > Your move: feel N, pluck N, retie N or stop.

`9-5` is a tight knot from 9 to 5, and `9~2` is a loose one. A bundle stays on for as long as some
chain of ties connects it to the dancer. The bear dances before each door and once after the last,
which strains a quarter of the knots. A strained knot works loose, or snaps if it was loose already.

You score the worth of the bundles that you hold, and lose a point for each that you put in the
street. In a dance, that's charged to whoever last tied the knot that snapped. The highest score
wins when the bear is home or bare.

| Type | To |
|-|-|
| `join oak ann` | join a party between games, or found one |
| `invite dot`, `dismiss dot` | seat or remove a computer player, between games |
| `start` | start your party's game |
| `tie 3` or `tie 3 5` | put on the next bundle, tied to one or two earlier ones |
| `feel 9` | uncover the ties at a bundle, once in a turn |
| `pluck 9` | add a bundle to your handful. Each pluck after the first strains a random knot |
| `stop` | keep your handful and end your turn. If anything falls before that, you spill it |
| `retie 9` | tighten a loose bundle for 5 points, in place of plucking. Its loose knots become yours |
| `look` | see the bear, the ties that you know, and the scores |
| `say Ready, Bob?` | talk to everyone who's connected to your party, at any time |
| `rejoin oak KEY` | take your seat again, with the key that you were given at the start |
| `rules`, `help` | read the rules, or the list of commands |
| `leave`, `quit` | leave your party, or the server |

You have two minutes for each turn. If you're cut off, connect again and rejoin with your key, which
stays the same from one of a party's games to the next. If someone else has seen it, leave and join
again between games to get a new one. NOTES.md has the finer rules.

A computer sees only its own board. It ties each bundle to two random earlier ones. At a door, it
feels the bundle that looks best, and plucks for as long as the likely gain outweighs a spill.
Sometimes it reties instead. It wins about 55% of games against two players who tie at random and
always pluck the two highest bundles.

## Limits
- Games are kept only in memory, and connections aren't encrypted.
- A computer's turn takes under two seconds, except on a nearly full server.
- A full server keeps no room for a rejoin.
- Time that the server is paused counts against a turn.
- A player who is away as the game ends never hears the result.
- Before the first game, a dead connection's seat can't be freed until its 30 minutes of silence end.
- A stranger who knows a party's name can keep its friends out.
- Names that share their first eight characters look alike on the board.
- Long talk can wrap on your screen, and a later row can then look like someone else's words.
- Talk can make a very slow reader's prompt late, although there's a limit on it.
- Chance comes from an ordinary generator, and not a cryptographic one. Nothing checks that it can't
  be worked out from a game's dances.

## What's proved
`stet prove` proves these for every input, unless the code panics. They cover what the rules decide
and whom each message is addressed to, and not how soon anything happens.

- **The bear.** A bundle is worn exactly when a chain of ties connects it to the dancer. Every bundle
  is worn, held by one player or in the street. No move makes one vanish, puts it back on, or takes
  one that was kept in an earlier turn.
- **Moves.** The game accepts a move exactly when the rules allow it, and a refused move leaves it
  unchanged. A client moves only for its own seat.
- **Charges.** What falls at a pluck is charged to the plucker, and what falls in a dance to whoever
  last tied the knot that held it last. A charge never changes.
- **Turns.** Only the timer forfeits a turn, and only when its clock shows that the turn has lasted
  two minutes, or 15 seconds if its player has been away for a minute. No command or lost connection
  restarts a turn's clock.
- **Seats.** During a game, you can give up only your own seat, and take one only with its key.
- **Secrets.** A tie is known only to its maker, and to those who have felt or retied it. Given
  where the bundles are, which are loose and the news that you may hear, your text for a `look` or a
  move is the same whatever the other ties. It's addressed only to you, and so is your key, unless
  you `say` it.
- **Computers.** A computer chooses from its own view of the board, and can't try a move on a copy
  of the bear. It makes only allowed moves, ends its turn, and never takes a person's. It never
  plucks the top row's last bundle while another is worn.
- **Talk.** What you say is addressed only to your party, under your own name. It changes no game,
  seat or turn's clock.
- **Floods.** Only talking, coming and going send anything in the way that a slow reader may miss.
  Others' commands send you nothing else, except for a start, a move or a rejoin with your key.

## What's only tested
`stet test --scripts` runs the tests. Whatever takes minutes is tested on a simulated network and
clock.

- The server passes what you type to the rules, keeps the game that results, and delivers each
  message. It doesn't panic.
- Random games agree with a separate model on scores, spills, dances and strained knots, and on every
  line that a seat is sent after a move or a `look`.
- The public news and the other messages give away no tie or key.
- Joining, inviting, dismissing, leaving and rejoining work as NOTES.md says.
- The timer acts at the right second, so a stalled game ends and a deserted one is forgotten. A silent
  client is cut off on time.
- Talk is tidied, kept within its limits and heard in order.
- No flood gets a player cut off, holds up their moves or costs them any of the game.
- Computers play promptly, and win often enough.

## The code
| In src/ | What's there |
|-|-|
| main.stet | The options, and claims that rule out other ways to reach a secret or make a move |
| connection.stet, commands.stet | One connection's loop, and the commands that it reads |
| output.stet | The way out to a client: where a line waits, when it's missed, and when that ends a connection |
| timer.stet | The chores that are done once a second |
| village.stet | The state that connections share, and where each command goes |
| village/ | Its parts: `party`, `seats`, `games`, `turns` (forfeits and computers), `waiting`, `talk`, `quotas` and `messages`. `rules` has the terms of their claims |
| seat_key.stet, talk_text.stet | A seat's key, and the rules for talk's text |
| game.stet, bear.stet, ties.stet | Turns and scores, the costume, and chains of ties |
| game_rules.stet, proofs/ | The rules that moves are proved to follow, and lemmas |
| story.stet, words.stet | The wording. story_secrecy.stet proves that a game's texts keep secrets |
| computer.stet, strategy.stet, view.stet | A computer's turn, how it chooses, and what it sees |

Each x.tests tests the x.stet beside it, and src/model.tests has the model. src/main.tests and
src/scenes/ run the whole server on a simulated network. The scripts in test/ run the built server
over real sockets.
