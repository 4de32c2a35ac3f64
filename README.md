# The Shedding Straw Bear

A push-your-luck game for three to five players, served over TCP. You dress a dancer in bundles of
straw, secretly tying each to earlier ones. Then the bear parades to three doors while you pluck
bundles for points, and you pay for whatever you bring down.

## Running it

    stet build
    tmp/main --listen 127.0.0.1:9000

Each player connects with a plain line client, such as `nc 127.0.0.1 9000`, and joins the same party
under a name of their own, as in `join oak ann`. Once there are three, anyone may type `start`.
Games are kept in memory, and connections aren't encrypted.

| Type | To |
|-|-|
| `invite dot`, `dismiss dot` | seat or remove a computer player, between games |
| `tie 3` or `tie 3 5` | put on the next bundle, tied to one or two earlier ones |
| `feel 9` | uncover the ties at a bundle, once in a turn |
| `pluck 9` | add a bundle to your handful. Each pluck after the first strains a random knot |
| `stop` | keep your handful and end your turn. If anything falls before that, you spill it |
| `retie 9` | tighten a loose bundle for 5 points, in place of plucking. Its loose knots become yours |
| `look` | see the bear, the ties that you know, and the scores |
| `say Ready, Bob?` | talk to everyone who's connected to your party, at any time |
| `rejoin oak KEY` | take your seat again, with the key that you were given at the start |
| `rules`, `help`, `leave`, `quit` | |

You have two minutes for each turn. If you leave or are cut off, your turn isn't cut short until
you've been away for a minute. A game waits that long even if every person is away, unless 1,000
games are waiting already. Those places are first come, first served, and a game that finds none is
forgotten at once. You're disconnected after 30 minutes without typing, counted afresh when your game
starts.

Each seat may say five lines in any ten seconds, and a whole party 25. A very slow reader can still be
held up by that much, and get their prompt late.

Talk isn't kept, so you don't hear what was said while you were away. If your client falls far behind
in reading, you miss talk, and notices of others who come and go, until it catches up. You miss nothing
of the game, and no flood of talk or notices can get you cut off.

Long talk can wrap on your screen, and only its first row bears the speaker's name. So a later row can
look like the server's words, or someone else's.

Your key stays the same from one of a party's games to the next. Leaving and joining again between
games gets you a new key, so do that if someone else has seen yours.

You score the worth of the bundles that you hold, and lose a point for each that you put in the
street. In a dance, that's whoever last tied the knot that snapped. As your turn begins, you see this:

      Dressed by   ann      bob      cat
      worth 7       1   2    3   4    5   6~
      worth 6       7   8~   9~  x   11~  x
      worth 5      13~  x    x   x    x   x
      worth 4       .   .    .   .    .   .
      Your knots   3-dancer  4-dancer  9~2  9-5
      Other ties   11~9
      Door 2 of 3  ann 3, bob 6, cat 8   (~ loose, . held, x in the street)
    > Your move: feel N, pluck N, retie N or stop.

`9-5` is a tight knot from 9 to 5, and `9~2` is a loose one. NOTES.md has the finer rules.

## Playing alone
Computers can fill the empty seats, and one gives way when a person joins a full party.

    join oak ann
    invite dot
    invite eve
    start

A computer sees only its own board. It ties each bundle to two random earlier ones. At a door, it
guesses how likely each pluck is to bring something down, from the ties that it knows and those that
are likely to be hidden. It feels the bundle that looks best, and then keeps plucking the best for
as long as the likely gain outweighs a spill. It reties instead if no first pluck looks worth 5
points, and one time in ten anyway. It never plucks the top row's last bundle while another is worn.
It wins about 55% of games against two players who tie at random and always pluck the two highest
bundles.

## What's proved
The proofs cover what the rules decide, and whom each message is addressed to. It's only tested that
the server passes what you type to the rules, keeps the game that results, and delivers the messages.
Nothing is proved about how soon it acts, or how soon you hear.

**The bear**
- A bundle is worn exactly when some chain of ties connects it to the dancer. A pluck or a snapped
  knot drops just the bundles whose every chain ran through it.
- Every bundle is worn, held by one player or in the street. No move makes one vanish, puts it back
  on, changes who was charged for it, or takes one that was kept in an earlier turn.

**Moves and charges**
- A move is accepted exactly when the rules allow it, given whose turn it is and what they've felt
  and plucked in it. A refused move changes nothing. A client moves only for the seat that it holds.
- What falls at a pluck, or from the knot that it strains, is charged to the plucker. In a dance, only
  knots that were already loose snap, oldest first, and a bundle is charged to whoever last tied the
  knot that held it last. So you're never charged unless you've just plucked, or a loose knot of yours
  has gone.
- Only the server's timer forfeits a turn, and only one that's overdue by the timer's clock. A forfeit
  ends the turn, no move turns the game back, and the game is over after seven rounds (four layers
  and three doors) or once the bear is bare.

**Time**
- A turn is overdue after two minutes. It's overdue sooner exactly when it has lasted 15 seconds, and
  its player is away and last left at least a minute ago.
- A turn's two minutes start when the server announces it, however late that reaches you. No command
  or lost connection restarts them, so coming and going adds nothing.
- Your minute to rejoin starts afresh each time that you leave a game. Nobody else's command or lost
  connection changes when it started.
- A client's deadline for silence is 30 minutes after its last line or the start of its latest game,
  whichever is later. Noting those two times, and keeping to the deadline, are only tested.

**Seats**
- While a game goes on, no command or lost connection changes the order of its seats, or their names
  or keys. You can give up only your own seat, and take one only by a rejoin with its key.
- No command or lost connection changes a game, except a move by the player whose turn it is. None
  removes a party in the middle of a game while somebody else is connected to it, or while fewer than
  1,000 games are counted as waiting.
- A party with nobody connected is kept only if it has a game and room to wait. When the timer checks
  it, it's forgotten exactly if each of its people has been away for a minute.
- Once the server has a goodbye waiting for you, no command of yours changes anything.

**Secrets**
- After any move or forfeit, a new tie is known only to its maker. An older one is known to the same
  players as before, and to the mover too if they felt or retied it.
- The text for a `look`, the text after a move and the reason for refusing a move are the same
  whatever the ties that you don't know, and whatever chance has in store. That takes as given where
  each bundle is, which ones are loose, and the news that you may hear.
- The text that's made for a seat is addressed only to the client that holds it. News that a tie
  was uncovered or has snapped goes only to those who knew it already, or who have just made, felt
  or retied it.
- A seat's key is 16 random bytes, drawn when its player joins. The server addresses it to nobody
  else, unless you `say` it yourself. A rejoin takes or shows a seat only if it has that seat's key.
- Each game's chance starts from 64 random bits that are drawn for it.

**Computers**
- A computer chooses each move from its view of the board. That view is the same whatever the ties
  that its seat doesn't know, and whatever chance has in store. Its luck is drawn afresh for each turn.
  Every move that it tries is kept, so it can't try one on a copy of the bear.
- Every move that it makes is allowed, and it can't go on forever. Unless it panics, it ends its turn
  or the game. It never takes a person's turn.
- It never plucks the top row's last bundle while any other is worn.

**Talk**
- What you say is addressed only to clients in your party, as "NAME says: TEXT" with the name of your
  own seat. It's refused exactly when you're in no party, or the tidied text is empty or has a
  control character or one of the nine that turn text round, or it's counted as too much talk. Then
  it's addressed to nobody. The counting is only tested.
- A `say` changes no game, seat or turn's clock. It drops no news of the game, and doesn't itself
  tell anyone goodbye.
- Only talking, coming and going send anything in the way that a slow reader may miss.
- Nobody else's command or lost connection adds to the output that can pile up for you, except a
  `start`, a move, or a rejoin with your key. That the connection then keeps the two kinds of output
  apart is only tested.

## What's only tested
- Random games are compared with a model that takes nothing from the game but its seed. That covers
  scores, when a turn ends, when a handful is spilled, when the bear dances, when knots are
  strained, how many and which, that a bundle is tied where its player said, and that the news tells
  of the falls and snaps that really happened. That the public news gives away no tie is only
  tested too.
- That the words agree with the game. The model has its own words, and every line that each seat is
  sent after a move, a forfeit or a `look` has to match them, in a party's first and second games.
  That covers who is named and charged, whether a knot is loose, the board, the winners, and that an
  account's parts add up to its score.
- That `leave`, `quit` and a lost connection all empty a seat, and that each forfeit comes at the right
  second as players come and go at random.
- Whole games are played in two villages that differ in every key and in some hidden ties, and a
  player and an outsider have to be sent the same in both. That covers the other messages, such as
  those for leaving and for running out of time.
- The rest of the server: the other wording, that a client's messages reach its connection, that a
  client holds one seat at most, parties, and the timer that watches each turn. So it's only tested
  that a stalled game really ends.
- That the others can send a player only a little text at a time, and that a join or
  a rejoin within the limits gets in.
- How talk is tidied, that everyone in the party hears it, in order with the news, and that it ends
  only the speaker's silence. That it keeps to both limits, and that a flood of it doesn't hold up the
  prompt of someone who reads 2,000 bytes a second.
- That floods of talk and notices don't cut off a player who has stopped reading, hold up their moves,
  cost them any of the game, or put off their cut-off for silence. What takes minutes is tested only
  on a simulated network.
- That computers play within two seconds, win often enough, and are told of in a person's words.
  Inviting, dismissing and giving way.
- Counting the games that wait, and that the timer finds each one when its minute is up.
- That the server doesn't panic. If a command does, its change is dropped and its connection ends.
  A panic in the timer's searches of the parties would end the whole server.

Nothing checks that a game's chance can't be worked out from its dances. The generator is an ordinary
one, and not one that's made for cryptography.

## The code
src/ties.stet finds chains, src/bear.stet is the costume, and src/game.stet has the turns and scores.
src/story.stet and src/words.stet have the wording, src/village.stet keeps the parties,
src/seat_key.stet has the keys, and src/commands.stet, src/talk.stet and src/backlog.stet handle a
connection. src/computer.stet plays a computer's turn, which src/strategy.stet chooses from a
src/view.stet.

src/game_rules.stet states the rules that moves are proved to follow, src/story_secrecy.stet proves
that the texts keep secrets, and the claims in src/main.stet rule out other ways to reach a secret.
