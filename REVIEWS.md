# Reviews

## 2027-01-06, at 5eeac68
Both bugs take a hostile member of the party, and a player who reads slowly or has paused. None was
found in ordinary play. Everything was tried on the built server, over loopback.

### Bugs
**1. Talk can use up a slow reader's turn.**
- Input: bob joins a party, and then ann. bob invites dot and starts. ann's client reads steadily, at
  2,000 bytes a second. bob sends `say` with 252 letters 2,000 times, and then `tie 1` twice, which
  begins ann's turn. ann sends `tie 1` as soon as she has read her prompt.
- Right answer: she has about two minutes, and her tie is made. "Talking never changes a game, or the
  time that anyone has for a turn" (TICKET.md, and rule 17 in NOTES.md). NOTES.md has a slow reader
  miss talk just so that it won't "hold up their board while their turn ran out".
- What it did: her prompt came behind about 250 to 300 KB of talk, 126 and 148 seconds into her turn
  in two runs. By then she had run out of time, the server had tied her bundles at random, and her
  move got "! It isn't your turn." At 8,000 bytes a second she lost 37 seconds, and at 30,000 she lost
  8. With a 4 KB receive buffer she lost 83 seconds at 2,000, and 17 at 8,000. Without the talk, the
  prompt took 0.1 seconds.

**2. A flood of notices gets a player cut off, and sooner after a flood of talk.**
- Input: ann and another person are in a party, between games, with two computers. The party's name
  and every name but ann's have 16 characters. ann's client stops reading, as if it were suspended.
  The other sends `say` with 252 letters 3,000 times, and then invites and dismisses a third computer
  20 times every 10.1 seconds. After seven minutes ann reads again.
- Right answer: she's still in the party. "Nobody can get me cut off by flooding me with notices or
  talk" (rule 9), and she's well within her 30 minutes of silence. NOTES.md does close a connection
  at 64 KB of output, but all of this output was the other player's flood.
- What it did: she got "You fell too far behind. Goodbye.", and the connection ended. She was still
  in after six minutes of this, and after nine with only the talk or only the notices. But notices
  alone had cut her off when she read after 28 minutes.
- It happens in a game too. After the same talk, four opponents each left and rejoined 19 times about
  every 11 seconds. From about three minutes on, the server no longer acted on ann's lines, and when
  she read after ten, she got the same goodbye.

### For the owner to decide
- **Talk can look like someone else's line.** bob types `say hi`, 68 no-break spaces (U+00A0) and
  `cat has run out of time.` It's passed on whole, so those words begin at column 81, where a terminal
  of 80 starts a new row. U+2028 (a line separator) and U+202E (which reverses text) are passed on
  too. The ticket allows all of these, but also wants talk heard "only under my own name".
- **Nothing limits talk.** One player can scroll the others' boards away, nobody can mute or remove
  them, and a listener who misses talk isn't told. This is the open question in NOTES.md.
- **A player who is away as the game ends never hears the result.** ann was cut off after her last
  turn, and the others finished. She won, but her rejoin within a few seconds got just "No seat has
  that key. Goodbye." NOTES.md and a test allow this.
- **One connection can take all 1,000 waiting places in 0.1 seconds,** by starting games with computers
  and leaving them. Someone playing alone then lost their game as soon as they were cut off. The
  ticket has settled the rule, so this only shows how little it takes.
- **Chance isn't cryptographic,** as README.md says. I didn't try to work out a seed.

### What else was tried, and was right
- 600 random games of three to five people (30,492 moves), in first and second games, against a
  separate model. It compared falls, charges, spills, scores, winners, who heard of each snap, and
  the ties in every seat's `look`. Costumes included one long chain and everything tied to one bundle,
  and half of the games ended with a bare bear.
- `say` at 256 and 257 bytes, with either line ending, control characters, bad UTF-8, accents and
  emoji. Lines typed a byte at a time, left unfinished for minutes, or followed by a half-close.
- Five people talking at once, who all heard every line in the same order, and a prompt reader's
  move while four others flooded the party.
- On the real clock: a whole game of forfeits, with talk, leaving and rejoining; a rejoin to a waiting
  game after 58 and 62 seconds; 30 minutes of silence, which talk restarted for the speaker alone;
  and computers' turns while 1,000 other games waited.

### What README.md calls proved
No claim says that the server passes a typed move to the rules and keeps the result, or that talk's
text is what was typed. A scratch copy that ignored `stop`, threw away every person's move and put
talk in lower case still passed `stet prove`. And a key can reach the others, if its owner says it.

## 2027-01-06, at d3884e8
The code is the same, so this looked where the first review didn't: at how computers choose, a busy
or full server, strangers, and stopping. Everything was tried on the built server, over loopback.

### Bugs
**1. A computer often plucks the one bundle that it can see holds up the whole bear.**
- Input: `join oak ann`, `invite dot`, `invite eve`, `start`. ann ties each bundle to two random
  earlier ones, and types `stop` at each door. In one game, dot led eve by 31 to 21 at door 3. Fifteen
  bundles were worn, and the top row of the board was `.   .    .   .    5~  .`
- Right answer: anything but `pluck 5`. Only that row can be tied to the dancer, so the board alone
  shows that the pluck is sure to drop everything and gain nothing. README.md has a computer pluck the
  best bundle, and only "as long as the likely gain outweighs a spill". It does say that a computer
  guesses, but no hidden tie could change this outcome.
- What it did: dot felt 5, plucked it, was charged 15, and lost by 16 to 21. A computer made such a
  pluck in 349 of 2,000 games, dropping nine bundles on average, and each time that ended the game.
  In 112 of those it had a handful that it could have kept. It was 660 of 2,000 when ann took one
  bundle from that row at each door (never the last), and 83 of 2,000 with four computers.

**2. Another player's flood can put off the cut-off for silence.** This does little harm.
- Input: the party of the first review's bug 2. ann joins, and then neither types nor reads. Two
  minutes later the other sends that bug's talk, and then its notices until 7:10.
- Right answer: she's cut off at 30:00. NOTES.md says that nothing else that the others do restarts
  a silence.
- What it did: she kept her seat until 35:39, when her connection was reset.

**3. On a nearly full server, a computer's turn takes over two seconds.** This is minor too.
- Input: 14,000 people, of the 14,936 that the server would admit, each start a game with four
  computers at about the same time, and answer each prompt at once.
- Right answer: a computer "finishes its turn within two seconds" (NOTES.md).
- What it did: a player in a separate process waited 2.1 and 3.5 seconds for two of 23 such turns.
  With 7,000 games the longest was 1.6 seconds. Every game ended, and nobody ran out of time.

### For the owner to decide
- **A full server keeps no room for a rejoin.** ann was cut off in a game, and a stranger then filled
  the server with connections that each sent one blank line. That took 703 connections and half a
  second with a limit of 1,024 files. Her rejoin, well within her minute, got "The village is full.
  Try again later." The library's guide says that one Internet address gets only a share of the
  places, and that a local one may have them all.
- **A stranger who knows a party's name can keep its friends out.** While one kept joining and
  leaving, all 14 of bob's joins in 45 seconds got "There's too much coming and going." A stranger can
  also join, invite a computer, start and leave, so that the friends find a game under way.
- **A dead connection's seat can't be freed before the first game.** With ann's old connection open
  but silent, she had no key yet, her name was taken, and `dismiss ann` was refused. The game then
  began with that seat in it. The others can only wait for its silence to end it, or change parties.
- **Time that the server is paused counts against a turn.** It was suspended for 126 seconds, and 20
  players each sent both of their ties a second into that. Four of them ran out of time.
- **Long names can look alike on the board.** alexander1 and alexander2 both head their columns as
  `alexande`.

### What else was tried, and was right
- A computer won 55.5% of 4,500 games against README.md's two plain players, a third from each seat.
- 42,000 games with four computers, 14,000 at a time, had no refusal, forfeit or lost connection.
- Up to 5,000 strangers flooding the server with bad lines, and up to 1,000 with blank lines or `help`,
  didn't delay another party's moves or its computers.
- 300,000 games were started and left on one connection, and memory stayed at about 8 MB.
- 30 clients at a time sent 2.8 million random commands over 47,000 connections, with shared keys,
  half-closes and resets. Nothing panicked, and no party that they'd had a key to was left 62 seconds
  later.
- Extreme and oddly written numbers, a `rejoin` in capitals, telnet's opening bytes, commands inside an
  HTTP request, and an overlong line behind good ones.
- SIGTERM in a game, also with a half-typed line or a stuck reader, a restart on the same port with
  an old key, IPv6, and bad options.
