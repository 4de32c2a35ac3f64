# Reviews

## 2027-01-06, at 5eeac68
Both bugs take a hostile member of the party, and a player who reads slowly or has paused. None was
found in ordinary play. Everything was tried on the built server, over loopback.

### Bugs
**1. Talk can use up a slow reader's turn.**
- Input: bob joins a party, and then ann. bob invites dot and starts. ann's client reads steadily, at
  2,000 bytes a second. bob sends `say` with 252 letters 2,000 times, and then `tie 1` twice, which
  begins ann's turn. ann sends `tie 1` as soon as she has read her prompt.
- Right answer: she has about two minutes, and her tie is made. "Talking never changes a game, or the
  time that anyone has for a turn" (TICKET.md, and rule 17 in NOTES.md). NOTES.md has a slow reader
  miss talk just so that it won't "hold up their board while their turn ran out".
- What it did: her prompt came behind about 250 to 300 KB of talk, 126 and 148 seconds into her turn
  in two runs. By then she had run out of time, the server had tied her bundles at random, and her
  move got "! It isn't your turn." At 8,000 bytes a second she lost 37 seconds, and at 30,000 she lost
  8. With a 4 KB receive buffer she lost 83 seconds at 2,000, and 17 at 8,000. Without the talk, the
  prompt took 0.1 seconds.

**2. A flood of notices gets a player cut off, and sooner after a flood of talk.**
- Input: ann and another person are in a party, between games, with two computers. The party's name
  and every name but ann's have 16 characters. ann's client stops reading, as if it were suspended.
  The other sends `say` with 252 letters 3,000 times, and then invites and dismisses a third computer
  20 times every 10.1 seconds. After seven minutes ann reads again.
- Right answer: she's still in the party. "Nobody can get me cut off by flooding me with notices or
  talk" (rule 9), and she's well within her 30 minutes of silence. NOTES.md does close a connection
  at 64 KB of output, but all of this output was the other player's flood.
- What it did: she got "You fell too far behind. Goodbye.", and the connection ended. She was still
  in after six minutes of this, and after nine with only the talk or only the notices. But notices
  alone had cut her off when she read after 28 minutes.
- It happens in a game too. After the same talk, four opponents each left and rejoined 19 times about
  every 11 seconds. From about three minutes on, the server no longer acted on ann's lines, and when
  she read after ten, she got the same goodbye.

### For the owner to decide
- **Talk can look like someone else's line.** bob types `say hi`, 68 no-break spaces (U+00A0) and
  `cat has run out of time.` It's passed on whole, so those words begin at column 81, where a terminal
  of 80 starts a new row. U+2028 (a line separator) and U+202E (which reverses text) are passed on
  too. The ticket allows all of these, but also wants talk heard "only under my own name".
- **Nothing limits talk.** One player can scroll the others' boards away, nobody can mute or remove
  them, and a listener who misses talk isn't told. This is the open question in NOTES.md.
- **A player who is away as the game ends never hears the result.** ann was cut off after her last
  turn, and the others finished. She won, but her rejoin within a few seconds got just "No seat has
  that key. Goodbye." NOTES.md and a test allow this.
- **One connection can take all 1,000 waiting places in 0.1 seconds,** by starting games with computers
  and leaving them. Someone playing alone then lost their game as soon as they were cut off. The
  ticket has settled the rule, so this only shows how little it takes.
- **Chance isn't cryptographic,** as README.md says. I didn't try to work out a seed.

### What else was tried, and was right
- 600 random games of three to five people (30,492 moves), in first and second games, against a
  separate model. It compared falls, charges, spills, scores, winners, who heard of each snap, and
  the ties in every seat's `look`. Costumes included one long chain and everything tied to one bundle,
  and half of the games ended with a bare bear.
- `say` at 256 and 257 bytes, with either line ending, control characters, bad UTF-8, accents and
  emoji. Lines typed a byte at a time, left unfinished for minutes, or followed by a half-close.
- Five people talking at once, who all heard every line in the same order, and a prompt reader's
  move while four others flooded the party.
- On the real clock: a whole game of forfeits, with talk, leaving and rejoining; a rejoin to a waiting
  game after 58 and 62 seconds; 30 minutes of silence, which talk restarted for the speaker alone;
  and computers' turns while 1,000 other games waited.

### What README.md calls proved
No claim says that the server passes a typed move to the rules and keeps the result, or that talk's
text is what was typed. A scratch copy that ignored `stop`, threw away every person's move and put
talk in lower case still passed `stet prove`. And a key can reach the others, if its owner says it.
