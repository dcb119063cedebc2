# Reviews

## 2027-01-07, at 29cda90

### What was tried
All of it was on the built server.

- 1,193 random games beside a separate model of the rules and of both computers, with about 39,000
  moves, 21,000 refusals, 1,700 handovers, 550 leaves and 1,800 returns. Every board, computer's
  move and winner agreed.
- Odd names, commands and numbers, lines of 256 and 257 bytes, and a last line that's cut short.
- Handing over twice, as the last person, and as three of four people at once.
- The clocks in real time, with a handover at 90 and at 119 seconds, half-typed lines and a third
  missed turn. A rival who doesn't read.
- A shutdown during a game and under load, and the gaps that README.md and NOTES.md name.

### Bugs
**1. A shutdown can name a winner.** It takes a half-sent line and an unlucky moment, so it's rare.
There are two ways to see it. In both, ann has typed `new 2` and bob `join 1`.

- *Input.* Ann sends `pa` and bob sends `le`, with no newline. Send the server SIGTERM. Then, 0.3
  seconds later, bob sends `ave` and a newline.
  *What it did.* Ann got `bob has left, and taken their goats home.`, the board, `The game is
  over.` and `ann wins!`, and only then `The server is shutting down. Goodbye.` With `quit` in place
  of `leave`, no winner is named.
- *Input.* Ann misses two turns, and bob passes on both of his. Just before her third turn runs out,
  bob sends `bo` with no newline. Send SIGTERM 0.4 seconds before her deadline.
  *What it did.* Ann got just `The server is shutting down. Goodbye.` Bob got `ann ran out of
  time.`, `ann has left, and taken their goats home.`, the board, `The game is over.` and `bob
  wins!`, and then the same goodbye. So he won after the shutdown had ended her connection.

*The right answer*, in both, is that whoever is still in the game gets just `The server is shutting
down. Goodbye.` NOTES.md says that "A shutdown ends each game with no result. The players are only
told that it's shutting down", and its rule 11 that "A shutdown makes nobody a winner."

### Gaps for the owner to decide
These look deliberate, but each could hurt a player. The worst comes first.

- **One client can use up the held seats in about a second.** It gave a name, typed `new 4 hard hard
  hard` and `pass`, and dropped, 10,000 times in 1.1 seconds. An honest player who dropped next lost
  her seat at once. Her rival won, and her key was refused.
- **The same client stalls everyone's computers.** In a game between people, bob typed `leave easy`,
  and easy-1 took 42 seconds to move, on four cores. Other commands were answered within 3 ms.
- **A service that has left still takes a patch's pay.** In a game for three, bob left after two
  rounds. Ann then finished a patch that he had trimmed the most of, and was told `The patch around
  k2 is neatly finished: bob +18.` She got nothing, and he can't win.
- **Someone who wins while cut off never learns of it.** Their key gets `No: no seat is held for
  that key.`, just as if they had lost the seat.
- **Keys travel as plain text, and wrong guesses aren't limited.** Anyone who can read the traffic
  can take a seat. Guessing is little risk: one connection managed 1.1 million tries a second, at
  which hitting one of 10,000 keys would take about 13 years.

## 2027-01-07, at 7d5a606

This looked where the review above didn't. The code is the same, so that bug and those gaps stand.

### What was tried
All but the last item was on the built server.

- 987 games with many fences and long ropes, beside a separate model of `try`, `reach`, the reasons
  for refusals, the meals and payouts in the news, and the final sums. That was about 142,000 tries,
  47,000 reaches and 2,000 fences that would strand a goat. All agreed.
- 10,000 held seats running out together, in real time. Every key and name was freed, and so was
  the memory. 150,000 games in a row on two connections leaked nothing.
- A full server, with 14,936 connections and 9,990 held seats, and its shutdown. Everyone was told.
- 50,000 commands in one write, a burst of blank lines from 7,000 connections, 6,000 hard computers
  on one processor, and a hard computer with eight ropes of 6 in mid-garden (0.09 seconds a move).
- Names that look like HTTP, telnet's opening bytes, control bytes and Unicode spaces.
- Memory limits from 32 to 256 MB.
- Whether a seat has an edge, over 300 games of equal computers for each level and size. None is
  large. With three, the wins by seat were 104, 86 and 114 for easy, and 98, 102 and 111 for hard.

### Bugs
**1. With little memory, abandoned games jam the server, and it doesn't recover.** It takes a small
limit: it happened at 32, 40 and 48 MB, and not at 56 or 64. README.md gives no least size. Stet's
advice for a 64 MB container is a limit of about 42 MB.

- *Input.* Start the server with `STET_MEMORY=48M`. Ann types `new 2`, bob `join 1`, and ann `pass`.
  Bob stays silent. Another client then connects, gives a new name, types `new 4 easy easy easy`,
  reads the board and drops, over and over until its connection is reset. That took 9,339 times and
  about a second. It does nothing more.
- *The right answer.* Bob's turn is passed after two minutes, and each abandoned game is gone after
  about six, as at 56 MB. Turning newcomers away meanwhile would be fair. NOTES.md says that "A
  person's turn is passed two minutes after it begins. Three such turns in a row lose the seat", and
  its rule 7 that a silent rival "can't hold up my game for long".
- *What it did.* After 136 seconds bob's turn still hadn't been passed. Ann then typed `pass`, and
  her connection was reset with no message. Each newcomer and each `back KEY` that I tried was reset
  too, up to nine minutes in, when I stopped it. Its memory hadn't fallen. The log had the panic `the
  shared state can't grow, because the process is near its memory limit`, and had reached 215 MB. It
  grew by 30 MB a minute, with `couldn't time out a turn in game N: "the work panicked"`.

### Gaps for the owner to decide
- **A full server keeps no room for a player who's coming back.** Ann dropped, a stranger took her
  connection's place, and she got `The server is full. Try again later.` before she could give her
  key. Her clock runs on meanwhile. She got the same while her old connection was still open. One
  client on the same machine filled the server in under three seconds.
- **A stranger can take or hide the game that I opened for a friend.** Ann typed `new 2` for bob. A
  stranger joined it and dropped, so bob was refused, and ann was left waiting for a cut-off rival.
  Before that, twenty idle connections with newer games had pushed hers off `games`.
- **A blank line at the name prompt is answered as a bad name.** A test asks for that, but NOTES.md
  says that a blank line is ignored. It does no harm, and one of the two should change.
