# Reviews

## 2027-01-07, at 29cda90

### What was tried
All of it was on the built server.

- 1,193 random games beside a separate model of the rules and of both computers, with about 39,000
  moves, 21,000 refusals, 1,700 handovers, 550 leaves and 1,800 returns. Every board, computer's
  move and winner agreed.
- Odd names, commands and numbers, lines of 256 and 257 bytes, and a last line that's cut short.
- Handing over twice, as the last person, and as three of four people at once.
- The clocks in real time, with a handover at 90 and at 119 seconds, half-typed lines and a third
  missed turn. A rival who doesn't read.
- A shutdown during a game and under load, and the gaps that README.md and NOTES.md name.

### Bugs
**1. A shutdown can name a winner.** It takes a half-sent line and an unlucky moment, so it's rare.
There are two ways to see it. In both, ann has typed `new 2` and bob `join 1`.

- *Input.* Ann sends `pa` and bob sends `le`, with no newline. Send the server SIGTERM. Then, 0.3
  seconds later, bob sends `ave` and a newline.
  *What it did.* Ann got `bob has left, and taken their goats home.`, the board, `The game is
  over.` and `ann wins!`, and only then `The server is shutting down. Goodbye.` With `quit` in place
  of `leave`, no winner is named.
- *Input.* Ann misses two turns, and bob passes on both of his. Just before her third turn runs out,
  bob sends `bo` with no newline. Send SIGTERM 0.4 seconds before her deadline.
  *What it did.* Ann got just `The server is shutting down. Goodbye.` Bob got `ann ran out of
  time.`, `ann has left, and taken their goats home.`, the board, `The game is over.` and `bob
  wins!`, and then the same goodbye. So he won after the shutdown had ended her connection.

*The right answer*, in both, is that whoever is still in the game gets just `The server is shutting
down. Goodbye.` NOTES.md says that "A shutdown ends each game with no result. The players are only
told that it's shutting down", and its rule 11 that "A shutdown makes nobody a winner."

### Gaps for the owner to decide
These look deliberate, but each could hurt a player. The worst comes first.

- **One client can use up the held seats in about a second.** It gave a name, typed `new 4 hard hard
  hard` and `pass`, and dropped, 10,000 times in 1.1 seconds. An honest player who dropped next lost
  her seat at once. Her rival won, and her key was refused.
- **The same client stalls everyone's computers.** In a game between people, bob typed `leave easy`,
  and easy-1 took 42 seconds to move, on four cores. Other commands were answered within 3 ms.
- **A service that has left still takes a patch's pay.** In a game for three, bob left after two
  rounds. Ann then finished a patch that he had trimmed the most of, and was told `The patch around
  k2 is neatly finished: bob +18.` She got nothing, and he can't win.
- **Someone who wins while cut off never learns of it.** Their key gets `No: no seat is held for
  that key.`, just as if they had lost the seat.
- **Keys travel as plain text, and wrong guesses aren't limited.** Anyone who can read the traffic
  can take a seat. Guessing is little risk: one connection managed 1.1 million tries a second, at
  which hitting one of 10,000 keys would take about 13 years.
