# Notes

## Open questions
None.

## Rules that must always hold
1. My goat reaches a square if, and only if, the shortest path from its stake around the sheds and
   fences fits its rope.
2. No goat is ever beyond its own rope's reach. A fence that would leave one there is refused.
3. After every turn, each goat that has food in reach eats. It takes flowers if it can reach any,
   and otherwise the tallest grass that it can reach.
4. Each mouthful is eaten once and credited once, to the service whose goat ate it. While I'm
   connected, my coins change by just the meals and payouts that I'm told of.
5. After every turn, each finished patch is paid for, and no other. The same work is never paid for
   twice.
6. Only I can play my turn, handle my goats or hand over my service. Once I've handed it over, I
   have no say in it.
7. A lawful move on my turn is accepted, and does just what it says. A refused one costs me nothing.
8. A rival who goes silent, stops reading or drops out can't hold up my game for long.
9. A rival's leaving doesn't touch my goats or my coins. A handover changes nothing in the garden,
   nobody's coins, and not whose turn it is.
10. Of the services that stay to the end, even if cut off or handed over, whoever has the most coins
    wins. A shutdown makes nobody a winner.
11. Silence costs me my seat only at my third missed turn in a row, however long I waited for
    rivals.
12. Only someone who has my key can take up my seat, and only one connection plays it at a time.
    Nobody can work out my key from anything else that they're shown. A finished game's key shows
    only that game's result, and gives no seat or name.
13. Within the limit on held seats, being cut off costs me nothing but the turns that I miss, and
    gains me no time.
14. A computer plays only its own turn, once, with a move that I could lawfully make in its seat,
    and its thinking changes nothing in the game.
15. No game outlasts its last person.
16. However many computers play, and however many games others abandon, mine goes on, with its clock
    and its computers. Computers never cost me a turn or my seat.

## Other rules
These add to SPEC.md, README.md and the `rules` command, whose text is in src/rulebook.stet.

### The garden
- A rope runs from square to square, and isn't a taut line at any angle, so that a player can count
  it out on the map.
- Each garden has four quarters that are alike. Two services start in opposite corners. Three leave
  a corner empty, which gives seats 1 and 3 more room than seat 2.
- Goats start on ropes of 1.5, with no flowers in reach.
- Goats don't block each other or each other's ropes, and may share a square. Stakes may not.
- A stake can be carried over a shed or a fence, so no goat is penned in for good.
- Stakes and panels go only on lawn, and not on a bed, even an eaten one.
- A panel may hinder anyone, and stands on its two squares, not between them. It can't cover a stake
  or a goat. Covering a patch's last grass can finish it.
- A move that would change nothing is refused. Trying a fence shows the panels left after it.
- Of equally good squares at the same distance, a goat eats the first in reading order.
- An eaten bed doesn't stop its patch from being finished, but adds nothing to the price.
- A total can be negative, and equal totals share the win.

### Names, commands and connections
- A name is 1 to 12 ASCII letters or digits, and is shown in lower case. It's held while its player
  is connected or cut off. Commands and keys ignore case. A blank line is a bad name at the name
  prompt, and is ignored after it.
- A command's form is checked first, so `add medium`, `leave medium` and `new 2 easy hard` get the
  same answers wherever they're typed, except at the name prompt, which reads them as bad names.
  `new 2 medium` gets the hint for `new`. A refused `new` uses no number.
- A connection ends at a line of over 256 bytes, after a minute of not reading, or once 256 KB is
  waiting to be sent to it. It also ends after a minute of silence at the name prompt or an hour
  later on, but never for silence while its player is in a game that has begun.

### Seats
- Anyone may join any open game. Seats go in the order of joining, and seat 1 moves first. Those
  who are waiting hear nothing until the game begins. `games` lists the 20 newest, newest first.
- Someone who leaves a waiting game and joins again starts waiting anew. Computers stay when their
  adder leaves.
- A drop before the game begins gives up the seat at once, and for good, as `leave` and `quit` do
  at any time. When a service leaves, the others keep the same number of rounds.

### Being cut off
- In a game that has begun, a player whose connection ends for any reason but `quit` or a shutdown
  is cut off. Computers never count toward the limit on held seats.
- Rivals get no message at a drop or a return, but are shown `Waiting for ann, who is cut off.`
- A key is 12 lower-case letters and digits, is new for each game, and works any number of times.
  `back KEY` works only at the name prompt, where `back` by itself is a name.
- A connection that a seat moves from is first sent what was waiting for it, and then told that the
  seat has moved.
- A result is kept for each player who was cut off at the end, so one game's may count more than
  once toward the limit. Its hour runs from the game's end, and asking doesn't extend it.

### Computers
- A computer moves within a second on a quiet server. Thinking that has begun is finished, and holds
  up nobody's commands, and no clock.
- A game goes first in the computers' line only while someone who still has a seat in it is
  connected. Within that group, and within the rest, games go in the order in which their turns
  came, whatever drops and returns there have been since. A computer that has to think again keeps
  its place. One that's handed a service on that service's turn joins the back.
- When the turn comes to a computer, nobody is sent a `Waiting for` line, but `board` and `back KEY`
  still show it, with the board. A handover sends no board, and a computer that was thinking in that
  game thinks again.

### A shutdown
- Nothing outlasts the server, so a restart ends the games.
- Once a shutdown has begun, no line, drop, clock or computer changes a game. Those still in one,
  waiting or begun, are told only that it's shutting down, and so is anyone who asks for a seat by
  `new`, `join` or a key. Someone who leaves or quits still gets their own answer, but no rival
  hears of it.
