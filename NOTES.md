# Notes

## Open questions
None.

## Rules that must always hold
1. My goat reaches a square if, and only if, the shortest path from its stake around the sheds and
   fences fits its rope.
2. No goat is ever beyond its own rope's reach. A fence that would leave one there is refused.
3. A goat eats flowers if it can reach any, and otherwise the tallest grass that it can reach.
4. Each mouthful is eaten once and credited once, to the service whose goat ate it.
5. A patch is paid for only when it's finished, and the same work is never paid for twice.
6. Only I can play my turn or handle my goats, and a move that's refused costs me nothing.
7. A rival who goes silent, stops reading or drops out can't hold up my game for long.
8. A lawful move on my turn is accepted, and does just what it says.
9. After every turn, each goat that has food in reach eats, and each finished patch is paid for.
   While I'm connected, my coins change by just the meals and payouts that I'm told of.
10. A rival's leaving doesn't touch my goats or my coins.
11. Of the services that stay to the end, even if cut off or handed over, whoever has the most coins
    wins. A shutdown makes nobody a winner.
12. Silence costs me my seat only at my third missed turn in a row, however long I waited for rivals.
13. Only someone who has my key can take up my seat, and only one connection plays it at a time.
    Nobody can work out my key from anything else that they're shown.
14. Within the limit on held seats, being cut off costs me nothing but the turns that I miss, and
    gains me no time.
15. A computer plays only its own turn, once, with a move that I could lawfully make in its seat,
    and its thinking changes nothing in the game.
16. No game outlasts its last person.
17. Computers, however many, never cost me a turn or my seat.
18. Handing my service to a computer changes nothing in the garden, nobody's coins, and not whose
    turn it is.
19. Only I can hand over my service, and afterwards I have no say in it.
20. However many games others abandon, mine goes on, with its clock and its computers.
21. A finished game's key shows only that game's result, and gives no seat or name.

## Other rules
The game's own rules, as the `rules` command gives them, are in src/rulebook.stet. Besides those:

- A rope runs from square to square, and isn't a taut line at any angle, so that a player can count
  it out on the map.
- A player may change only their own stakes and ropes. A fence may hinder anyone, and stands on its
  two squares, not between them.
- Nothing outlasts the server: there are no accounts, and a restart ends the games.
- A name is 1 to 12 ASCII letters or digits, and is shown in lower case. It's held while its player
  is connected or cut off. Commands and keys ignore case. A blank line is a bad name at the name
  prompt, and is ignored after it.
- Anyone may join any open game. Seats go in the order of joining, and seat 1 moves first. Those
  who are waiting hear nothing until the game begins. `games` lists the 20 newest, newest first.
- Only the person who has waited longest in a game may add a computer, and only they are answered.
  Someone who leaves and joins again starts waiting anew. Computers stay when their adder leaves.
- A command's form is checked first, so `add medium`, `leave medium` and `new 2 easy hard` get the
  same answers wherever they're typed, except at the name prompt, which reads them as bad names.
  `new 2 medium` gets the hint for `new`. A refused `new` uses no number.
- Each garden is random, with four quarters that are alike. Two services start in opposite corners.
  Three leave a corner empty, which gives seats 1 and 3 more room than seat 2.
- Goats start on ropes of 1.5, with no flowers in reach.
- Goats don't block each other or each other's ropes, and may share a square. Stakes may not.
- A stake can be carried over a shed or a fence, so no goat is penned in for good.
- Stakes and panels go only on lawn, and not on a bed, even an eaten one. A panel can't cover a
  stake or a goat. Covering a patch's last grass can finish it.
- A move that would change nothing is refused. Trying a fence shows the panels left after it.
- Of equally good squares at the same distance, a goat eats the first in reading order.
- An eaten bed doesn't stop its patch from being finished, but adds nothing to the price. The odd
  coins of a shared patch aren't paid. A total can be negative, and equal totals share the win.
- A person's turn is passed two minutes after it begins. Three such turns in a row lose the seat.
- A computer has no clock. It moves within a second on a quiet server. On a busy one, computers
  think first in games where someone who still has a seat is connected now. Within that group, and
  within the rest, they go in the order in which their turns came, whatever drops and returns there
  have been since. One that has to think again keeps its place. Thinking that has begun is finished,
  and holds up nobody's commands, and no clock.
- When the turn comes to a computer, nobody is sent the board or a `Waiting for` line. `board` and
  `back KEY` still show both.
- Plain `leave`, `quit` and a drop before the game begins give up the seat at once, and for good.
  That service's goats go, its fences and stubble stay, and it can't win. The others keep the same
  number of rounds, and the last one left wins, if that's a person.
- `leave easy` and `leave hard` are refused outside a game that has begun. In one, they're like
  `leave` for the player, but a computer keeps the service as it stands, under the game's next
  computer number. If it was that player's turn, it joins the back of the computers' line. Otherwise
  no board is sent and the clock runs on, and a computer that was thinking thinks again.
- A game, waiting or begun, ends at once and with no result when its last person gives up, hands
  over or loses their seat. Someone who is cut off still counts as a person in it.
- A service that has left is still paid for a patch that it trimmed the most of, so the rival who
  finishes that patch gets nothing for it.
- In a game that has begun, a player whose connection ends for any reason but `quit` or a shutdown
  is cut off. Their seat is held and their goats go on earning. Neither dropping nor coming back
  restarts the turn clock or clears the count of missed turns.
- Computers never count toward the limit on held seats, which README.md gives.
- Rivals get no message at a drop or a return, but are shown `Waiting for ann, who is cut off.`
- Each person in each game has a new key of 12 lower-case letters and digits, which only they are
  told. It gives the seat any number of times, until that's given up or lost or the game ends.
- A result is kept for each player who was cut off at the end, so one game's may count more than
  once toward the limit. Its hour runs from the game's end, and asking doesn't extend it.
- `back KEY` works only at the name prompt, where `back` by itself is a name. It shows the board,
  and missed news isn't replayed.
- If the old connection is still open, it's sent what was waiting for it, told that the seat has
  moved, and ended. Nothing that it sends afterwards has any effect, and nor does its ending.
- Once a shutdown has begun, no line, drop, clock or computer changes a game. Those still in one,
  waiting or begun, are told only that it's shutting down, and so is anyone who asks for a seat by
  `new`, `join` or a key. Someone who leaves or quits still gets their own answer, but no rival
  hears of it.
- A connection ends at a line of over 256 bytes, after a minute of not reading, or once 256 KB is
  waiting to be sent to it. It also ends after a minute of silence at the name prompt or an hour
  later on, but never for silence while its player is in a game that has begun.
