# Notes

## Open questions
SPEC.md is a short brief. These readings of it shape the game most, and the owner may want others.

- **What is the shortest path?** Here a rope runs from square to square. A straight step takes 1 of
  its length and a diagonal step takes 1.5, and it can't cut the corner of a shed or a fence. It
  isn't a taut line at any angle, so that a player can count it out on the map.
- **Whose goats eat after a turn?** Here all of them do, one mouthful each.
- **Whose stakes and ropes may a player change?** Here only their own. A fence may hinder anyone.
- **Does a fence stand on squares or between them?** Here it stands on two squares of lawn.
- **Does anything have to outlast the server?** Here nothing does: there are no accounts, and a
  restart ends the games.
- **Who is paid for a patch that was mostly trimmed by a service that has left?** Here that service
  still is, so the rival who finishes the patch gets nothing for it. It could go to whoever trimmed
  the most of those still playing, but then a player could hand a friend a patch by leaving.
- **Should a dropped connection lose the seat at once?** Here it does, even for the leader on the
  last turn. The seat could be held for a while, but a player would need a password to claim it.

## Rules that must always hold
1. My goat reaches a square if, and only if, the shortest path from its stake around the sheds and
   fences fits its rope.
2. No goat is ever beyond its own rope's reach. A fence that would leave one there is refused.
3. A goat eats flowers if it can reach any, and otherwise the tallest grass that it can reach.
4. Each mouthful is eaten once and credited once, to the service whose goat ate it.
5. A patch is paid for only when it's finished, and the same work is never paid for twice.
6. Only I can play my turn or handle my goats, and a move that's refused costs me nothing.
7. A rival who goes silent, stops reading or drops out can't hold up my game for long.
8. A lawful move on my turn is accepted, and does just what it says.
9. After every turn, each goat that has food in reach eats, and each finished patch is paid for.
   My coins change by just the meals and payouts that I'm told of.
10. A rival's leaving doesn't touch my goats or my coins.
11. Of those who stay to the end, whoever has the most coins wins. A shutdown makes nobody a winner.
12. Silence costs me my seat only at my third missed turn in a row, however long I waited for rivals.

## Other rules
The game's own rules, as the `rules` command gives them, are in src/rulebook.stet. Besides those:

- A name is 1 to 12 ASCII letters or digits, is shown in lower case, and is held until its
  connection ends. Commands ignore case, and a blank line is ignored.
- Anyone may join any open game. Seats go in the order of joining, and seat 1 moves first. Those
  who are waiting hear nothing until the game begins. `games` lists the 20 oldest.
- Each garden is random, with four quarters that are alike. Two services start in opposite corners.
  Three leave a corner empty, which gives seats 1 and 3 more room than seat 2.
- Goats start on ropes of 1.5, with no flowers in reach.
- Goats don't block each other or each other's ropes, and may share a square. Stakes may not.
- A stake can be carried over a shed or a fence, so no goat is penned in for good.
- Stakes and panels go only on lawn, and not on a bed, even an eaten one. A panel can't cover a
  stake or a goat. Covering a patch's last grass can finish it.
- A move that would change nothing is refused. Trying a fence shows the panels held before it.
- Of equally good squares at the same distance, a goat eats the first in reading order.
- An eaten bed doesn't stop its patch from being finished, but adds nothing to the price. The odd
  coins of a shared patch aren't paid. A total can be negative, and equal totals share the win.
- A turn is passed after two minutes. Three such turns in a row lose the seat.
- Leaving or disconnecting gives up the seat for good. That service's goats go, its fences and
  stubble stay, and it can't win, though it can still take a patch's pay from those who trimmed
  less. The others keep the same number of rounds, and the last one left wins.
- A shutdown ends each game with no result. The players are only told that it's shutting down.
- A connection ends at a line of over 256 bytes, after a minute of not reading, or once 256 KB is
  waiting to be sent to it. It also ends after a minute of silence at the name prompt or an hour
  later on, but never for silence while its player is in a game that has begun.
