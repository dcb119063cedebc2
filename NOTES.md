# Notes

## Open questions
SPEC.md is a short brief. These readings of it shape the game most, and the owner may want others.

- **What is the shortest path?** Here a rope runs from square to square. A straight step takes 1 of
  its length and a diagonal step takes 1.5, and it can't cut the corner of a shed or a fence. It
  isn't a taut line at any angle, so that a player can count it out on the map.
- **Whose goats eat after a turn?** Here all of them do, one mouthful each.
- **Whose stakes and ropes may a player change?** Here only their own. A fence may hinder anyone.
- **Does a fence stand on squares or between them?** Here it stands on two squares of lawn.
- **Does anything have to outlast the server?** Here nothing does: there are no accounts, and a
  restart ends the games.

## Rules that must always hold
1. My goat reaches a square if, and only if, the shortest path from its stake around the sheds and
   fences fits its rope.
2. No goat is ever beyond its own rope's reach. A fence that would leave one there is refused.
3. A goat eats flowers if it can reach any, and otherwise the tallest grass that it can reach.
4. Each mouthful is eaten once and credited once, to the service whose goat ate it.
5. A patch is paid for only when it's finished, and the same work is never paid for twice.
6. Only I can play my turn or handle my goats, and a move that's refused costs me nothing.
7. A rival who goes silent, stops reading or drops out can't hold up my game for long.
