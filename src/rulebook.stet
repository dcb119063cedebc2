// The rules, as a player reads them.
import ./computer { Level }
import ./game { panels_each }
import ./lawn { regrowth_turns }
import ./lobby
import ./map
import ./pay { flower_fine, per_bloom, per_square }
import ./yard { max_carry }

pub const text: Text = """
  You run a lawn service with two goats. Whoever has the most coins wins.

  On your turn, you have {lobby.turn_time.seconds()} seconds to do one thing:
    Move a stake, with its goat, to lawn up to {max_carry} columns and {max_carry} rows away.
    Change a rope's length. A goat that it no longer reaches returns to its stake.
    Put down one of your {panels_each} fence panels, which covers two squares of lawn for
    good. It can't leave any goat beyond its rope's reach.

  A rope bends around sheds and fences, and can't cut their corners. A straight
  step takes 1 of its length, and a diagonal step takes 1.5.

  After every turn, every goat eats one square in its reach, the mover's first.
    Flowers, if it can reach any. Its owner is fined {flower_fine}.
    Or else the tallest grass, nearest its stake. That pays its height, 1 to 3.

  The garden has 16 patches, each 3 by 3. When all of a patch's lawn is unpaid
  stubble, it pays {per_square} for each of those squares and {per_bloom} for each bed in bloom.
  That goes to whoever trimmed the most of it, and a tie shares it.

  Stubble turns to grass after {regrowth_turns} turns, so finish a patch before then. Grass
  grows by 1 every {regrowth_turns} turns, and eaten flowers are back after {regrowth_turns}.

  When a game begins you're given a key. Keep it to yourself. If you're cut off,
  connect again and type back and the key in place of your name. Your seat is
  held and your goats go on eating, but the clock still runs, and missing {lobby.max_missed_turns}
  turns in a row loses the seat. Typing leave or quit gives it up at once. If
  the game ends while you're cut off, your key shows the result for an hour.

  Computers can take seats. Name them as you open a game, as in new 3 easy hard,
  or if you've waited there longest, type add easy or add hard. They're paid and
  fined like anyone and can win, and there's no chance in how they play.
    Easy weighs a pass and every stake move, and takes the one that leaves it
    the most coins at the end of this turn.
    Hard weighs every move. It supposes that everyone then passes, until {Level.hard.horizon} turns
    have been played, counting this one, or the game ends. It takes the best for
    its own coins less those of its richest rival who's still playing.
    Of equal moves, both prefer pass, then stake, rope and fence. Then comes the
    first goat, the first square in reading order, the shorter rope, and across
    before down. If someone leaves while one is thinking, it thinks again.

  If you have to go once a game has begun, type leave easy or leave hard, on
  anyone's turn. A computer takes over your service, with its goats, panels and
  coins, under its own name. You've then left for good, and your key won't work.

  A computer moves by itself and has no clock. You're sent the board when the
  turn comes to a person, whose time starts then. A game goes on while it has a
  person, even one who is cut off, and a rival. When its last person goes, it
  ends at once with no result.

  {map.key}
  """
