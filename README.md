# Goats on Tethers

A territory game for two to four rival lawn services, served over TCP. Move your stakes, choose your
ropes and put down fences so that your goats trim the lawn and miss the flowers.

    stet build
    tmp/main --listen 127.0.0.1:9000

Each player connects with a line-by-line client, such as `nc 127.0.0.1 9000` or telnet, and types a
name. One types `new 2`, and the other `join 1`. The traffic is plain text, and there are no
passwords. `rules` and `help` explain the rest.

| On your turn | |
|-|-|
| `stake alfie c4` | Moves a stake and its goat, up to 4 columns and 4 rows |
| `rope alfie 2.5` | Sets a rope, from 1 to 6 in halves |
| `fence c3 down` | Puts one of your three panels on c3 and c4 (or `across`) |
| `pass` | Leaves things as they are |

At any time, `try rope alfie 3` previews a move, and `reach alfie` shows how much rope each square
takes. After every turn all the goats eat, and you see the garden beside a map of their reach:

        a  b  c   d  e  f        a b c  d e f
     1  w  w  =   w  w  w      1 a a =  . . .
     2  w Aw  =   w  w  w      2 a A =  . . .    Alfie's rope bends under the fence (=) to d3,
     3  w  w  w   w  w  w      3 a a a  a . .    but it also reaches the flowers (*) at a4.

     4  *  w  w  C2  w  w      4 ! a +  c c .
     5  w  w  w   2  w  w      5 . a c  C c .    Clover has trimmed two squares for service 2.
     6  w  w  w   w  w  w      6 . . c  c c .

A mouthful of grass pays its height, from 1 to 3, and one of flowers costs 8. A 3 by 3 patch that's
all trimmed pays 2 a square, and 8 for each bed in bloom, to whoever trimmed the most of it. Grass
grows back after 12 turns. The most coins after 48 turns wins.

## What's proved
- A goat reaches a square exactly when the shortest path from its stake, around the sheds and
  fences, fits its rope (src/rope.stet).
- No goat is ever beyond its own rope's reach. A fence panel that would strand one is refused, and
  no goat is moved to make room (src/yard.stet).
- When a goat feeds, it eats within its reach: flowers if it can reach any, and otherwise the
  tallest grass (src/garden.stet).
- A mouthful is gone once it's eaten, and goes on its owner's account once and on nobody else's.
  Apart from regrowth and fencing, the grass that's standing plus the grass that's been credited
  never changes (src/garden.stet).
- A patch is paid for only if it's finished, and signing it off uses up the stubble that finished
  it. Given who trimmed how much, only those who did the most are paid, and never more in all than
  the patch is worth (src/lawn.stet, src/pay.stet).
- A move is accepted only from the seat whose turn it is, and never changes a rival's stake or
  rope. One that's refused changes nothing in the game (src/game.stet).

## What's only tested
- The numbering of squares and patches, which the proofs take as given. Reach is also compared with
  a search of every path, which has its own coordinates.
- That each goat feeds once a turn, ties between squares, the pace of regrowth, the counting of a
  patch's work and its exact price. The accounts of random games are compared with separate books.
- The garden's layout, the limits on stakes and panels, the order of turns and who wins.
- The maps, messages and commands, and that a connection plays only its own seat.
- Joining, leaving, timeouts and players who act at once, on a simulated network.
  test/many_games.py plays fifty games at once on the built server.
