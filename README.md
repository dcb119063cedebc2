# Goats on Tethers

Goats on Tethers is a territory game for two to four rival lawn services, which people or computers
run. You move your stakes, choose your ropes and put down fences so that your goats trim the lawn
and miss the flowers. This program is the game's server, and players reach it over TCP with any
line-by-line client, such as nc or telnet.

## A first game
Build the server and start it. It prints `listening on 127.0.0.1:9000`, and runs until you stop it.

    stet build
    tmp/main --listen 127.0.0.1:9000

In another terminal, connect with `nc 127.0.0.1 9000`. Type the lines that are marked with `>`,
without the mark. Each `...` stands for a map of the garden and a list of the goats, and the first
also explains the map's symbols.

    Welcome to Goats on Tethers. What's your name?
    > ann
    Hello, ann. Type games to find a game, new 2 to open one, rules or help.
    To play the computer, type new 2 easy.
    > new 2 easy
    Game 1 begins. You're service 1, with Alfie and Bramble.
    If you're cut off, connect again and type: back n154kpkft7mv
    ...
    Round 1 of 24. Your turn: stake, rope, fence or pass.
    > rope alfie 1
    ann sets Alfie's rope to 1.
      Alfie trims b2 (+3). Bramble trims e4 (+3).
      Clover trims k11 (+3). Dumpling trims g8 (+3).
    easy-1 passes.
      Alfie trims c2 (+3). Bramble trims f5 (+3).
      Clover trims j11 (+3). Dumpling trims h9 (+3).
    ...
    Round 2 of 24. Your turn: stake, rope, fence or pass.
    > quit
    Goodbye.

The key and the garden are random. So the line with the key varies, and so do the maps and lists,
the four lines on what the goats trim, and easy-1's move, which may be a stake move. The other lines
are always the same on a server that has just started.

## Playing
To play a friend, type `new 2`, and have them type `join` and the number that you're given. There
are no accounts, and the traffic is plain text, including the keys. Type `rules` for the full rules,
and `help` for every command. On your turn, you make one of these moves.

| Move | What it does |
|-|-|
| `stake alfie c4` | It moves a stake and its goat, up to 4 columns and 4 rows. |
| `rope alfie 2.5` | It sets a rope's length, from 1 to 6 in halves. |
| `fence c3 down` | It puts one of your three panels on c3 and c4, or with `across`, on c3 and d3. |
| `pass` | It leaves things as they are. |

At any time, `try rope alfie 3` previews a move, and `reach alfie` shows how much rope each square
takes. After every turn all the goats eat, and you see the garden beside a map of their reach:

        a  b  c   d  e  f        a b c  d e f
     1  w  w  =   w  w  w      1 a a =  . . .
     2  w Aw  =   w  w  w      2 a A =  . . .    Alfie's rope bends under the fence (=) to d3,
     3  w  w  w   w  w  w      3 a a a  a . .    but it also reaches the flowers (*) at a4.

     4  *  w  w  C2  w  w      4 ! a +  c c .
     5  w  w  w   2  w  w      5 . a c  C c .    Clover has trimmed two squares for service 2.
     6  w  w  w   w  w  w      6 . . c  c c .

A mouthful of grass pays its height, from 1 to 3, and one of flowers costs 8. A 3 by 3 patch that's
all trimmed pays 2 a square, and 8 for each bed in bloom, to whoever trimmed the most of it. Grass
grows back after 12 turns. The most coins after 48 turns wins.

## Computers
`new 3 easy hard` opens a game with two computers in it, named `easy-1` and `hard-2`. While a game
waits, the person who has been there longest can type `add easy` or `add hard` to fill its next
seat. A computer is paid and fined like anyone, and can win. There's no chance in how it plays:

- **Easy** weighs a pass and every lawful stake move, and takes the one that leaves it the most
  coins at the end of this turn.
- **Hard** weighs every lawful move. It supposes that everyone then passes, until eight turns have
  been played, counting this one, or the game ends. It takes the move with the highest figure for
  its own coins less those of its richest rival who's still playing.
- Of equal moves, both prefer pass, then stake, rope and fence. Then comes the first goat, the first
  square in reading order, the shorter rope, and across before down.

A computer moves by itself, and has no clock and no key. If someone leaves while it's thinking, it
thinks again. On a busy server, computers wait in line, and those in games where someone is
connected go first. You're told of their moves as of anyone's, but are sent the board only when the
turn comes to a person, whose two minutes start then, or the game ends.

A game goes on while it has a person, even one who is cut off, and at least one rival. When its last
person leaves, quits or loses the seat, it ends at once with no result. So does one that's waiting.

## Leaving a computer in your place
Plain `leave` takes your goats home. Once a game has begun, you can instead type `leave easy` or
`leave hard`, on anyone's turn, and a computer of that level takes over your service. It keeps the
seat, goats, stakes, ropes, panels, stubble and coins, plays like any other computer, and can win.
It takes the game's next computer number, and goes by that name from then on. The others are told:

    bob has left, and hard-1 takes over.

If it was your turn, the computer plays it. Otherwise the turn and its clock go on as they were. For
you it's just like `leave`: you hear no more of the game, your key stops working, and you can open
or join another at once. If you were the game's last person, it ends with no result.

## Coming back
When a game begins, each player alone is given a key:

    If you're cut off, connect again and type: back 7kq2m0xw4hd9

If your connection drops, your seat and name are held, and your goats go on eating and earning.
Connect again and type that in place of your name, and you're shown the board, though not the news
that you missed. It also works while the old connection is still open, and ends that one. Anyone who
has the key can do this, so keep it to yourself.

The clock doesn't stop: a turn is passed after two minutes, and the third in a row loses the seat.
You can win while you're cut off. The key gives you the seat until you leave, quit or lose it, or
the game ends.

If the game ends with a result while you're cut off, then for an hour your key shows you that
result, win or lose, as often as you ask. You're still at the name prompt, and your old name is
free.

## Limits
How much the server takes on depends on its memory limit. That's `STET_MEMORY`, as in
`STET_MEMORY=256M`, or else the container's or the machine's. Below 32M the server refuses to start,
says why, and exits with 2.

**Held seats.** With 256M or more, the server holds seats for up to 10,000 players at once. With
less it holds fewer in proportion, so 1,875 at 48M and 1,250 at 32M. Beyond that, a drop gives up
the seat. Held seats are first come, first served, so one client can use them all.

**Results.** It keeps as many results for players who were cut off as it can hold seats, and beyond
that forgets the oldest. They use up no held seats.

**Connections.** There's room for one for each megabyte, up to about three quarters of the limit on
open files. A tenth of them, rounded up, are kept for coming back, so 26 of the 256 at 256M. While
players with names hold all the others, `back KEY` works as usual, but a new name gets `The server
is full. Try again later.` and its connection ends. Once that tenth is taken too, even by callers at
the name prompt, everyone is turned away with those words.

## What's proved and what's only tested
A proof covers every input, while a test covers only those that it tries. Each rule below says which
of its parts have which. To check them all, run `stet prove --thorough` and then
`stet test --thorough --scripts`.

One limit applies to every proof: it says what a step does if that step finishes. Checking and
making a move is proved never to crash or hang, but the rest of a turn, and of the server, is only
tested for that. Indexes and sums that aren't proved safe are checked at run time.

### The game
These proofs assume that the numbering of squares and patches, the owner of each goat, and constants
such as the prices, the fine and the 12 turns of regrowth are right. The scorekeeping test has its
own copy of those. The claims are in src/game.stet, unless another file is named.

**The start**
- Only tested: A game starts with the right layout, stakes, ropes and panels, and with empty
  accounts.

**Reach** (src/rope.stet)
- Proved: A goat reaches a square exactly when the shortest path from its stake, around the sheds
  and fences, fits its rope.
- Only tested: The maps show that reach.

**Tethers** (src/yard.stet)
- Proved: No goat is ever beyond its own rope's reach. A fence panel that would strand one is
  refused, and no goat is moved to make room.

**Moves**
- Proved: A move is accepted exactly when it's lawful, it's that seat's turn and the game isn't
  over. It changes just the stake, rope or two squares that it names, and never a rival's stake or
  rope. A fence takes one panel. A move that's refused changes nothing in the game.
- Only tested: A refusal gives the right reason.
- Checked on every call: Only a service that's playing tries a move.

**Meals**
- Proved: After every move or pass each goat eats once, the mover's first, unless nothing is left in
  its reach. It eats flowers if it can reach any, and otherwise the tallest grass. Each mouthful
  that's reported was there, is gone, and went to one goat.
- Only tested: Of equally good squares, a goat eats the one that the rules name.

**Patches**
- Proved: Every patch that's finished once the goats have eaten is paid for that turn, and no other
  is. Its price goes to whoever trimmed the most, even if they've left. A tie shares it, less any
  odd coins. The stubble that finished it is used up.

**Accounts and lawn**
- Proved: A turn changes each account by just the meals and payouts that it reports. It changes the
  lawn by just those, the move's fence and one turn's regrowth.

**Turns**
- Proved: The turn goes to the next service that's still playing, and never rests with one that has
  left. By the rules, the game is over just when its rounds are played or one service is left.
- Only tested: The server ends a game then, and doesn't end one early.

**Leaving**
- Proved: A service that leaves without handing over takes its own goats home. Its rivals' goats and
  panels, everyone's coins, the lawn and the fences stay as they were.
- Checked on every call: Nobody leaves a game that's over.

**Winning**
- Proved: The winners are just those still playing who have the most coins, counting grass, patches
  and fines.
- Only tested: The result that players are shown names those winners.

**A computer's choice** (src/computer.stet)
- Proved: It chooses a move that a person could lawfully make in its seat, and easy chooses only a
  pass or a stake move. Of the moves that it weighs, none scores higher, and a tie goes by the order
  above.
- Only tested: It works out each move's score rightly.

### The server
These proofs go by the server's own records of who sits where, which seats are computers' and whose
key is whose. They assume that the deadlines, the time, and the counts of missed turns and of
players who are cut off are right, and that no two connections have the same id. It's only tested
that the server sets up those records rightly.

**Commands and messages**
- Only tested: The server sets out to do what you typed, so that `pass` asks for a pass, for
  example, and `games` doesn't give up your seat. The messages have the right words, and are
  delivered.

**Joining**
- Only tested: Each person is seated rightly, even when several act at once, and computers are added
  and named as above.

**Your moves** (src/playing.stet)
- Proved: A move that you ask for is played only from your seat, in your game. The news of a move is
  written from its own meals and payouts.
- Only tested: The server does play a lawful move that you type, and keeps what came of it.

**Silence** (src/playing.stet)
- Proved: The server passes for you only once your time is up. Running out of time makes no service
  leave but your own, and only once two missed turns are counted against you.
- Only tested: A silent rival can't hold up a game, and missed turns are counted rightly, so that
  silence costs a seat no sooner than the third.

**A computer's turn** (src/computer_turns.stet)
- Proved: Its move is played only on a computer's turn, and only if the game is still just as it was
  when the thinking began. Starting to think changes no game. A computer never runs out of time.
- Only tested: Each computer's turn is taken, in order, with the move that it chose, and the right
  news is sent. A person's clock starts with their own turn, so computers never cost anyone a turn.

**Giving up a seat** (src/leaving.stet)
- Proved: When you leave, quit or disconnect, no service but your own is made to leave a game that
  has begun.
- Only tested: The others' game goes on, and they keep their seats in one that's waiting. Leaving,
  quitting or dropping from a waiting game does give up your seat.

**Handing over** (src/leaving.stet)
- Proved: Until a shutdown begins, a handover is accepted exactly when you're in a game that has
  begun, and a refusal changes nothing. That game goes on just if it has another person. If so, a
  computer of the level that you asked for has your seat, and the only other change to the game is
  your service's name. So the garden, everyone's coins and panels, the turn and its clock stay as
  they were. You're left with no seat and no key, and no other game, seat or key changes.
- Only tested: The computer gets the right name, the others are told of it, and it plays the turn if
  that was yours.

**The last person** (src/leaving.stet)
- Proved: Once a seat is given up, handed over or lost, its game, waiting or begun, either is gone
  or still has a person in it.
- Only tested: A game goes on for as long as it has a person and a rival.

**Drops** (src/leaving.stet, src/capacity.stet)
- Proved: While fewer players are counted as cut off than the limit on held seats, a drop from a
  game that has begun leaves you your name, seat and key. It changes no game, clock or count of
  missed turns. That limit follows from the memory as above.
- Only tested: The server reads its memory limit, holds no more seats than it should, and has room
  for the abandoned games. A name is freed when its held seat ends.

**Coming back** (src/returning.stet)
- Proved: Until a shutdown begins, taking up a seat succeeds exactly when the key is in the server's
  records of seats. The new connection gets the seat of that key's owner. That changes no other
  player, and no game, key, clock or count of missed turns.
- Only tested: A key is told only to its player, and ends with its seat. Keys have the right form
  and spread. Each is 62 bits from the system's random source, and wrong guesses aren't limited.

**Missed results** (src/results.stet)
- Proved: A key finds only the result that was filed under it, and for no more than an hour.
- Only tested: The right results are filed and forgotten, and a finished game's key gives no seat or
  name.

**One connection** (src/talk.stet)
- Proved: Only your current connection can move, leave, hand over or quit for you. A command from an
  older one changes nothing, and its ending changes no player, game or key.
- Only tested: The server ends a connection when it should, including one whose seat has moved.

**A full server** (src/lobby.stet, src/capacity.stet)
- Proved: A free name is turned away exactly when the connections that are counted as having names
  leave no more than the kept tenth.
- Only tested: The server reads its limit on connections, and a key works in the kept tenth.

**A shutdown** (src/main.stet)
- Proved: The server plays a move or makes a service leave, for a person, a clock or a computer,
  only if its latest check found that no shutdown had begun.
- Only tested: Nobody then hands over a service, takes a seat or comes back to one, and those still
  in a game are told nothing but goodbye.

## How it's tested
The server's tests run it on a simulated network and clock. AGENTS.md says where each subject's are.

The scorekeeping test, src/books.tests, plays random games, with and without services that leave,
beside separate books that are kept from the opening layout and the moves alone. They have to agree
on which moves are refused, and on every meal, payout, square and leader. Reach is compared with a
search of every path, and a computer's choice with a plain model of its rules.

The scripts in test/ run the built server:
- many_games.py plays fifty games at once.
- busy_computers.py times a hard computer on a quiet server, including one that's just been handed a
  service, and other people's answers while 300 hard computers play.
- abandoned_computers.py times a computer behind 9,000 abandoned games.
- held_seats.py cuts off 10,000 players, and then one more.
- flood_of_drops.py drops 12,000 players with little memory, and checks that others still get in.
- whole_game_among_strangers.py plays a game to its end with little memory, while strangers abandon
  a random mix of games.
- full_server.py fills the connections.
- startup.py checks how the server refuses to start.

The scripts in slow/ take minutes, so `stet test` doesn't run them. Run them after `stet build`:

    PROGRAM=tmp/main PORT=9000 slow/small_server_clocks.py 32M
    PROGRAM=tmp/main PORT=9000 slow/abandoned_computers_finish.py
