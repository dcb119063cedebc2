import ./layout
import ./squares { square }
import ./yard

// Alfie's rope bends under a fence and reaches a bed, and Clover's reach overlaps it.
fn sample() -> Garden {
  var covers: lawn.Covers = [:grass(3); grid.square_count]
  covers[square("a4")] = :flowers
  covers[square("h2")] = :flowers
  covers[square("l12")] = :shed
  covers[square("k1")] = :grass(1)
  covers[square("l1")] = :grass(2)
  var garden = Garden(covers)
  garden.bring(:alfie, square("b2"))
  garden.bring(:clover, square("d5"))
  garden.put_fence(square("c1"), square("c2"))
  garden.set_rope(:alfie, 6)
  _ = garden.feed(:clover)
  _ = garden.feed(:clover)
  garden
}

test "the overview shows the garden and every goat's reach" {
  expect overview(sample()) == """
        a  b  c   d  e  f   g  h  i   j  k  l        a b c  d e f  g h i  j k l
     1  w  w  =   w  w  w   w  w  w   w  ,  v      1 a a =  . . .  . . .  . . .
     2  w Aw  =   w  w  w   w  *  w   w  w  w      2 a A =  . . .  . * .  . . .
     3  w  w  w   w  w  w   w  w  w   w  w  w      3 a a a  a . .  . . .  . . .

     4  *  w  w  C2  w  w   w  w  w   w  w  w      4 ! a +  c c .  . . .  . . .
     5  w  w  w   2  w  w   w  w  w   w  w  w      5 . a c  C c .  . . .  . . .
     6  w  w  w   w  w  w   w  w  w   w  w  w      6 . . c  c c .  . . .  . . .

     7  w  w  w   w  w  w   w  w  w   w  w  w      7 . . .  . . .  . . .  . . .
     8  w  w  w   w  w  w   w  w  w   w  w  w      8 . . .  . . .  . . .  . . .
     9  w  w  w   w  w  w   w  w  w   w  w  w      9 . . .  . . .  . . .  . . .

    10  w  w  w   w  w  w   w  w  w   w  w  w     10 . . .  . . .  . . .  . . .
    11  w  w  w   w  w  w   w  w  w   w  w  w     11 . . .  . . .  . . .  . . .
    12  w  w  w   w  w  w   w  w  w   w  w  #     12 . . .  . . .  . . .  . . #
    """
}

test "one goat's map shows the rope that each square takes" {
  expect rope_needed(sample(), :alfie).lines()[..7].join("\n") == """
          a    b    c     d    e    f     g    h    i     j    k    l
     1  1.5    1    =     .    .    .     .    .    .     .    .    .
     2    1    0    =     .    .    .     .    *    .     .    .    .
     3  1.5    1    2     3    .    .     .    .    .     .    .    .

     4 !2.5    2  2.5     .    .    .     .    .    .     .    .    .
     5    .    3    .     .    .    .     .    .    .     .    .    .
    """
}

test "an eaten bed is still marked in a goat's reach, and paid stubble is nobody's" {
  var covers: lawn.Covers = [:paid_stubble; grid.square_count]
  for name in ["a1", "f1"] { covers[square(name)] = :stalks }
  var garden = Garden(covers)
  garden.bring(:alfie, square("b2"))
  expect overview(garden).lines()[1]
    == " 1  o  _  _   _  _  o   _  _  _   _  _  _      1 ! a a  . . o  . . .  . . ."
}

test "the overview marks just the squares that goats reach" (seed: u64, length: rope.Length) {
  var garden = layout.new_garden(seed, 4)
  for goat in Goat.all {
    if length != yard.first_rope { garden.set_rope(goat, length) }
  }

  reaches = Goat.all.map(goat => garden.yard.reach(goat))
  rows = overview(garden).lines()[1..].filter(line => not line.is_empty())
  for y, row in rows {
    for x, mark in row[48..].words().list() {
      is_reached = reaches.any(reach => reach[12 * y + x] is not none)
      expect is_reached == not [".", "*", "#"].has(mark)
    }
  }
}
