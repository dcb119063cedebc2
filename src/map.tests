fn square(name: Str) -> Square { grid.parse(name) else panic("not a square") }

// Alfie's rope bends under a fence and reaches a bed, and Clover's reach overlaps it.
fn sample() -> Garden {
  var covers: lawn.Covers = [:grass(3); grid.square_count]
  covers[square("a4")] = :flowers
  covers[square("h2")] = :flowers
  covers[square("l12")] = :shed
  covers[square("k1")] = :grass(1)
  covers[square("l1")] = :grass(2)
  var garden = Garden(covers)
  garden.bring(:alfie, square("b2"))
  garden.bring(:clover, square("d5"))
  garden.put_fence(square("c1"), square("c2"))
  garden.set_rope(:alfie, 6)
  _ = garden.feed(:clover)
  _ = garden.feed(:clover)
  garden
}

test "the overview shows the garden and every goat's reach" {
  expect overview(sample()) == """
        a  b  c   d  e  f   g  h  i   j  k  l        a b c  d e f  g h i  j k l
     1  w  w  =   w  w  w   w  w  w   w  ,  v      1 a a =  . . .  . . .  . . .
     2  w Aw  =   w  w  w   w  *  w   w  w  w      2 a A =  . . .  . * .  . . .
     3  w  w  w   w  w  w   w  w  w   w  w  w      3 a a a  a . .  . . .  . . .

     4  *  w  w  C2  w  w   w  w  w   w  w  w      4 ! a +  c c .  . . .  . . .
     5  w  w  w   2  w  w   w  w  w   w  w  w      5 . a c  C c .  . . .  . . .
     6  w  w  w   w  w  w   w  w  w   w  w  w      6 . . c  c c .  . . .  . . .

     7  w  w  w   w  w  w   w  w  w   w  w  w      7 . . .  . . .  . . .  . . .
     8  w  w  w   w  w  w   w  w  w   w  w  w      8 . . .  . . .  . . .  . . .
     9  w  w  w   w  w  w   w  w  w   w  w  w      9 . . .  . . .  . . .  . . .

    10  w  w  w   w  w  w   w  w  w   w  w  w     10 . . .  . . .  . . .  . . .
    11  w  w  w   w  w  w   w  w  w   w  w  w     11 . . .  . . .  . . .  . . .
    12  w  w  w   w  w  w   w  w  w   w  w  #     12 . . .  . . .  . . .  . . #
    """
}

test "one goat's map shows the rope that each square takes" {
  expect rope_needed(sample(), :alfie).lines()[..7].join("\n") == """
          a    b    c     d    e    f     g    h    i     j    k    l
     1  1.5    1    =     .    .    .     .    .    .     .    .    .
     2    1    0    =     .    .    .     .    *    .     .    .    .
     3  1.5    1    2     3    .    .     .    .    .     .    .    .

     4 !2.5    2  2.5     .    .    .     .    .    .     .    .    .
     5    .    3    .     .    .    .     .    .    .     .    .    .
    """
}
