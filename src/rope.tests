import random

// Blocks each square that's drawn as #, from the garden's top left corner.
fn drawn(rows: [Str]) -> Blocked {
  var blocked: Blocked = [false; square_count]
  for y, text in rows {
    for x, byte in text.bytes { blocked[at(x, y)] = byte == '#' }
  }

  blocked
}

test "on open ground, a rope of 1.5 reaches three squares by three" {
  reach = measure(drawn([]), at(5, 5), 3)
  for square in 0..square_count {
    expect (reach[square] is not none) == (grid.squares_apart(square, at(5, 5)) <= 1)
  }

  expect reach[at(5, 5)] == 0 and reach[at(6, 5)] == 2 and reach[at(6, 6)] == 3
}

test "a rope bends around a fence, and has to be long enough for that" {
  fence = drawn([".#.", ".#.", "..."])
  expect measure(fence, at(0, 0), 12)[at(2, 0)] == 12
  expect measure(fence, at(0, 0), 11)[at(2, 0)] is none
  expect measure(fence, at(0, 0), 12)[at(1, 0)] is none
}

test "a rope can't slip between corners, or wrap around the garden's edge" {
  expect measure(drawn([".#", "#."]), at(0, 0), longest).count(n => n is not none) == 1
  expect measure(drawn([]), at(11, 0), longest)[at(0, 1)] is none
}

// Lays the rope along every path in turn, and keeps the shortest to each square.
fn lay(walls: Set<(Int, Int)>, x: Int, y: Int, used: Int, rope: Int, edit best: Map<Int, Int>) {
  if used > rope or x < 0 or x > 11 or y < 0 or y > 11 or walls.has((x, y)) { return }
  if best.get(y * 12 + x) is some(known) and known <= used { return }
  best[y * 12 + x] = used
  for (dx, dy) in [(1, 0), (-1, 0), (0, 1), (0, -1)] {
    lay(walls, x + dx, y + dy, used + 2, rope, edit best)
  }

  for (dx, dy) in [(1, 1), (-1, 1), (1, -1), (-1, -1)] {
    if walls.has((x + dx, y)) or walls.has((x, y + dy)) { continue }
    lay(walls, x + dx, y + dy, used + 3, rope, edit best)
  }
}

test "reach agrees with trying every path" (seed: u64, stake: Square, rope: Length) {
  var rng = random.new(seed), blocked = drawn([]), walls = Set<(Int, Int)>()
  for _ in 0..rng.below(70) {
    square = rng.below(square_count)
    if square == stake { continue }
    blocked[square] = true
    walls.add((square % 12, square / 12))
  }

  var best = Map<Int, Int>()
  lay(walls, stake % 12, stake / 12, 0, rope, edit best)
  for square, needed in measure(blocked, stake, rope) { expect needed == best.get(square) }
}

test "a length reads back" {
  length = each(shortest..longest + 1)
  expect parse(show(length)) == length
}

test "a length that isn't in half squares from 1 to 6 is refused" {
  expect parse(each("", "0.5", "6.5", "2.25", "2.", ".5", "-2", "9223372036854775807")) is none
}
