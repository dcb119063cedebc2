// How far a rope reaches. It runs from square to square, and bends around whatever is blocked.
// Lengths are counted in half squares, so a straight step takes 2 and a diagonal one takes 3.
import ./grid { Square, at, column, row, square_count }

pub const shortest = 2
pub const longest = 12

pub type Length = Int where shortest <= it <= longest

// True for each square that has a shed or a fence on it.
pub type Blocked = [Bool; square_count]

// For each square, the length of the shortest path to it, or none if the rope doesn't reach it.
pub type Reach = [Int?; square_count]

// A rope can step to a neighboring square if it touches nothing on the way. So a diagonal step
// can't cut a corner, or slip between two obstacles.
pub spec fn is_step(blocked: Blocked, from: Square, to: Square) -> Bool {
  from != to
    and -1 <= column(from) - column(to) <= 1
    and -1 <= row(from) - row(to) <= 1
    and not (blocked[from] or blocked[to])
    and not (blocked[at(column(from), row(to))] or blocked[at(column(to), row(from))])
}

pub spec fn step_length(from: Square, to: Square) -> Int {
  if column(from) == column(to) or row(from) == row(to) { 2 } else { 3 }
}

// Some path from the stake to the square is no longer than `length`. That's the same as saying
// that the shortest one is.
pub spec fn fits(blocked: Blocked, stake: Square, square: Square, length: Int) -> Bool {
  decreases max(length, 0)

  if length < 0 { return false }
  if square == stake { return true }
  if length < 2 { return false }
  any before: Square {
    is_step(blocked, before, square)
      and fits(blocked, stake, before, length - step_length(before, square))
  }
}

pub spec fn is_within(reach: Reach, square: Square, length: Int) -> Bool {
  reach[square] is some(needed) and needed <= length
}

// Pays the rope out half a square at a time, and notes when each square comes within it.
pub fn measure(blocked: Blocked, stake: Square, rope: Length) -> Reach {
  // The rope reaches just the squares that a path fits.
  claim every square: Square {
    (result[square] is not none) == fits(blocked, stake, square, rope)
  }

  // What's noted for a square is the length of the shortest path to it.
  claim every square: Square {
    every length in 0..=rope {
      is_within(result, square, length) == fits(blocked, stake, square, length)
    }
  }

  var reach: Reach = [none; square_count]
  reach[stake] = 0
  for length in 1..rope + 1 { reach = pay_out(blocked, stake, reach, length) }

  reach
}

// Given what every shorter rope reaches, adds the squares that one of `length` does.
fn pay_out(blocked: Blocked, stake: Square, known: Reach, length: Int) -> Reach {
  proved require 1 <= length <= longest
  proved require every square: Square {
    if known[square] is some(n) { 2 * grid.squares_apart(stake, square) <= n < length }
  }

  proved require every square: Square {
    every shorter in 0..length {
      is_within(known, square, shorter) == fits(blocked, stake, square, shorter)
    }
  }

  claim every square: Square {
    if result[square] is some(n) { 2 * grid.squares_apart(stake, square) <= n <= length }
  }

  claim every square: Square {
    every upto in 0..=length {
      is_within(result, square, upto) == fits(blocked, stake, square, upto)
    }
  }

  // Every step takes at least 2, so only the squares near the stake need a look.
  steps = length / 2
  prove every square: Square {
    if is_next(blocked, known, square, length) { grid.squares_apart(stake, square) <= steps }
  }

  var reach = known
  for y in max(row(stake) - steps, 0)..min(row(stake) + steps + 1, grid.side) {
    for x in max(column(stake) - steps, 0)..min(column(stake) + steps + 1, grid.side) {
      invariant is_paid_out(blocked, known, reach, length, y * grid.side + x)

      square = at(x, y)
      if known[square] is none and is_one_step_on(blocked, known, square, length) {
        reach[square] = length
      }
    }
  }

  reach
}

// Of the squares before `end`, just those that `length` is the first to reach have been added.
spec fn is_paid_out(blocked: Blocked, known: Reach, reach: Reach, length: Int, end: Int) -> Bool {
  every square: Square {
    is_added = square < end and known[square] is none and is_next(blocked, known, square, length)
    reach[square] == if is_added { length } else { known[square] }
  }
}

// Whether a path to one of the square's neighbors leaves enough of `length` for the last step.
spec fn is_next(blocked: Blocked, known: Reach, square: Square, length: Int) -> Bool {
  any before: Square {
    is_step(blocked, before, square)
      and is_within(known, before, length - step_length(before, square))
  }
}

fn is_one_step_on(blocked: Blocked, known: Reach, square: Square, length: Int) -> Bool {
  claim result == is_next(blocked, known, square, length)

  x = column(square)
  y = row(square)
  if blocked[square] { return false }
  for near_y in max(y - 1, 0)..min(y + 2, grid.side) {
    for near_x in max(x - 1, 0)..min(x + 2, grid.side) {
      near = at(near_x, near_y)
      if near == square or blocked[near] { continue }
      if blocked[at(near_x, y)] or blocked[at(x, near_y)] { continue }
      step = if near_x == x or near_y == y { 2 } else { 3 }
      if known[near] is some(needed) and needed <= length - step { return true }
    }
  }

  false
}

// Shows a number of half squares as players write it, such as 2 or 2.5.
pub fn show(halves: Int) -> Text { "{halves / 2}{if halves % 2 == 0 { "" } else { ".5" }}" }

pub fn parse(word: Str) -> Length? {
  (whole, fraction) = word.cut('.')
  half = match fraction else "0" {
    "0" => 0
    "5" => 1
    else => return none
  }

  Length.of(2 * Int(try u8.of(try whole.parse_digits(10))) + half)
}
