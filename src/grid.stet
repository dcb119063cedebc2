// The garden's squares, which are numbered in reading order. Players call them a1 to l12.

pub const side = 12
pub const square_count = side * side
pub const patch_side = 3
pub const patches_across = side / patch_side
pub const patch_count = patches_across * patches_across

pub type Coordinate = Int where 0 <= it < side
pub type Square = Int where 0 <= it < square_count
pub type Patch = Int where 0 <= it < patch_count

pub fn column(square: Square) -> Coordinate { square % side }

pub fn row(square: Square) -> Coordinate { square / side }

pub fn at(x: Coordinate, y: Coordinate) -> Square { y * side + x }

// Returns the square that's `dx` to the right and `dy` down, or none if that's outside the garden.
pub fn shifted(square: Square, dx: Int, dy: Int) -> Square? {
  at(try Coordinate.of(column(square) + dx), try Coordinate.of(row(square) + dy))
}

// How many of a chess king's moves apart two squares are, whatever stands between them.
pub fn squares_apart(a: Square, b: Square) -> Int {
  max((column(a) - column(b)).abs(), (row(a) - row(b)).abs())
}

pub fn patch_of(square: Square) -> Patch {
  row(square) / patch_side * patches_across + column(square) / patch_side
}

pub fn middle_of(patch: Patch) -> Square {
  claim patch_of(result) == patch

  at(patch % patches_across * patch_side + 1, patch / patches_across * patch_side + 1)
}

pub fn column_name(x: Coordinate) -> Char { Char(u8('a' + x)) }

pub fn name(square: Square) -> Text { "{column_name(column(square))}{row(square) + 1}" }

pub fn parse(word: Str) -> Square? {
  x = try Coordinate.of(Int(try word.get(0)) - 'a')
  number = try word.bytes[1..].parse_digits(10)
  if 1 <= number <= side { at(x, Int(number) - 1) } else { none }
}

expect name(0) == "a1" and name(13) == "b2" and name(143) == "l12"
expect shifted(11, 1, 0) is none and shifted(11, -1, 1) == 22 and shifted(3, 0, -1) is none

test "a square's name reads back" {
  square = each(0..square_count)
  expect parse(name(square)) == square
}

test "a name outside the garden is refused" {
  word = each("", "a", "a0", "a13", "m1", "1a", "a-1", "é1", "a99999999999999999999")
  expect parse(word) is none
}
