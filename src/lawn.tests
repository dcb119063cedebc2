import ./grid { at }

fn lawn_with(changes: [(Square, Cover)], elsewhere: Cover = :grass(1)) -> Lawn {
  var covers: Covers = [elsewhere; square_count]
  for (square, cover) in changes { covers[square] = cover }
  Lawn(covers)
}

// Returns what a goat would eat, in order, if it were left at f6 on a rope of 1.5.
fn menu(take lawn: Lawn) -> Text {
  reach = rope.measure([false; square_count], at(5, 5), 3)
  var names = List<Text>()
  while lawn.best_square(reach) is some(square) {
    _ = lawn.eat(square, 0)
    names.push(grid.name(square))
  }

  names.join(" ")
}

test "of equal grass, a goat eats the nearest to its stake, and then in reading order" {
  expect menu(lawn_with([])) == "f6 f5 e6 g6 f7 e5 g5 e7 g7"
}

test "flowers come first and then the tallest grass, but only within reach" {
  lawn = lawn_with([
    (at(6, 6), :flowers),
    (at(4, 6), :grass(3)),
    (at(5, 4), :grass(2)),
    (at(7, 5), :flowers),
  ])
  expect menu(lawn) == "g7 e7 f5 f6 e6 g6 f7 e5 g5"
}

test "grass grows back a stage every twelve turns after it's eaten, and so do flowers" {
  var lawn = lawn_with([(0, :grass(2)), (1, :flowers), (2, :fence)])
  for _ in 0..5 { lawn.regrow() }
  expect lawn.eat(0, 3) == :grass(2) and lawn.eat(1, 3) == :flowers

  for turn in 0..60 {
    expect lawn.covers[0] == if turn < 12 { :stubble(3) } else { :grass(min(turn / 12, 3)) }
    expect lawn.covers[1] == if turn < 12 { :stalks } else { :flowers }
    expect lawn.covers[2] == :fence
    lawn.regrow()
  }
}

test "a patch is signed off once, when the last of its lawn is trimmed" {
  var lawn = lawn_with([(at(3, 0), :flowers), (at(4, 0), :stalks), (at(5, 0), :shed)])
  for square in [at(3, 1), at(4, 1), at(5, 1), at(3, 2)] { _ = lawn.eat(square, 2) }
  _ = lawn.eat(at(4, 2), 0)
  expect lawn.sign_off(1) is none
  _ = lawn.eat(at(5, 2), 0)
  expect lawn.sign_off(1) == Work { trimmed: [2, 0, 4, 0], blooms: 1 }
  expect lawn.sign_off(1) is none
}

test "trimming one square of a patch that was paid for doesn't finish it again" {
  var lawn = lawn_with([(0, :grass(1))], elsewhere: :paid_stubble)
  _ = lawn.eat(0, 0)
  expect lawn.sign_off(0) is none
}

test "a patch with no lawn is never finished" {
  var lawn = lawn_with([(0, :flowers)], elsewhere: :fence)
  expect lawn.sign_off(0) is none
}
