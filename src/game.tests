const names: List<Text> = ["ann", "bob", "cy", "di"]

fn square(name: Str) -> Square { grid.parse(name) else panic("not a square") }

fn pass(edit game: Game) { _ = game.play(game.turn, :pass) }

test "every service gets the same number of turns, in the order of the seats" {
  count = each(2, 3, 4)
  var game = Game(1, names[..count])
  for turn in 0..48 {
    expect not game.is_over() and game.turn == turn % count and game.round == turn / count + 1
    pass(edit game)
  }

  expect game.play(0, :pass) fails :game_over
}

test "a service plays only its own turn and its own goats" {
  var game = Game(1, names[..2])
  expect game.play(1, :rope(:clover, 4)) fails :not_your_turn
  expect game.play(0, :rope(:clover, 4)) fails :not_your_goat(:clover)
  expect game.play(0, :stake(:hazel, 0)) fails :not_your_goat(:hazel)
  expect game.play(0, :rope(:alfie, 2)).meals.map(meal => meal.goat)
    == [:alfie, :bramble, :clover, :dumpling]
  expect game.play(1, :pass).meals.map(meal => meal.goat) == [:clover, :dumpling, :alfie, :bramble]
}

test "a service has three panels, and a refused one isn't used up" {
  var game = Game(1, names[..2])
  game.garden = Garden([:paid_stubble; grid.square_count])
  expect game.play(0, :fence(square("l1"), :across)) fails :over_the_edge
  expect game.play(0, :fence(square("a12"), :down)) fails :over_the_edge
  for name in ["a1", "c1", "e1"] {
    _ = game.play(0, :fence(square(name), :across))
    pass(edit game)
  }

  expect game.garden.lawn.covers[..6].all(cover => cover is :fence)
  expect game.play(0, :fence(square("g1"), :across)) fails :no_panels
  expect game.services[1].panels == 3
}

test "a service that leaves is skipped and can't win, and the last one left does" {
  var game = Game(1, names)
  game.withdraw(1)
  pass(edit game)
  expect game.turn == 2 and game.garden.yard.goats().size == 6
  expect game.leaders() == [0, 2, 3]

  game.withdraw(2)
  expect game.turn == 3 and not game.is_over()
  game.withdraw(0)
  expect game.is_over() and game.leaders() == [3]
}
