import ./lawn { Cover, Covers }
import ./report
import ./squares { square }

const names: List<Text> = ["ann", "bob", "cy", "di"]

fn pass(edit game: Game) { _ = game.play(game.turn, :pass) }

test "every service gets the same number of turns, in the order of the seats" {
  count = each(2, 3, 4)
  var game = Game(1, names[..count])
  for turn in 0..48 {
    expect not game.is_over() and game.turn == turn % count and game.round == turn / count + 1
    pass(edit game)
  }

  expect game.play(0, :pass) fails :game_over
}

test "a service plays only its own turn and its own goats" {
  var game = Game(1, names[..2])
  expect game.play(1, :rope(:clover, 4)) fails :not_your_turn
  expect game.play(0, :rope(:clover, 4)) fails :not_your_goat(:clover)
  expect game.play(0, :stake(:hazel, 0)) fails :not_your_goat(:hazel)
  expect game.play(0, :rope(:alfie, 2)).meals.map(meal => meal.goat)
    == [:alfie, :bramble, :clover, :dumpling]
  expect game.play(1, :pass).meals.map(meal => meal.goat) == [:clover, :dumpling, :alfie, :bramble]
}

test "a service has three panels, and a refused one isn't used up" {
  var game = game_with(2, [])
  expect game.play(0, :fence(square("l1"), :across)) fails :over_the_edge
  expect game.play(0, :fence(square("a12"), :down)) fails :over_the_edge
  for name in ["a1", "c1", "e1"] {
    _ = game.play(0, :fence(square(name), :across))
    pass(edit game)
  }

  expect game.garden.lawn.covers[..6].all(cover => cover is :fence)
  expect game.play(0, :fence(square("g1"), :across)) fails :no_panels
  expect game.services[1].panels == 3
}

test "a service that leaves is skipped and can't win, and the last one left does" {
  var game = Game(1, names)
  game.withdraw(1)
  pass(edit game)
  expect game.turn == 2 and game.garden.yard.goats().size == 6
  expect game.leaders() == [0, 2, 3]

  game.withdraw(2)
  expect game.turn == 3 and not game.is_over()
  game.withdraw(0)
  expect game.is_over() and game.leaders() == [3]
}

// A game in a garden of paid stubble, but for `changes`. Each service's first goat is staked in the
// middle of a patch of the top row, at b2, e2, h2 or k2, and its second is far below it.
pub fn game_with(count: SeatCount, changes: [(Str, Cover)]) -> Game {
  var covers: Covers = [:paid_stubble; grid.square_count]
  for (name, cover) in changes { covers[square(name)] = cover }
  var garden = Garden(covers)
  for seat in 0..count {
    for i, goat in herd.owned_by(seat) { garden.bring(goat, grid.at(3 * seat + 1, 9 * i + 1)) }
  }

  Game { ..Game(1, names[..count]), garden }
}

// Sheds on all of the first patch but for b1 and b2, where Alfie is staked.
const sheds: List<(Str, Cover)> = ["a1", "c1", "a2", "c2", "a3", "b3", "c3"].map(at => (at, :shed))

// Plays one turn, and then returns the last board's words as if that had been the last.
fn ending_after_a_turn(take game: Game) -> Text {
  pass(edit game)
  game.round = game.last_round() + 1
  report.status(game, 0).trim()
}

test "a patch's pay counts toward the win" {
  game = game_with(2, sheds + [("b1", :grass(1)), ("b2", :stalks), ("e2", :grass(2))])
  expect ending_after_a_turn(game) == """
    The game is over.
      ann: 1 for grass + 2 for patches - 0 in fines = 3
      bob: 2 for grass + 0 for patches - 0 in fines = 2
    ann wins!
    """
}

test "a fine counts against the win, even if every total is negative" {
  game = game_with(2, [("b2", :flowers), ("b11", :flowers), ("e2", :flowers)])
  expect ending_after_a_turn(game) == """
    The game is over.
      bob: 0 for grass + 0 for patches - 8 in fines = -8
      ann: 0 for grass + 0 for patches - 16 in fines = -16
    bob wins!
    """
}

test "equal totals share the win, however they were earned" {
  food: List<(Str, Cover)> = [("b1", :grass(1)), ("e2", :grass(2)), ("h2", :grass(3))]
  expect ending_after_a_turn(game_with(3, sheds + food + [("b2", :stalks)])) == """
    The game is over.
      ann: 1 for grass + 2 for patches - 0 in fines = 3
      cy: 3 for grass + 0 for patches - 0 in fines = 3
      bob: 2 for grass + 0 for patches - 0 in fines = 2
    ann and cy share the win!
    """
}

test "the board shows each service's total, the panels that it has left, and where its goats are" {
  var game = game_with(2, sheds + [("b1", :grass(3)), ("b2", :stalks), ("a12", :flowers)])
  _ = game.play(0, :fence(square("l1"), :down))
  expect report.picture(game, game.garden).ends_with("""
    Service         Coins Panels  Goat      At   Stake Rope Reach
    1 ann              -3      2  Alfie     b1   b2    1.5  no grass, a bed!
                                  Bramble   a12  b11   1.5  no grass, a bed!
    2 bob               0      3  Clover    e2   e2    1.5  no grass
                                  Dumpling  e11  e11   1.5  no grass
    """)
}

test "a tried fence shows the panels that would be left, down to the last" {
  var game = game_with(2, [])
  for i, at in ["j1", "k1", "l1"] {
    tried = report.preview(game, 1, :fence(square(at), :down))
    expect tried.contains("  3  Alfie") and tried.contains("  {2 - i}  Clover")
    for move in [Move.pass, :rope(:clover, 4), :stake(:clover, square("f2"))] {
      expect report.preview(game, 1, move).contains("  {3 - i}  Clover")
    }

    pass(edit game)
    _ = game.play(1, :fence(square(at), :down))
  }
}

test "each refusal of a move says what's in the way" {
  var game = game_with(2, [("c2", :grass(1)), ("a1", :flowers), ("f5", :shed)])
  game.garden.set_rope(:clover, 4)
  _ = game.garden.feed(:clover)  // It walks from e2 to c2.
  (move, reason) = each(
    (Move.rope(:alfie, 3), "that's how it is already. To do nothing, pass."),
    (Move.stake(:alfie, square("b7")), "a stake moves at most 4 columns and 4 rows."),
    (Move.stake(:alfie, square("a1")), "a1 isn't lawn."),
    (Move.fence(square("e5"), :across), "f5 isn't lawn."),
    (Move.fence(square("l5"), :across), "the panel would stick out of the garden."),
    (Move.fence(square("c1"), :down), "there's a goat at c2."),
    (Move.fence(square("d1"), :down), "that would leave Clover beyond the rope's reach."),
  )
  expect report.refusal(() => { _ = game.play(0, move) }) == reason
}

test "a service that has left still takes a patch's pay from one that trimmed less, but can't win" {
  var game = game_with(
    3,
    sheds[2..] + [("a1", :stubble(2)), ("b1", :stubble(2)), ("c1", :shed), ("b2", :grass(1))],
  )
  game.withdraw(2)
  outcome = game.play(0, :pass)
  expect outcome.payouts == [Payout { patch: 0, shares: [0, 0, 6, 0] }]
  expect game.garden.accounts.map(account => account.total()) == [1, 0, 6, 0]
  expect game.leaders() == [0]
  expect report.turn(game, 0, :pass, outcome).ends_with("neatly finished: cy +6.")
}

// The garden that the examples of the computers' play are set in.
const example_rows: List<Text> = [
  "wvv *ww wvv www",
  "wvv ##w www wvv",
  "wwv www vv* vvv",
  "vw* vvv vwv w#*",
  "vwv www wwv w#w",
  "wwv vww wwv www",
  "www vww wwv vww",
  "w#w vww www vwv",
  "*#w vwv vvv *wv",
  "vvv *vv www vww",
  "vvw www w## vvw",
  "www vvw ww* vvw",
]

// A new game in that garden, with the usual first stakes and ropes.
pub fn example_game(players: [Text]) -> Game {
  var covers: Covers = [:shed; grid.square_count]
  for at, symbol in example_rows.join("").replace(" ", "").bytes {
    covers[at] = match symbol {
      'v' => :grass(2)
      'w' => :grass(3)
      '*' => :flowers
      else => :shed
    }
  }

  usual = Game(1, players)
  var garden = Garden(covers)
  for goat in usual.garden.yard.goats() { garden.bring(goat, usual.garden.yard.tether(goat).stake) }
  Game { ..usual, garden }
}
