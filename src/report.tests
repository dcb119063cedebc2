import ./lawn
import ./squares { square }

const names: List<Text> = ["ann", "twelveletter", "cy", "di"]

test "a turn is told as its move, its meals and its payouts" {
  outcome = Outcome {
    meals: [
      Meal { goat: :clover, square: square("k11"), mouthful: :flowers },
      Meal { goat: :alfie, square: square("b2"), mouthful: :grass(3) },
      Meal { goat: :bramble, square: square("e5"), mouthful: :grass(1) },
    ],
    payouts: [Payout { patch: 5, shares: [9, 0, 9, 0] }],
  }

  expect turn(Game(1, names), 0, :rope(:alfie, 5), outcome) == """
    ann sets Alfie's rope to 2.5.
      Alfie trims b2 (+3). Bramble trims e5 (+1).
      Clover EATS THE FLOWERS at k11 (-8)!
      The patch around e5 is neatly finished: ann +9, cy +9.
    """
}

test action {
  :stake(:fig, 14)    => "moves Fig's stake to c2"
  :fence(14, :across) => "puts a fence panel across from c2"
  :fence(14, :down)   => "puts a fence panel down from c2"
}

test "every payout of a turn is told" {
  payouts = [Payout { patch: 0, shares: [0, 0, 0, 2] }, Payout { patch: 15, shares: [4, 0, 0, 0] }]
  expect turn(Game(1, names), 3, :pass, Outcome { meals: [], payouts }) == """
    di passes.
      The patch around b2 is neatly finished: di +2.
      The patch around k11 is neatly finished: ann +4.
    """
}

test "a tie between the longest names fits 80 columns" {
  long_names = List.filled_by(4, i => "elevenchars{i}")
  payout = Payout { patch: 15, shares: each([30, 0, 30, 0], [10, 10, 10, 10]) }
  news = turn(Game(1, long_names), 0, :pass, Outcome { meals: [], payouts: [payout] })
  expect news.lines().all(line => line.size <= 80)
}

test "the board fits 80 columns, and says whose turn it is" {
  game = Game(1, names)
  expect board(game, 0).lines().all(line => line.size <= 80)
  expect board(game, 0).contains("\n1 ann               0      3  Alfie     b2   b2    1.5  ")
  expect board(game, 0).ends_with("Round 1 of 12. Your turn: stake, rope, fence or pass.")
  expect board(game, 2).ends_with("Round 1 of 12. Waiting for ann.")
}

test "a goat's reach says how much rope the nearest bed takes" {
  var covers: lawn.Covers = [:grass(3); grid.square_count]
  covers[square("d3")] = :flowers
  var garden = Garden(covers)
  garden.bring(:alfie, square("b2"))
  garden.bring(:bramble, square("l12"))
  expect reach(garden, :alfie).ends_with("The nearest flower bed, at d3, takes 2.5.")
  expect reach(garden, :bramble).ends_with("reach a flower bed from there.")
  expect goat_line(garden, :alfie) == "Alfie     b2   b2    1.5  9 of grass"
  garden.set_rope(:alfie, 5)
  expect goat_line(garden, :alfie) == "Alfie     b2   b2    2.5  14 of grass, a bed!"
}

test "the last board gives the accounts and the winner" {
  var game = Game(1, names[..2])
  _ = game.play(0, :pass)
  game.withdraw(1)
  coins = game.garden.accounts[0].grass
  expect board(game, 0).ends_with("""
    The game is over.
      ann: {coins} for grass + 0 for patches - 0 in fines = {coins}
    ann wins!
    """)
}

test "a refusal is explained" {
  game = Game(1, names)
  expect refusal(() => { _ = game.preview(0, :pass) }) is none
  expect refusal(() => { _ = game.preview(0, :rope(:fig, 2)) }) == "Fig isn't your goat."
  expect refusal(() => { _ = game.preview(0, :stake(:alfie, square("e5"))) })
    == "there's a stake at e5."
}
