import random
import ./game { Direction, example_game, game_with }
import ./layout { SeatCount }
import ./squares { square }

// Returns the first moves of a computer whose one rival always passes.
fn opening(level: Level) -> List<Move> {
  var game = example_game(["ann", "computer"]), moves = List<Move>()
  for _ in 0..4 {
    _ = game.play(0, :pass)
    move = choose(game, level)
    _ = game.play(1, move)
    moves.push(move)
  }

  moves
}

test "easy moves its stakes for the most coins this turn" {
  expect opening(:easy)
    == [:pass, :pass, :stake(:clover, square("g7")), :stake(:dumpling, square("e4"))]
}

test "hard also fences in a rival, and lets out its ropes" {
  expect opening(:hard) == [
    :fence(square("a3"), :across),
    :fence(square("d6"), :across),
    :rope(:dumpling, 4),
    :rope(:clover, 4),
  ]
}

test "with nothing to gain, a computer passes" {
  expect choose(game_with(2, []), each(Level.all)) == :pass
}

test "of equal moves, a computer takes the first goat's, to the first square" {
  // Either goat could be staked within reach of this grass, and Alfie's rope could be let out.
  game = game_with(2, [("b6", :grass(3))])
  expect choose(game, each(Level.all)) == :stake(:alfie, square("a5"))
}

// The choice as the rules word it. It tries every move for every goat, and ranks those that are
// accepted by a key, so it doesn't depend on the order in which they're tried.
fn model_choice(game: Game, level: Level) -> Move {
  turns = if level is :easy { 1 } else { 8 }
  var moves: List<(Move, (Int, Int, Int))> = [(:pass, (0, 0, 0))]
  for at in reverse 0..144 {
    for goat in Goat.all { moves.push((:stake(goat, at), (1, Int(goat), at))) }
    if level is :easy { continue }
    moves.push((:fence(at, :down), (3, at, 1)))
    moves.push((:fence(at, :across), (3, at, 0)))
    if not 2 <= at <= 12 { continue }
    for goat in Goat.all { moves.push((:rope(goat, at), (2, Int(goat), at))) }
  }

  var ranked = List<(Move, Int, (Int, Int, Int))>()
  for (move, place) in moves {
    var after = copy game, played = 1
    _ = after.play(game.turn, move) catch _ { continue }
    while played < turns and not after.is_over() {
      _ = after.play(after.turn, :pass)
      played += 1
    }

    totals = after.garden.accounts.map(account => account.grass + account.patches - account.fines)
    var rivals = List<Int>()
    for seat, service in after.services {
      if seat != game.turn and not service.has_left { rivals.push(totals[seat]) }
    }

    richest = if level is :hard { rivals.max() else panic("no rival") } else { 0 }
    ranked.push((move, totals[game.turn] - richest, place))
  }

  best = ranked.min_by(((_, figure, place)) => (-figure, place)) else panic("no move")
  best.0
}

// A game after some random turns. One service may have left, even the richest.
fn game_under_way(seed: u64, count: SeatCount) -> Game {
  var rng = random.new(seed), game = Game(seed, List.filled_by(count, i => "p{i}"))
  for _ in 0..rng.below(48) {
    goat = Goat.all[2 * game.turn + rng.below(2)]
    move: Move = match rng.below(3) {
      0 => :stake(goat, rng.below(144))
      1 => :rope(goat, rng.between(2, 6))
      else => :fence(rng.below(144), Direction.all[rng.below(2)])
    }

    _ = game.play(game.turn, move) catch _ { game.play(game.turn, :pass) }
  }

  leaver = rng.below(count)
  if count > 2 and leaver != game.turn and rng.chance(0.5) { game.withdraw(leaver) }
  game
}

test "a computer's choice agrees with a plain model" (seed: u64, count: SeatCount, level: Level) {
  set_time_limit(120s)
  game = game_under_way(seed, count)
  expect choose(game, level) == model_choice(game, level)
}
