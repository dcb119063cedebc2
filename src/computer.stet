// How a computer chooses its move. It tries each on a copy of the game, and nothing is random.
import ./game { Game, Move }
import ./grid { square_count }
import ./herd { Goat, Seat }
import ./rope

// `horizon` is how many turns it looks ahead, counting its own.
pub table Level | horizon: Int {
  easy          | 1
  hard          | 8
}

// Returns the best move for the service whose turn it is.
pub fn choose(game: Game, level: Level) -> Move {
  require not game.is_over()

  // A person could make this move in that seat.
  claim game.is_lawful(game.turn, result) and is_weighed(level, result)

  // No other move that it weighs is worth more, or is worth as much and is preferred.
  claim every move: Move {
    if is_weighed(level, move) and worth(game, level, move) is some(figure) {
      worth(game, level, result) is some(most)
        and (figure < most or (figure == most and rank(result) <= rank(move)))
    }
  }

  var best = Move.pass
  var best_worth = worth(game, level, :pass) else panic("a pass on one's own turn was refused")
  moves = candidates(game.turn, level)
  for at, move in moves {
    invariant worth(game, level, best) == best_worth and is_weighed(level, best)
    invariant every later in at..moves.size { rank(best) < rank(moves[later]) }
    invariant worth(game, level, :pass) is some(figure) and (figure < best_worth or best is :pass)
    invariant every seen in 0..at {
      if worth(game, level, moves[seen]) is some(figure) {
        figure < best_worth or (figure == best_worth and rank(best) <= rank(moves[seen]))
      }
    }

    if worth(game, level, move) is some(figure) and figure > best_worth {
      best = move
      best_worth = figure
    }
  }

  best
}

spec fn is_weighed(level: Level, move: Move) -> Bool {
  level is :hard or move is :pass | :stake(_, _)
}

// Of equal moves, the one with the lowest rank is preferred.
spec fn rank(move: Move) -> Int {
  match move {
    :pass => 0
    :stake(goat, square) => 10_000 + 1000 * Int(goat) + square
    :rope(goat, length) => 20_000 + 1000 * Int(goat) + length
    :fence(square, direction) => 30_000 + 2 * square + if direction is :across { 0 } else { 1 }
  }
}

// The moves besides a pass that a computer weighs, lawful or not. Of equals, it prefers the first.
fn candidates(seat: Seat, level: Level) -> List<Move> {
  claim lists_ranks_below(result, seat, if level is :easy { 20_000 } else { 40_000 })

  var moves = List<Move>()
  for i, goat in Goat.all {
    if goat.owner != seat { continue }
    for square in 0..square_count {
      invariant lists_ranks_below(moves, seat, 10_000 + 1000 * i + square)

      moves.push(:stake(goat, square))
    }
  }

  if level is :easy { return moves }

  for i, goat in Goat.all {
    if goat.owner != seat { continue }
    for length in rope.shortest..rope.longest + 1 {
      invariant lists_ranks_below(moves, seat, 20_000 + 1000 * i + length)

      moves.push(:rope(goat, length))
    }
  }

  for square in 0..square_count {
    invariant lists_ranks_below(moves, seat, 30_000 + 2 * square)

    moves.push(:fence(square, :across))
    moves.push(:fence(square, :down))
  }

  moves
}

// The list has just the seat's moves that rank after a pass and below `end`, in that order.
spec fn lists_ranks_below(moves: [Move], seat: Seat, end: Int) -> Bool {
  (every move: Move {
    moves.has(move) == (is_for(seat, move) and 0 < rank(move) < end)
  })
    and every i in 0..moves.size {
      every j in 0..i { rank(moves[j]) < rank(moves[i]) }
    }
}

spec fn is_for(seat: Seat, move: Move) -> Bool {
  match move {
    :stake(goat, _) | :rope(goat, _) => goat.owner == seat
    :fence(_, _) | :pass => true
  }
}

// What a move is worth to the service whose turn it is, or none if the rules refuse it.
fn worth(game: Game, level: Level, move: Move) -> Int? {
  claim (result is not none) == (not game.is_over() and game.is_lawful(game.turn, move))

  seat = game.turn
  var future = copy game
  _ = future.play(seat, move) catch _ { return none }
  for _ in 1..level.horizon {
    if future.is_over() { break }
    _ = future.play(future.turn, :pass) catch _ { panic("a pass on one's own turn was refused") }
  }

  match level {
    :easy => coins(future, seat)
    :hard => coins(future, seat) - richest_rival_coins(future, seat)
  }
}

fn richest_rival_coins(game: Game, seat: Seat) -> Int {
  rivals = game.seats().filter(other => other != seat)
  rivals.map(rival => coins(game, rival)).max() else panic("a game has no rival in it")
}

fn coins(game: Game, seat: Seat) -> Int { game.garden.accounts[seat].total() }
