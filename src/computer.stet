// How a computer chooses its move. It tries each on a copy of the game, and nothing is random.
import ./game { Direction, Game, Move }
import ./grid { square_count }
import ./herd { Seat }
import ./rope

// `horizon` is how many turns it looks ahead, counting its own.
pub table Level | horizon: Int {
  easy          | 1
  hard          | 8
}

// Returns the best move for the service whose turn it is.
pub fn choose(game: Game, level: Level) -> Move {
  require not game.is_over()

  var best = Move.pass
  var best_worth = worth(game, level, :pass) else panic("a pass on one's own turn was refused")
  for move in candidates(game.turn, level) {
    if worth(game, level, move) is some(figure) and figure > best_worth {
      best = move
      best_worth = figure
    }
  }

  best
}

// The moves besides a pass that a computer weighs, lawful or not. Of equals, it prefers the first.
fn candidates(seat: Seat, level: Level) -> List<Move> {
  var moves = List<Move>()
  for goat in herd.owned_by(seat) {
    for square in 0..square_count { moves.push(:stake(goat, square)) }
  }

  if level is :easy { return moves }

  for goat in herd.owned_by(seat) {
    for length in rope.shortest..rope.longest + 1 { moves.push(:rope(goat, length)) }
  }

  for square in 0..square_count {
    for direction in Direction.all { moves.push(:fence(square, direction)) }
  }

  moves
}

// What a move is worth to the service whose turn it is, or none if the rules refuse it.
fn worth(game: Game, level: Level, move: Move) -> Int? {
  seat = game.turn
  var future = copy game
  _ = future.play(seat, move) catch _ { return none }
  for _ in 1..level.horizon {
    if future.is_over() { break }
    _ = future.play(future.turn, :pass) catch _ { panic("a pass on one's own turn was refused") }
  }

  match level {
    :easy => coins(future, seat)
    :hard => coins(future, seat) - richest_rival_coins(future, seat)
  }
}

fn richest_rival_coins(game: Game, seat: Seat) -> Int {
  rivals = game.seats().filter(other => other != seat)
  rivals.map(rival => coins(game, rival)).max() else panic("a game has no rival in it")
}

fn coins(game: Game, seat: Seat) -> Int { game.garden.accounts[seat].total() }
