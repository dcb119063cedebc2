// Plays random games beside the garden owner's own books. Those are kept from the opening layout
// and the moves alone, and never from what the game reports. All that they borrow from the game
// is rope.measure, which rope.tests compares with a search of its own.
import random
import ./game { Direction, Game, Move }
import ./garden { Meal, Payout }
import ./grid
import ./herd { Goat }
import ./lawn { Cover }
import ./layout { SeatCount }
import ./rope { Blocked }
import ./yard { Tether }

type Books {
  heights: List<Int> = [],  // at the start: 1 to 3 for grass, and 0 for anything else
  lawn: Set<Int> = Set(),
  beds: Set<Int> = Set(),
  sheds: Set<Int> = Set(),
  blocked: Blocked = [false; 144],
  eaten_on: Map<Int, Int> = Map(),    // the turn on which each square was last eaten
  unpaid_for: Map<Int, Int> = Map(),  // who trimmed each square of fresh stubble
  tethers: Map<Goat, Tether> = Map(),
  coins: [Int; 4] = [0; 4],
  panels: [Int; 4] = [3; 4],
  turn: Int = 0,        // how many have been played
  schedule: List<Int>,  // the seat for each turn that's still to come
  playing: List<Int>,
}

fn Books.new(game: Game) -> Books {
  count = game.services.size
  var books = Books {
    schedule: List.filled_by(48, i => i % count),
    playing: List.filled_by(count, i => i),
  }

  for square, cover in game.garden.lawn.covers {
    books.heights.push(if cover is :grass(height) { height } else { 0 })
    if cover is :grass(_) { books.lawn.add(square) }
    if cover is :flowers { books.beds.add(square) }
    if cover is :shed { books.sheds.add(square) }
    books.blocked[square] = cover is :shed
  }

  for goat in Goat.all[..2 * count] {
    stake = game.garden.yard.tether(goat).stake
    books.tethers[goat] = Tether { stake, rope: 3, standing_at: stake }
  }

  books
}

fn Books.is_in_bloom(self, square: Int) -> Bool {
  @beds.has(square) and not (@eaten_on.get(square) is some(eaten) and @turn < eaten + 12)
}

fn Books.height(self, square: Int) -> Int {
  if not @lawn.has(square) { return 0 }
  if @eaten_on.get(square) is some(eaten) { return min((@turn - eaten) / 12, 3) }
  min(@heights[square] + @turn / 12, 3)
}

fn Books.cover(self, square: Int) -> Cover {
  if @blocked[square] {
    return if @sheds.has(square) { :shed } else { :fence }
  }

  if @beds.has(square) {
    return if @is_in_bloom(square) { :flowers } else { :stalks }
  }

  if @height(square) > 0 { return :grass(@height(square)) }
  if @unpaid_for.get(square) is some(seat) { :stubble(seat) } else { :paid_stubble }
}

fn is_held(blocked: Blocked, tether: Tether) -> Bool {
  rope.measure(blocked, tether.stake, tether.rope)[tether.standing_at] is not none
}

fn Books.is_free_lawn(self, square: Int) -> Bool {
  @lawn.has(square) and @tethers.all((_, tether) => tether.stake != square)
}

// Makes a move, or returns false if the rules refuse it.
fn Books.make(edit self, seat: Int, move: Move) -> Bool {
  if seat != @schedule[0] { return false }
  match move {
    :stake(goat, _) | :rope(goat, _) if Int(goat) / 2 != seat => return false
    :stake(goat, to) => {
      from = @tethers[goat].stake
      if (from % 12 - to % 12).abs() > 4 or (from / 12 - to / 12).abs() > 4 { return false }
      if not @is_free_lawn(to) { return false }
      @tethers[goat] = Tether { ..@tethers[goat], stake: to, standing_at: to }
    }
    :rope(goat, length) => {
      if @tethers[goat].rope == length { return false }
      var tether = Tether { ..@tethers[goat], rope: length }
      if not is_held(@blocked, tether) { tether.standing_at = tether.stake }
      @tethers[goat] = tether
    }
    :fence(start, direction) => {
      if @panels[seat] == 0 or (direction is :across and start % 12 == 11) { return false }
      squares = [start, start + if direction is :across { 1 } else { 12 }]
      if not squares.all(square => @is_free_lawn(square)) { return false }
      var blocked = @blocked
      for square in squares { blocked[square] = true }
      if not @tethers.all((_, tether) => is_held(blocked, tether)) { return false }
      @blocked = blocked
      for square in squares { @lawn.swap_remove(square) }
      @panels[seat] -= 1
    }
    :pass => {}
  }

  true
}

fn Books.graze(edit self, mover: Int) -> List<Meal> {
  var meals = List<Meal>()
  for place in 0..8 {
    goat = Goat.all[(2 * mover + place) % 8]
    tether = @tethers.get(goat) else continue
    var menu = List<(Int, Int, Int)>()  // The least of these is the goat's choice.
    for square, found in rope.measure(@blocked, tether.stake, tether.rope) {
      needed = found else continue
      if @is_in_bloom(square) { menu.push((-99, needed, square)) }
      if @height(square) > 0 { menu.push((-@height(square), needed, square)) }
    }

    (_, _, square) = menu.min() else continue
    if @is_in_bloom(square) {
      meals.push(Meal { goat, square, mouthful: :flowers })
      @coins[Int(goat) / 2] -= 8
    } else {
      meals.push(Meal { goat, square, mouthful: :grass(@height(square)) })
      @coins[Int(goat) / 2] += @height(square)
      @unpaid_for[square] = Int(goat) / 2
    }

    @eaten_on[square] = @turn
    @tethers[goat] = Tether { ..tether, standing_at: square }
  }

  meals
}

fn Books.settle(edit self) -> List<Payout> {
  var payouts = List<Payout>()
  for patch, corner in [0, 3, 6, 9, 36, 39, 42, 45, 72, 75, 78, 81, 108, 111, 114, 117] {
    squares = [0, 1, 2, 12, 13, 14, 24, 25, 26].map(offset => corner + offset)
    lawn = squares.filter(s => @lawn.has(s))
    if lawn.is_empty() or lawn.any(s => @height(s) > 0 or not @unpaid_for.has(s)) { continue }

    price = 2 * lawn.size + 8 * squares.count(s => @is_in_bloom(s))
    work = [0, 1, 2, 3].map(seat => lawn.count(s => @unpaid_for.get(s) == seat))
    winners = [0, 1, 2, 3].filter(seat => work[seat] == work.max())
    var shares = [0; 4]
    for seat in winners {
      shares[seat] = price / winners.size
      @coins[seat] += shares[seat]
    }

    for s in lawn { _ = @unpaid_for.swap_remove(s) }
    payouts.push(Payout { patch, shares })
  }

  payouts
}

fn Books.leave(edit self, seat: Int) {
  @playing.retain(other => other != seat)
  @schedule.retain(other => other != seat)
  @tethers.retain((goat, _) => Int(goat) / 2 != seat)
}

fn Books.is_over(self) -> Bool { @schedule.is_empty() or @playing.size == 1 }

fn Books.expect_to_match(self, game: Game) {
  expect game.garden.accounts.map(account => account.total()) == @coins
  for square, cover in game.garden.lawn.covers { expect cover == @cover(square) }
  for goat in Goat.all { expect game.garden.yard.find(goat) == @tethers.get(goat) }
  for seat, service in game.services { expect service.panels == @panels[seat] }
  expect game.is_over() == @is_over()
  if not @is_over() { expect game.turn == @schedule[0] }

  best = @playing.map(seat => @coins[seat]).max()
  expect game.leaders().map(seat => Int(seat)) == @playing.filter(seat => @coins[seat] == best)
}

// Now and then it's for a goat that isn't the seat's, or isn't even in the game.
fn random_move(edit rng: random.Rng, game: Game, seat: Int) -> Move {
  goat = Goat.all[if rng.chance(0.1) { rng.below(8) } else { 2 * seat + rng.below(2) }]
  near = game.garden.yard.find(goat)?.stake else 0
  target = grid.shifted(near, rng.between(-5, 5), rng.between(-5, 5)) else near
  match rng.below(4) {
    0 => :stake(goat, target)
    1 => :rope(goat, rng.between(2, 12))
    2 => :fence(target, Direction.all[rng.below(2)])
    else => :pass
  }
}

// Before each move, someone leaves with the given chance. Returns how many turns were played.
fn play_beside_books(seed: u64, count: SeatCount, leaving: F64) -> Int {
  var rng = random.new(seed), game = Game(seed, List.filled_by(count, i => "p{i}"))
  var books = Books(game)
  while not books.is_over() {
    anyone = books.playing[rng.below(books.playing.size)]
    if rng.chance(leaving) {
      game.withdraw(anyone)
      books.leave(anyone)
    } else {
      seat = if rng.chance(0.1) { anyone } else { books.schedule[0] }
      move = random_move(edit rng, game, seat)
      if books.make(seat, move) {
        outcome = game.play(seat, move)
        expect outcome.meals == books.graze(seat)
        expect outcome.payouts == books.settle()
        books.turn += 1
        _ = books.schedule.remove(0)
      } else {
        expect game.play(seat, move) fails
      }
    }

    books.expect_to_match(game)
  }

  books.turn
}

test "a random game agrees with the owner's books" (seed: u64, count: SeatCount) {
  set_time_limit(120s)
  expect play_beside_books(seed, count, leaving: 0.0) == 48
}

test "a random game that services leave agrees with the books" (seed: u64, count: SeatCount) {
  set_time_limit(120s)
  expect play_beside_books(seed, count, leaving: 0.03) <= 48
}
