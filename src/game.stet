// The turns of one game, from the first to the last.
import ./garden { Garden, Meal, Payout }
import ./grid { Square }
import ./herd { Goat, Seat }
import ./layout { SeatCount }
import ./rope { Length }

const turns_per_game = 48  // Two, three and four all divide it.
pub const panels_each = 3

// Which way a panel's second square lies from its first.
pub table Direction | dx: Int | dy: Int {
  across            | 1       | 0
  down              | 0       | 1
}

pub type Move = stake(Goat, Square) | rope(Goat, Length) | fence(Square, Direction) | pass
pub type Refusal = game_over | not_your_turn | not_your_goat(Goat) | no_panels | over_the_edge

pub data Service { name: Text, panels: Size = panels_each, has_left: Bool = false }

// What followed a move.
pub data Outcome { meals: List<Meal>, payouts: List<Payout> }

pub type Game {
  pub readonly garden: Garden,
  pub readonly services: List<Service>,
  pub readonly turn: Seat = 0,
  pub readonly round: Int = 1,
}
  claim 2 <= @services.size <= herd.max_seats

  // The game never waits for a service that has left.
  claim @turn < @services.size and not @services[@turn].has_left

  // A service's goats are in the garden for just as long as it's playing.
  claim every goat: Goat {
    (@garden.yard.find(goat) is not none)
      == (goat.owner < @services.size and not @services[goat.owner].has_left)
  }

pub fn Game.new(seed: u64, names: [Text]) -> Game {
  Game {
    garden: layout.new_garden(seed, SeatCount.of(names.size) else panic("2 to 4 can play")),
    services: names.map(name => Service { name }),
  }
}

pub fn Game.last_round(self) -> Int { turns_per_game / @services.size }

pub fn Game.is_over(self) -> Bool {
  claim result
    == (@round * @services.size > turns_per_game or not any a: Seat {
      any b: Seat { a != b and @is_playing(a) and @is_playing(b) }
    })

  @round > @last_round() or @services.count(service => not service.has_left) < 2
}

// Makes a move. Then the goats eat, finished patches are paid for, and the lawn grows.
pub fn Game.play(edit self, seat: Seat, move: Move) -> Outcome {
  claim if succeeds { seat == old @turn and not (old self).is_over() }
  claim if fails { self == old self }
  claim if succeeds { is_next_turn(old self, self) }
  claim if seat == old @turn and not (old self).is_over() and move is :pass { succeeds }

  // Nobody touches a rival's stake or rope.
  claim every goat: Goat {
    if goat.owner != seat { @garden.yard.rig(goat) == (old @garden.yard).rig(goat) }
  }

  if @is_over() { fail Refusal.game_over }
  if seat != @turn { fail Refusal.not_your_turn }
  @garden = @preview(seat, move)
  if move is :fence(_, _) { @services[seat].panels -= 1 }

  meals = @garden.graze(seat)
  payouts = @garden.pay_for_patches()
  @garden.regrow()
  prove every goat: Goat {
    (@garden.yard.rig(goat) is none) == ((old @garden.yard).rig(goat) is none)
  }

  @advance()
  Outcome { meals, payouts }
}

// Returns the garden as a move would leave it before the goats eat, whoever's turn it is.
pub fn Game.preview(self, seat: Seat, move: Move) -> Garden {
  claim if succeeds {
    every goat: Goat {
      (result.yard.find(goat) is none) == (@garden.yard.find(goat) is none)
    }
  }

  claim if succeeds {
    every goat: Goat {
      if goat.owner != seat { result.yard.rig(goat) == @garden.yard.rig(goat) }
    }
  }

  var garden = @garden
  match move {
    :stake(goat, _) | :rope(goat, _) if goat.owner != seat => fail Refusal.not_your_goat(goat)
    :stake(goat, square) => garden.move_stake(goat, square)
    :rope(goat, length) => garden.set_rope(goat, length)
    :fence(square, direction) => {
      if @services[seat].panels == 0 { fail Refusal.no_panels }
      end = grid.shifted(square, direction.dx, direction.dy) else fail Refusal.over_the_edge
      garden.put_fence(square, end)
    }
    :pass => {}
  }

  garden
}

// The service takes its goats home and can't win. Its fences stay.
pub fn Game.withdraw(edit self, seat: Seat) {
  require not @is_over()

  claim not @is_playing(seat)
  claim if seat == old @turn {
    is_next_turn(old self, self)
  } else {
    @turn == old @turn and @round == old @round
  }

  // The rivals' seats and goats, everyone's coins, and the lawn with its fences stay as they were.
  claim @services
    == (old @services).with_item_at(seat, Service { ..(old @services)[seat], has_left: true })
  claim every goat: Goat {
    @garden.yard.find(goat) == if goat.owner == seat { none } else { (old @garden.yard).find(goat) }
  }

  claim @garden.accounts == (old @garden).accounts and @garden.lawn == (old @garden).lawn

  if seat == @turn { @advance() }
  @services[seat].has_left = true
  goats = herd.owned_by(seat)
  for i, goat in goats {
    invariant every other: Goat {
      @garden.yard.find(other)
        == if goats[..i].has(other) { none } else { (old @garden.yard).find(other) }
    }

    @garden.send_home(goat)
  }
}

// Gives the turn to the next service that's still playing.
fn Game.advance(edit self) {
  claim terminates
  claim is_next_turn(old self, self)

  loop {
    invariant (@turn == old @turn and @round == old @round)
      or (is_next_turn(old self, self)
        and @services[@turn].has_left
        and (@round == old @round or @turn < old @turn))
    decreases (old @turn - @turn - 1).floor_mod(@services.size)

    @turn = (@turn + 1) % @services.size
    if @turn == 0 { @round += 1 }
    if not @services[@turn].has_left { return }
  }
}

// The turn has moved on, and no service that was playing has been skipped. A new round begins
// each time that it goes past the last seat.
spec fn is_next_turn(before: Game, after: Game) -> Bool {
  if before.turn < after.turn {
    after.round == before.round and every seat: Seat {
      if before.turn < seat < after.turn { not before.is_playing(seat) }
    }
  } else {
    after.round == before.round + 1 and every seat: Seat {
      if before.turn < seat or seat < after.turn { not before.is_playing(seat) }
    }
  }
}

pub spec fn Game.is_playing(self, seat: Seat) -> Bool {
  seat < @services.size and not @services[seat].has_left
}

// The seats of the services that haven't left.
pub fn Game.seats(self) -> List<Seat> {
  claim every seat: Seat { result.has(seat) == @is_playing(seat) }

  var seats = List<Seat>()
  for seat, service in @services {
    if not service.has_left { seats.push(seat) }
  }

  seats
}

// Of the services that haven't left, those with the most coins.
pub fn Game.leaders(self) -> List<Seat> {
  claim every seat: Seat {
    result.has(seat)
      == (@is_playing(seat) and every rival: Seat {
        if @is_playing(rival) { @coins(rival) <= @coins(seat) }
      })
  }

  seats = @seats()
  most = seats.map(seat => @garden.accounts[seat].total()).max()
  seats.filter(seat => @garden.accounts[seat].total() == most)
}

// This doesn't call Account.total, so that a slip there can't go unnoticed.
spec fn Game.coins(self, seat: Seat) -> Int {
  account = @garden.accounts[seat]
  account.grass + account.patches - account.fines
}
