// The turns of one game, from the first to the last.
import ./garden { Garden, Meal, Payout }
import ./grid { Square }
import ./herd { Goat, Seat }
import ./lawn { Covers }
import ./layout { SeatCount }
import ./rope { Length }
import ./yard { Tether }

const turns_per_game = 48  // Two, three and four all divide it.
pub const panels_each = 3

// Which way a panel's second square lies from its first.
pub table Direction | dx: Int | dy: Int {
  across            | 1       | 0
  down              | 0       | 1
}

pub type Move = stake(Goat, Square) | rope(Goat, Length) | fence(Square, Direction) | pass
pub type Refusal = game_over | not_your_turn | not_your_goat(Goat) | no_panels | over_the_edge

pub data Service { name: Text, panels: Size = panels_each, has_left: Bool = false }

// What followed a move.
pub data Outcome { meals: List<Meal>, payouts: List<Payout> }

pub type Game {
  pub readonly garden: Garden,
  pub readonly services: List<Service>,
  pub readonly turn: Seat = 0,
  pub readonly round: Int = 1,
}
  claim 2 <= @services.size <= herd.max_seats

  // The game never waits for a service that has left.
  claim @turn < @services.size and not @services[@turn].has_left

  // A service's goats are in the garden for just as long as it's playing.
  claim every goat: Goat {
    (@garden.yard.find(goat) is not none)
      == (goat.owner < @services.size and not @services[goat.owner].has_left)
  }

pub fn Game.new(seed: u64, names: [Text]) -> Game {
  Game {
    garden: layout.new_garden(seed, SeatCount.of(names.size) else panic("2 to 4 can play")),
    services: names.map(name => Service { name }),
  }
}

pub fn Game.last_round(self) -> Int { turns_per_game / @services.size }

pub fn Game.is_over(self) -> Bool {
  claim result
    == (@round * @services.size > turns_per_game or not any a: Seat {
      any b: Seat { a != b and @is_playing(a) and @is_playing(b) }
    })

  @round > @last_round() or @services.count(service => not service.has_left) < 2
}

// Makes a move. Then the goats eat, finished patches are paid for, and the lawn grows.
pub fn Game.play(edit self, seat: Seat, move: Move) -> Outcome {
  // Every lawful move is accepted from the seat whose turn it is, and nothing else is.
  claim succeeds
    == (seat == old @turn and not (old self).is_over() and (old self).is_lawful(seat, move))
  claim if fails { self == old self }
  claim if succeeds { is_next_turn(old self, self) }

  // The move does what it says. After it, the goats may walk, but their stakes and ropes stay.
  claim if succeeds {
    every goat: Goat {
      @garden.yard.find(goat)?.stake == (old self).tether_after(move, goat)?.stake
        and @garden.yard.find(goat)?.rope == (old self).tether_after(move, goat)?.rope
    }
  }

  claim if succeeds {
    every square: Square {
      @garden.yard.blocked[square]
        == ((old @garden.yard).blocked[square] or is_fenced_by(move, square))
    }
  }

  // The meals and payouts that are reported are the right ones, and none is missing.
  spec moved = (old self).covers_after(move)
  claim if succeeds {
    garden.is_in_order(result.meals, seat)
      and garden.is_eaten_once(result.meals, @garden.yard, moved)
      and garden.is_the_best_for_all(result.meals, @garden.yard, moved, seat)
  }

  claim if succeeds {
    grazed = garden.after_meals(moved, result.meals)
    garden.is_each_patch_paid_once(result.payouts, grazed)
      and garden.is_the_right_pay(result.payouts, grazed)
  }

  // The goats, the accounts and the lawn change by just what's reported, and one turn's growth.
  claim if succeeds {
    every goat: Goat {
      garden.has_walked(
        goat,
        result.meals,
        (old self).tether_after(move, goat),
        @garden.yard.find(goat),
      )
    }
  }

  claim if succeeds {
    every owner: Seat {
      before = (old @garden).accounts[owner]
      after = @garden.accounts[owner]
      after.grass == before.grass + garden.grass_earned(result.meals, owner)
        and after.fines == before.fines + garden.fines_owed(result.meals, owner)
        and after.patches == before.patches + garden.pay_earned(result.payouts, owner)
    }
  }

  claim if succeeds {
    grazed = garden.after_meals(moved, result.meals)
    every square: Square {
      @garden.lawn.has_grown_from(
        square,
        garden.after_payouts(grazed[square], square, result.payouts),
        garden.age_after_meals((old @garden).lawn, square, result.meals),
      )
    }
  }

  // A fence takes one of the mover's panels, and no service changes in any other way.
  claim if succeeds {
    @services.size == (old @services).size and every i, before in old @services {
      @services[i].name == before.name
        and @services[i].has_left == before.has_left
        and @services[i].panels
          == before.panels - if i == seat and move is :fence(_, _) { 1 } else { 0 }
    }
  }

  // Nobody touches a rival's stake or rope.
  claim every goat: Goat {
    if goat.owner != seat { @garden.yard.rig(goat) == (old @garden.yard).rig(goat) }
  }

  if @is_over() { fail Refusal.game_over }
  if seat != @turn { fail Refusal.not_your_turn }
  @garden = @preview(seat, move)
  if move is :fence(_, _) { @services[seat].panels -= 1 }

  meals = @garden.graze(seat)
  payouts = @garden.pay_for_patches()
  @garden.regrow()
  prove every goat: Goat {
    (@garden.yard.rig(goat) is none) == ((old @garden.yard).rig(goat) is none)
  }

  @advance()
  Outcome { meals, payouts }
}

// Returns the garden as a move would leave it before the goats eat, whoever's turn it is.
pub fn Game.preview(self, seat: Seat, move: Move) -> Garden {
  require seat < @services.size and not @services[seat].has_left

  // The other claims are about calls that return, so these show that a lawful move does.
  claim never panics
  claim terminates

  claim succeeds == @is_lawful(seat, move)
  claim if succeeds {
    every goat: Goat { result.yard.find(goat) == @tether_after(move, goat) }
  }

  claim if succeeds { result.lawn.covers == @covers_after(move) }
  claim if succeeds {
    result.lawn.ages == @garden.lawn.ages and result.accounts == @garden.accounts
  }

  // Nobody touches a rival's stake or rope.
  claim if succeeds {
    every goat: Goat {
      if goat.owner != seat { result.yard.rig(goat) == @garden.yard.rig(goat) }
    }
  }

  var garden = @garden
  match move {
    :stake(goat, _) | :rope(goat, _) if goat.owner != seat => fail Refusal.not_your_goat(goat)
    :stake(goat, square) => garden.move_stake(goat, square)
    :rope(goat, length) => garden.set_rope(goat, length)
    :fence(square, direction) => {
      if @services[seat].panels == 0 { fail Refusal.no_panels }
      end = grid.shifted(square, direction.dx, direction.dy) else fail Refusal.over_the_edge
      garden.put_fence(square, end)
    }
    :pass => {}
  }

  garden
}

// Whether the rules let a service make this move, when its turn comes.
pub spec fn Game.is_lawful(self, seat: Seat, move: Move) -> Bool {
  match move {
    :stake(goat, square) =>
      goat.owner == seat and @is_lawn(square) and @garden.yard.can_move_stake(goat, square)
    :rope(goat, length) => goat.owner == seat and @garden.yard.find(goat)?.rope != length
    :fence(square, direction) => @services.get(seat) is some(service)
      and service.panels > 0
      and panel_end(square, direction) is some(end)
      and @is_lawn(square)
      and @is_lawn(end)
      and @garden.yard.has_room_for(square, end)
    :pass => true
  }
}

spec fn Game.is_lawn(self, square: Square) -> Bool {
  @garden.lawn.covers[square] is :grass(_) | :stubble(_) | :paid_stubble
}

// A panel's second square, or none if that's outside the garden.
spec fn panel_end(square: Square, direction: Direction) -> Square? {
  match direction {
    :across => if square % grid.side < grid.side - 1 { square + 1 } else { none }
    :down => if square + grid.side < grid.square_count { square + grid.side } else { none }
  }
}

spec fn is_fenced_by(move: Move, square: Square) -> Bool {
  move is :fence(start, direction) and (square == start or square == panel_end(start, direction))
}

// The lawn as a move leaves it, before the goats eat.
spec fn Game.covers_after(self, move: Move) -> Covers {
  var covers = @garden.lawn.covers
  if move is :fence(square, direction) and panel_end(square, direction) is some(end) {
    covers[square] = :fence
    covers[end] = :fence
  }

  covers
}

// A goat's tether as a move leaves it, before the goats eat.
spec fn Game.tether_after(self, move: Move, goat: Goat) -> Tether? {
  tether = @garden.yard.find(goat) else return none
  match move {
    :stake(moved, stake) if moved == goat => Tether { ..tether, stake, standing_at: stake }
    :rope(moved, length) if moved == goat => {
      can_stay = rope.fits(@garden.yard.blocked, tether.stake, tether.standing_at, length)
      Tether {
        ..tether,
        rope: length,
        standing_at: if can_stay { tether.standing_at } else { tether.stake },
      }
    }
    else => tether
  }
}

// The service takes its goats home and can't win. Its fences stay.
pub fn Game.withdraw(edit self, seat: Seat) {
  require not @is_over()

  claim not @is_playing(seat)
  claim if seat == old @turn {
    is_next_turn(old self, self)
  } else {
    @turn == old @turn and @round == old @round
  }

  // The rivals' seats and goats, everyone's coins, and the lawn with its fences stay as they were.
  claim @services
    == (old @services).with_item_at(seat, Service { ..(old @services)[seat], has_left: true })
  claim every goat: Goat {
    @garden.yard.find(goat) == if goat.owner == seat { none } else { (old @garden.yard).find(goat) }
  }

  claim @garden.accounts == (old @garden).accounts and @garden.lawn == (old @garden).lawn

  if seat == @turn { @advance() }
  @services[seat].has_left = true
  goats = herd.owned_by(seat)
  for i, goat in goats {
    invariant every other: Goat {
      @garden.yard.find(other)
        == if goats[..i].has(other) { none } else { (old @garden.yard).find(other) }
    }

    @garden.send_home(goat)
  }
}

// The service goes on just as it is, under another name.
pub fn Game.rename(edit self, seat: Seat, name: Str) { @services[seat].name = name }

// Gives the turn to the next service that's still playing.
fn Game.advance(edit self) {
  claim terminates
  claim is_next_turn(old self, self)

  loop {
    invariant (@turn == old @turn and @round == old @round)
      or (is_next_turn(old self, self)
        and @services[@turn].has_left
        and (@round == old @round or @turn < old @turn))
    decreases (old @turn - @turn - 1).floor_mod(@services.size)

    @turn = (@turn + 1) % @services.size
    if @turn == 0 { @round += 1 }
    if not @services[@turn].has_left { return }
  }
}

// The turn has moved on, and no service that was playing has been skipped. A new round begins
// each time that it goes past the last seat.
spec fn is_next_turn(before: Game, after: Game) -> Bool {
  if before.turn < after.turn {
    after.round == before.round and every seat: Seat {
      if before.turn < seat < after.turn { not before.is_playing(seat) }
    }
  } else {
    after.round == before.round + 1 and every seat: Seat {
      if before.turn < seat or seat < after.turn { not before.is_playing(seat) }
    }
  }
}

pub spec fn Game.is_playing(self, seat: Seat) -> Bool {
  seat < @services.size and not @services[seat].has_left
}

// The seats of the services that haven't left.
pub fn Game.seats(self) -> List<Seat> {
  claim every seat: Seat { result.has(seat) == @is_playing(seat) }

  var seats = List<Seat>()
  for seat, service in @services {
    if not service.has_left { seats.push(seat) }
  }

  seats
}

// Of the services that haven't left, those with the most coins.
pub fn Game.leaders(self) -> List<Seat> {
  claim every seat: Seat {
    result.has(seat)
      == (@is_playing(seat) and every rival: Seat {
        if @is_playing(rival) { @coins(rival) <= @coins(seat) }
      })
  }

  seats = @seats()
  most = seats.map(seat => @garden.accounts[seat].total()).max()
  seats.filter(seat => @garden.accounts[seat].total() == most)
}

// This doesn't call Account.total, so that a slip there can't go unnoticed.
spec fn Game.coins(self, seat: Seat) -> Int {
  account = @garden.accounts[seat]
  account.grass + account.patches - account.fines
}
