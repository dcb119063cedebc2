// One garden: the tethered goats, the lawn that they eat, and what each service has earned.
import ./grid { Patch, Square, patch_count }
import ./herd { Goat, Seat, max_seats }
import ./lawn { Cover, Covers, Lawn, Mouthful }
import ./pay { Account, flower_fine }
import ./rope { Length }
import ./yard { Yard }

pub data Meal { goat: Goat, square: Square, mouthful: Mouthful }
pub data Payout { patch: Patch, shares: [Int; max_seats] }
pub data NotLawn { square: Square }

pub type Garden {
  pub readonly yard: Yard,
  pub readonly lawn: Lawn,
  pub readonly accounts: [Account; max_seats] = [Account {}; max_seats],
}
  // Ropes bend around just the sheds and fences that are on the map.
  claim every square: Square {
    @yard.blocked[square] == (@lawn.covers[square] is :shed | :fence)
  }

  // Grass leaves the lawn only as someone is credited for it, and nobody is credited otherwise.
  claim every method except [regrow, put_fence] { @all_grass() == (old self).all_grass() }

spec fn height_of(cover: Cover) -> Int {
  if cover is :grass(height) { height } else { 0 }
}

// The grass that's standing, and the grass that services have been credited for.
spec fn Garden.all_grass(self) -> Int {
  @lawn.covers.sum(cover => height_of(cover)) + @accounts.sum(account => account.grass)
}

pub fn Garden.new(covers: Covers) -> Garden {
  var blocked = [false; grid.square_count]
  for square, cover in covers { blocked[square] = cover is :shed | :fence }
  Garden { yard: Yard(blocked), lawn: Lawn(covers) }
}

pub fn Garden.bring(edit self, goat: Goat, stake: Square) { @yard.bring(goat, stake) }

pub fn Garden.send_home(edit self, goat: Goat) { @yard.send_home(goat) }

pub fn Garden.move_stake(edit self, goat: Goat, to: Square) {
  @check_lawn(to)
  @yard.move_stake(goat, to)
}

pub fn Garden.set_rope(edit self, goat: Goat, length: Length) { @yard.set_rope(goat, length) }

pub fn Garden.put_fence(edit self, a: Square, b: Square) {
  claim @accounts == old @accounts

  @check_lawn(a)
  @check_lawn(b)
  @yard.put_fence(a, b)
  @lawn.put_fence(a)
  @lawn.put_fence(b)
}

fn Garden.check_lawn(self, square: Square) {
  if not @lawn.covers[square].is_lawn() { fail NotLawn { square } }
}

// Lets a goat walk to the best square in its reach and eat it. Returns none if there's no food.
pub fn Garden.feed(edit self, goat: Goat) -> Meal? {
  claim if result is none { self == old self }

  // It eats within its reach, and nothing that it could reach is better.
  claim if result is some(meal) { meal.goat == goat and (old @yard).reaches(goat, meal.square) }
  claim every square: Square {
    if (old @yard).reaches(goat, square) { is_no_better((old @lawn.covers)[square], result) }
  }

  // The mouthful was there, it's gone now, and no other square is touched.
  claim if result is some(meal) {
    match meal.mouthful {
      :grass(height) => (old @lawn.covers)[meal.square] == :grass(height)
        and @lawn.covers[meal.square] == :stubble(goat.owner)
      :flowers =>
        (old @lawn.covers)[meal.square] is :flowers and @lawn.covers[meal.square] is :stalks
    }
  }

  claim every square: Square {
    if result?.square != square { @lawn.covers[square] == (old @lawn.covers)[square] }
  }

  // It goes on its owner's account once, and on nobody else's.
  claim if result is some(meal) {
    is_credited((old @accounts)[goat.owner], @accounts[goat.owner], meal.mouthful)
  }

  claim every seat: Seat {
    if seat != goat.owner { @accounts[seat] == (old @accounts)[seat] }
  }

  square = try @lawn.best_square(@yard.reach(goat))
  @yard.walk(goat, square)
  mouthful = @lawn.eat(square, goat.owner)
  match mouthful {
    :grass(height) => @accounts[goat.owner].grass += height
    :flowers => @accounts[goat.owner].fines += flower_fine
  }

  Meal { goat, square, mouthful }
}

spec fn is_no_better(cover: Cover, meal: Meal?) -> Bool {
  match cover {
    :flowers => meal?.mouthful is some(:flowers)
    :grass(height) => meal?.mouthful is some(:flowers)
      or (meal?.mouthful is some(:grass(eaten)) and eaten >= height)
    else => true
  }
}

spec fn is_credited(before: Account, after: Account, mouthful: Mouthful) -> Bool {
  after.patches == before.patches and match mouthful {
    :grass(height) => after.grass == before.grass + height and after.fines == before.fines
    :flowers => after.grass == before.grass and after.fines == before.fines + flower_fine
  }
}

// Feeds each goat once. They go in the order of their owners' seats, starting from `first`.
pub fn Garden.graze(edit self, first: Seat) -> List<Meal> {
  claim every goat: Goat { @yard.rig(goat) == (old @yard).rig(goat) }

  var meals = List<Meal>()
  for goat in @yard.goats().sorted_by(goat => (goat.owner - first).floor_mod(max_seats)) {
    if @feed(goat) is some(meal) { meals.push(meal) }
  }

  meals
}

pub fn Garden.pay_for_patches(edit self) -> List<Payout> {
  claim every payout in result { lawn.is_finished(old @lawn.covers, payout.patch) }
  claim every seat: Seat {
    @accounts[seat].patches == (old @accounts)[seat].patches + result.sum(p => p.shares[seat])
  }

  var payouts = List<Payout>()
  for patch in 0..patch_count {
    invariant every square: Square {
      if grid.patch_of(square) >= patch { @lawn.covers[square] == (old @lawn.covers)[square] }
    }

    shares = pay.shares(@lawn.sign_off(patch) else continue)
    for seat, share in shares { @accounts[seat].patches += share }
    payouts.push(Payout { patch, shares })
  }

  payouts
}

pub fn Garden.regrow(edit self) {
  claim @accounts == old @accounts

  @lawn.regrow()
}
