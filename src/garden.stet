// One garden: the tethered goats, the lawn that they eat, and what each service has earned.
import ./grid { Patch, Square, patch_count }
import ./herd { Goat, Seat, max_seats }
import ./lawn { Cover, Covers, Lawn, Mouthful }
import ./pay { Account, flower_fine }
import ./rope { Length }
import ./yard { Tether, Yard }

pub data Meal { goat: Goat, square: Square, mouthful: Mouthful }
pub data Payout { patch: Patch, shares: [Int; max_seats] }
pub data NotLawn { square: Square }

pub type Garden {
  pub readonly yard: Yard,
  pub readonly lawn: Lawn,
  pub readonly accounts: [Account; max_seats] = [Account {}; max_seats],
}
  // Ropes bend around just the sheds and fences that are on the map.
  claim every square: Square {
    @yard.blocked[square] == (@lawn.covers[square] is :shed | :fence)
  }

  // Grass leaves the lawn only as someone is credited for it, and nobody is credited otherwise.
  claim every method except [regrow, put_fence] { @all_grass() == (old self).all_grass() }

spec fn height_of(cover: Cover) -> Int {
  if cover is :grass(height) { height } else { 0 }
}

// The grass that's standing, and the grass that services have been credited for.
spec fn Garden.all_grass(self) -> Int {
  @lawn.covers.sum(cover => height_of(cover)) + @accounts.sum(account => account.grass)
}

pub fn Garden.new(covers: Covers) -> Garden {
  claim every goat: Goat { result.yard.find(goat) is none }

  var blocked = [false; grid.square_count]
  for square, cover in covers { blocked[square] = cover is :shed | :fence }
  Garden { yard: Yard(blocked), lawn: Lawn(covers) }
}

pub fn Garden.bring(edit self, goat: Goat, stake: Square) { @yard.bring(goat, stake) }

pub fn Garden.send_home(edit self, goat: Goat) { @yard.send_home(goat) }

pub fn Garden.move_stake(edit self, goat: Goat, to: Square) {
  proved require @yard.find(goat) is not none

  @check_lawn(to)
  @yard.move_stake(goat, to)
}

pub fn Garden.set_rope(edit self, goat: Goat, length: Length) {
  proved require @yard.find(goat) is not none

  @yard.set_rope(goat, length)
}

pub fn Garden.put_fence(edit self, a: Square, b: Square) {
  claim @accounts == old @accounts

  @check_lawn(a)
  @check_lawn(b)
  @yard.put_fence(a, b)
  @lawn.put_fence(a)
  @lawn.put_fence(b)
}

fn Garden.check_lawn(self, square: Square) {
  if not @lawn.covers[square].is_lawn() { fail NotLawn { square } }
}

// Lets a goat walk to the best square in its reach and eat it. Returns none if there's no food.
pub fn Garden.feed(edit self, goat: Goat) -> Meal? {
  claim if result is none { self == old self }

  // It eats within its reach, and nothing that it could reach is better.
  claim if result is some(meal) { meal.goat == goat and (old @yard).reaches(goat, meal.square) }
  claim every square: Square {
    if (old @yard).reaches(goat, square) { is_no_better((old @lawn.covers)[square], result) }
  }

  // The mouthful was there, it's gone now, and no other square is touched.
  claim if result is some(meal) {
    match meal.mouthful {
      :grass(height) => (old @lawn.covers)[meal.square] == :grass(height)
        and @lawn.covers[meal.square] == :stubble(goat.owner)
      :flowers =>
        (old @lawn.covers)[meal.square] is :flowers and @lawn.covers[meal.square] is :stalks
    }
  }

  claim every square: Square {
    if result?.square != square { @lawn.covers[square] == (old @lawn.covers)[square] }
  }

  // It goes on its owner's account once, and on nobody else's.
  claim if result is some(meal) {
    is_credited((old @accounts)[goat.owner], @accounts[goat.owner], meal.mouthful)
  }

  claim every seat: Seat {
    if seat != goat.owner { @accounts[seat] == (old @accounts)[seat] }
  }

  square = try @lawn.best_square(@yard.reach(goat))
  @yard.walk(goat, square)
  mouthful = @lawn.eat(square, goat.owner)
  match mouthful {
    :grass(height) => @accounts[goat.owner].grass += height
    :flowers => @accounts[goat.owner].fines += flower_fine
  }

  Meal { goat, square, mouthful }
}

spec fn is_no_better(cover: Cover, meal: Meal?) -> Bool {
  match cover {
    :flowers => meal?.mouthful is some(:flowers)
    :grass(height) => meal?.mouthful is some(:flowers)
      or (meal?.mouthful is some(:grass(eaten)) and eaten >= height)
    else => true
  }
}

spec fn is_credited(before: Account, after: Account, mouthful: Mouthful) -> Bool {
  after.patches == before.patches and match mouthful {
    :grass(height) => after.grass == before.grass + height and after.fines == before.fines
    :flowers => after.grass == before.grass and after.fines == before.fines + flower_fine
  }
}

// Feeds each goat once. They go in the order of their owners' seats, starting from `first`.
pub fn Garden.graze(edit self, first: Seat) -> List<Meal> {
  claim every goat: Goat { @yard.rig(goat) == (old @yard).rig(goat) }
  claim @yard.blocked == (old @yard).blocked

  claim is_in_order(result, first)
  claim is_eaten_once(result, old @yard, old @lawn.covers)
  claim is_the_best_for_all(result, old @yard, old @lawn.covers, first)

  // The goats, the lawn and the accounts change by just those meals.
  claim every goat: Goat {
    has_walked(goat, result, (old @yard).find(goat), @yard.find(goat))
  }

  claim every square: Square {
    @lawn.ages[square] == age_after_meals(old @lawn, square, result)
  }

  claim @lawn.covers == after_meals(old @lawn.covers, result)
  claim every seat: Seat {
    @accounts[seat].grass == (old @accounts)[seat].grass + grass_earned(result, seat)
      and @accounts[seat].fines == (old @accounts)[seat].fines + fines_owed(result, seat)
      and @accounts[seat].patches == (old @accounts)[seat].patches
  }

  var meals = List<Meal>()
  line = @yard.goats().sorted_by(goat => (goat.owner - first).floor_mod(max_seats))
  prove every i in 0..line.size {
    every j in 0..i { is_ahead(line[j], line[i], first) }
  }

  prove every goat: Goat { line.has(goat) == (@yard.find(goat) is not none) }
  for place, goat in line {
    invariant every goat: Goat { @yard.rig(goat) == (old @yard).rig(goat) }
    invariant @yard.blocked == (old @yard).blocked

    // Whoever has eaten is ahead of all those who are still in line.
    invariant every meal in meals {
      every later in place..line.size { is_ahead(meal.goat, line[later], first) }
    }

    invariant every goat: Goat {
      has_walked(goat, meals, (old @yard).find(goat), @yard.find(goat))
    }

    invariant every square: Square {
      @lawn.ages[square] == age_after_meals(old @lawn, square, meals)
    }

    invariant is_in_order(meals, first)
    invariant @lawn.covers == after_meals(old @lawn.covers, meals)

    // An eaten square is bare and any other is untouched, so the next mouthful is a new one.
    invariant every meal in meals { @lawn.covers[meal.square] is :stubble(_) | :stalks }
    invariant every square: Square {
      @lawn.covers[square] == (old @lawn.covers)[square]
        or any meal in meals { meal.square == square }
    }

    invariant is_eaten_once(meals, old @yard, old @lawn.covers)
    invariant every earlier in 0..place {
      every square: Square {
        if (old @yard).reaches(line[earlier], square) {
          is_not_missed((old @lawn.covers)[square], square, line[earlier], meals, first)
        }
      }
    }

    invariant every seat: Seat {
      @accounts[seat].grass == (old @accounts)[seat].grass + grass_earned(meals, seat)
        and @accounts[seat].fines == (old @accounts)[seat].fines + fines_owed(meals, seat)
        and @accounts[seat].patches == (old @accounts)[seat].patches
    }

    if @feed(goat) is some(meal) { meals.push(meal) }
  }

  meals
}

// Whether goat `a` eats before `b`, on the turn of seat `first`.
pub spec fn is_ahead(a: Goat, b: Goat, first: Seat) -> Bool {
  if (a.owner < first) == (b.owner < first) { Int(a) < Int(b) } else { b.owner < first }
}

// The goats eat in their order, and so none eats twice.
pub spec fn is_in_order(meals: [Meal], first: Seat) -> Bool {
  every i in 0..meals.size {
    every j in 0..i { is_ahead(meals[j].goat, meals[i].goat, first) }
  }
}

// Each mouthful was growing within its goat's reach, and no other goat is said to have eaten it.
pub spec fn is_eaten_once(meals: [Meal], yard: Yard, covers: Covers) -> Bool {
  every i, meal in meals {
    yard.reaches(meal.goat, meal.square)
      and covers[meal.square] == meal.food()
      and every j in 0..i { meals[j].square != meal.square }
  }
}

// No goat goes hungry or settles for less, unless the food went to a goat that was ahead of it.
pub spec fn is_the_best_for_all(meals: [Meal], yard: Yard, covers: Covers, first: Seat) -> Bool {
  every goat: Goat {
    every square: Square {
      if yard.reaches(goat, square) { is_not_missed(covers[square], square, goat, meals, first) }
    }
  }
}

spec fn is_not_missed(
  cover: Cover,
  square: Square,
  goat: Goat,
  meals: [Meal],
  first: Seat,
) -> Bool {
  cover is not :grass(_) | :flowers or any meal in meals {
    (meal.goat == goat and is_no_better(cover, meal))
      or (meal.square == square and is_ahead(meal.goat, goat, first))
  }
}

spec fn Meal.food(self) -> Cover {
  if @mouthful is :grass(height) { :grass(height) } else { :flowers }
}

pub spec fn after_meals(covers: Covers, meals: [Meal]) -> Covers {
  meal = meals.last() else return covers
  var left = after_meals(covers, meals[..meals.size - 1])
  left[meal.square] = if meal.mouthful is :flowers { :stalks } else { :stubble(meal.goat.owner) }
  left
}

pub spec fn age_after_meals(lawn: Lawn, square: Square, meals: [Meal]) -> Int {
  if any meal in meals { meal.square == square } { 0 } else { lawn.ages[square] }
}

// A goat that has eaten stands on that square, and any other stays where it was.
pub spec fn has_walked(goat: Goat, meals: [Meal], before: Tether?, after: Tether?) -> Bool {
  (every meal in meals {
    if meal.goat == goat { after?.standing_at == meal.square }
  }) and (after == before or any meal in meals { meal.goat == goat })
}

pub spec fn grass_earned(meals: [Meal], seat: Seat) -> Int {
  meals.sum(meal => if meal.goat.owner == seat { height_of(meal.food()) } else { 0 })
}

pub spec fn fines_owed(meals: [Meal], seat: Seat) -> Int {
  flower_fine * meals.count(meal => meal.goat.owner == seat and meal.mouthful is :flowers)
}

pub fn Garden.pay_for_patches(edit self) -> List<Payout> {
  claim is_each_patch_paid_once(result, old @lawn.covers)
  claim is_the_right_pay(result, old @lawn.covers)

  // The lawn and the accounts change by just those payouts.
  claim every square: Square {
    @lawn.covers[square] == after_payouts((old @lawn.covers)[square], square, result)
  }

  claim every seat: Seat {
    @accounts[seat].patches == (old @accounts)[seat].patches + pay_earned(result, seat)
      and @accounts[seat].grass == (old @accounts)[seat].grass
      and @accounts[seat].fines == (old @accounts)[seat].fines
  }

  var payouts = List<Payout>()
  for patch in 0..patch_count {
    invariant every square: Square {
      @lawn.covers[square] == after_payouts((old @lawn.covers)[square], square, payouts)
    }

    prove every cover: Cover {
      lawn.count_in(@lawn.covers, patch, cover) == lawn.count_in(old @lawn.covers, patch, cover)
    }

    shares = pay.shares(@lawn.sign_off(patch) else continue)
    prove every seat: Seat { shares[seat] == pay.owed_for(old @lawn.covers, patch, seat) }
    for seat, share in shares { @accounts[seat].patches += share }
    payouts.push(Payout { patch, shares })
  }

  payouts
}

spec fn is_paid(patch: Patch, payouts: [Payout]) -> Bool {
  any payout in payouts { payout.patch == patch }
}

// There's one payout for each finished patch, and none for any other.
pub spec fn is_each_patch_paid_once(payouts: [Payout], covers: Covers) -> Bool {
  (every patch: Patch { is_paid(patch, payouts) == lawn.is_finished(covers, patch) })
    and every i in 0..payouts.size {
      every j in 0..i { payouts[j].patch < payouts[i].patch }
    }
}

pub spec fn is_the_right_pay(payouts: [Payout], covers: Covers) -> Bool {
  every payout in payouts {
    every seat: Seat {
      payout.shares[seat] == pay.owed_for(covers, payout.patch, seat)
    }
  }
}

pub spec fn after_payouts(cover: Cover, square: Square, payouts: [Payout]) -> Cover {
  if cover is :stubble(_) and is_paid(grid.patch_of(square), payouts) {
    :paid_stubble
  } else {
    cover
  }
}

pub spec fn pay_earned(payouts: [Payout], seat: Seat) -> Int { payouts.sum(p => p.shares[seat]) }

pub fn Garden.regrow(edit self) {
  claim @accounts == old @accounts

  @lawn.regrow()
}
