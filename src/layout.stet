// Lays out a new garden. Its four quarters are the same but for a rotation, so no corner is better.
import random
import ./garden { Garden }
import ./grid { Square, at, side, square_count }
import ./herd { Goat, max_seats }
import ./lawn { Cover, Covers }

pub type SeatCount = Int where 2 <= it <= max_seats

const half = side / 2

// Where the goats of the top left quarter start. Those two patches have no flowers, so nobody is
// fined before they've had a turn.
const first_stakes = [at(1, 1), at(4, 4)]

pub fn new_garden(seed: u64, seat_count: SeatCount) -> Garden {
  claim every goat: Goat {
    (result.yard.find(goat) is not none) == (goat.owner < seat_count)
  }

  var rng = random.new(seed)
  var garden = Garden(plant(edit rng))
  for seat in 0..seat_count {
    invariant every goat: Goat { (garden.yard.find(goat) is not none) == (goat.owner < seat) }

    quarter = if seat_count == 2 { 2 * seat } else { seat }  // Two services start far apart.
    goats = herd.owned_by(seat)
    for i, goat in goats {
      invariant every other: Goat {
        (garden.yard.find(other) is not none) == (other.owner < seat or goats[..i].has(other))
      }

      garden.bring(goat, rotated(first_stakes[i], quarter))
    }
  }

  garden
}

fn plant(edit rng: random.Rng) -> Covers {
  var covers: Covers = [:grass(1); square_count]
  for y in 0..half {
    for x in 0..half {
      set_in_each_quarter(edit covers, at(x, y), :grass(rng.between(2, 3)))
    }
  }

  for square in shed_site(edit rng) { set_in_each_quarter(edit covers, square, :shed) }

  for patch in [grid.patch_of(at(4, 1)), grid.patch_of(at(1, 4))] {
    sites = List
      .filled_by(square_count, square => square)
      .filter(square => { grid.patch_of(square) == patch and covers[square].is_lawn() })
    for square in rng.sample(sites, rng.between(1, 2)) {
      set_in_each_quarter(edit covers, square, :flowers)
    }
  }

  covers
}

// Picks two squares side by side in the top left quarter, clear of the stakes.
fn shed_site(edit rng: random.Rng) -> [Square; 2] {
  loop {
    (dx, dy) = if rng.chance(0.5) { (1, 0) } else { (0, 1) }
    x = rng.below(half - dx)
    y = rng.below(half - dy)
    site = [at(x, y), at(x + dx, y + dy)]
    if not site.any(square => first_stakes.has(square)) { return site }
  }
}

fn set_in_each_quarter(edit covers: Covers, square: Square, cover: Cover) {
  for quarter in 0..4 { covers[rotated(square, quarter)] = cover }
}

// Turns a square clockwise about the garden's center.
fn rotated(square: Square, quarters: Int) -> Square {
  var turned = square
  for _ in 0..quarters {
    turned = at(side - 1 - grid.row(turned), grid.column(turned))
  }

  turned
}

test "every service starts alike, with no flowers in reach" (seed: u64, seat_count: SeatCount) {
  garden = new_garden(seed, seat_count)
  covers = garden.lawn.covers
  expect covers.count(cover => cover is :shed) == 8
  expect 8 <= covers.count(cover => cover is :flowers) <= 16
  expect garden.yard.goats().size == 2 * seat_count

  var food = List.filled(seat_count, 0)
  for goat in garden.yard.goats() {
    for square, distance in garden.yard.reach(goat) {
      if distance is none { continue }
      expect covers[square] is :grass(_)
      food[goat.owner] += covers[square].appeal()
    }
  }

  expect food.all(amount => amount > 0 and amount == food[0])
}
