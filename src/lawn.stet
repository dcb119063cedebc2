// What grows on each square, what a goat would choose to eat, when a patch is finished, and how it
// all grows back.
import ./grid { Patch, Square, patch_of, square_count }
import ./herd { Seat, max_seats }
import ./rope { Reach }

pub const tallest = 3
pub const regrowth_turns = 12  // How long each stage of growing back takes.

pub type Height = Int where 1 <= it <= tallest

pub type Cover =
  | grass(Height)
  | stubble(Seat)  // trimmed by this service's goat, and counts toward finishing its patch
  | paid_stubble
  | flowers
  | stalks  // an eaten flower bed
  | shed
  | fence

pub type Covers = [Cover; square_count]
pub type Mouthful = grass(Height) | flowers

// What went into a finished patch: the squares that each service trimmed, and the beds in bloom.
pub data Work { trimmed: [Int; max_seats] = [0; max_seats], blooms: Int = 0 }

pub type Lawn {
  pub readonly covers: Covers,
  // How many turns ago each square's latest stage began.
  pub readonly ages: [Int; square_count] = [0; square_count],
}

pub fn Lawn.new(covers: Covers) -> Lawn { Lawn { covers } }

pub fn Cover.is_lawn(self) -> Bool { self is :grass(_) | :stubble(_) | :paid_stubble }

pub fn Cover.is_bed(self) -> Bool { self is :flowers | :stalks }

// How much a goat wants a square. At 0 there's nothing to eat.
pub fn Cover.appeal(self) -> Int {
  match self {
    :flowers => tallest + 1
    :grass(height) => height
    :stubble(_) | :paid_stubble | :stalks | :shed | :fence => 0
  }
}

// Returns the most appealing square in reach. A tie goes to the one that takes the least rope, and
// then to the first in reading order.
pub fn Lawn.best_square(self, reach: Reach) -> Square? {
  claim if result is some(best) {
    reach[best] is not none and @covers[best] is :flowers | :grass(_)
  }

  // A goat always prefers a flower bed.
  claim every square: Square {
    if reach[square] is not none and @covers[square] is :flowers {
      result is some(best) and @covers[best] is :flowers
    }
  }

  // It never goes hungry beside grass, or passes over grass for something shorter.
  claim every square: Square {
    if reach[square] is not none and @covers[square] is :grass(height) {
      result is some(best)
        and (@covers[best] is :flowers or (@covers[best] is :grass(chosen) and chosen >= height))
    }
  }

  var best: Square? = none, best_appeal = 0, best_distance = 0
  for square in 0..square_count {
    invariant if best is some(b) {
      reach[b] is not none and best_appeal == @covers[b].appeal() and best_appeal > 0
    } else {
      best_appeal == 0
    }

    // Nothing in reach so far beats the best, which is why both preferences hold.
    invariant every seen in 0..square {
      if reach[seen] is not none { @covers[seen].appeal() <= best_appeal }
    }

    distance = reach[square] else continue
    appeal = @covers[square].appeal()
    if appeal == 0 { continue }
    if appeal > best_appeal or (appeal == best_appeal and distance < best_distance) {
      best = square
      best_appeal = appeal
      best_distance = distance
    }
  }

  best
}

// One mouthful takes all that grows on a square.
pub fn Lawn.eat(edit self, square: Square, seat: Seat) -> Mouthful {
  proved require @covers[square] is :flowers | :grass(_)

  @ages[square] = 0
  if @covers[square] is :grass(height) {
    @covers[square] = :stubble(seat)
    :grass(height)
  } else {
    @covers[square] = :stalks
    :flowers
  }
}

pub fn Lawn.put_fence(edit self, square: Square) { @covers[square] = :fence }

// A patch is finished when it has some lawn, and all of that is stubble that hasn't been paid for.
pub spec fn is_finished(covers: Covers, patch: Patch) -> Bool {
  (any square: Square { patch_of(square) == patch and covers[square] is :stubble(_) })
    and every square: Square {
      if patch_of(square) == patch { covers[square] is not :grass(_) | :paid_stubble }
    }
}

// How many of a patch's squares have this cover.
pub spec fn count_in(covers: Covers, patch: Patch, cover: Cover) -> Int {
  range_list(0, square_count).count(square => patch_of(square) == patch and covers[square] == cover)
}

// If the patch is finished, marks it as paid for and returns the work that went into it.
pub fn Lawn.sign_off(edit self, patch: Patch) -> Work? {
  claim (result is not none) == is_finished(old @covers, patch)
  claim if result is none { @covers == old @covers }
  claim if result is some(work) {
    work.blooms == count_in(old @covers, patch, :flowers) and every seat: Seat {
      work.trimmed[seat] == count_in(old @covers, patch, :stubble(seat))
    }
  }

  // The same work can't be signed off twice, and nothing else changes.
  claim if result is not none {
    every square: Square {
      @covers[square]
        == if patch_of(square) == patch and (old @covers)[square] is :stubble(_) {
          :paid_stubble
        } else {
          (old @covers)[square]
        }
    }
  }

  var work = Work {}, signed_off = @covers, has_lawn = false
  for square in 0..square_count {
    invariant every seat: Seat {
      work.trimmed[seat]
        == range_list(0, square).count(s => patch_of(s) == patch and @covers[s] == :stubble(seat))
    }

    if patch_of(square) != patch { continue }
    match @covers[square] {
      :grass(_) | :paid_stubble => return none
      :stubble(seat) => {
        work.trimmed[seat] += 1
        signed_off[square] = :paid_stubble
        has_lawn = true
      }
      :flowers => work.blooms += 1
      :stalks | :shed | :fence => {}
    }
  }

  if not has_lawn { return none }
  @covers = signed_off
  work
}

// Lets one turn's time pass.
pub fn Lawn.regrow(edit self) {
  claim every square: Square {
    @has_grown_from(square, (old @covers)[square], (old @ages)[square])
  }

  // Growing never counts as anyone's work.
  claim every square: Square {
    if @covers[square] is :stubble(_) { @covers[square] == (old @covers)[square] }
  }

  for square in 0..square_count {
    @ages[square] += 1
    if @ages[square] < regrowth_turns { continue }
    @ages[square] = 0
    @covers[square] = next_stage(@covers[square])
  }
}

// The square is as one more turn would leave one of this cover and age.
pub spec fn Lawn.has_grown_from(self, square: Square, cover: Cover, age: Int) -> Bool {
  if age + 1 < regrowth_turns { return @covers[square] == cover and @ages[square] == age + 1 }
  @ages[square] == 0 and match cover {
    :stubble(_) | :paid_stubble => @covers[square] == :grass(1)
    :grass(1) => @covers[square] == :grass(2)
    :grass(_) => @covers[square] == :grass(3)
    :flowers | :stalks => @covers[square] == :flowers
    :shed | :fence => @covers[square] == cover
  }
}

fn next_stage(cover: Cover) -> Cover {
  match cover {
    :stubble(_) | :paid_stubble => :grass(1)
    :grass(height) => :grass(min(height + 1, tallest))
    :stalks => :flowers
    :flowers | :shed | :fence => cover
  }
}
