// Where the goats, stakes, sheds and fences stand. Nothing outside this module can move any of
// them, so its claims hold throughout every game.
import ./grid { Square, square_count }
import ./herd { Goat, goat_count }
import ./rope { Blocked, Length, Reach, fits }

pub const first_rope = 3  // This covers just a patch, from its middle.
pub const max_carry = 4   // How many squares a stake can be moved in one turn.

pub data Tether { stake: Square, rope: Length, standing_at: Square }

pub type Refusal =
  | no_change
  | too_far
  | built_on(Square)
  | has_stake(Square)
  | has_goat(Square)
  | would_strand(Goat)

pub spec fn is_tethered(blocked: Blocked, tether: Tether) -> Bool {
  not blocked[tether.stake] and fits(blocked, tether.stake, tether.standing_at, tether.rope)
}

pub type Yard {
  pub readonly blocked: Blocked,
  pub readonly tethers: [Tether?; goat_count] = [none; goat_count],
}
  // No goat is ever beyond its own rope's reach.
  claim every i in 0..goat_count {
    if @tethers[i] is some(tether) { is_tethered(@blocked, tether) }
  }

pub fn Yard.new(blocked: Blocked) -> Yard { Yard { blocked } }

// Returns none if the goat isn't in this game.
pub fn Yard.find(self, goat: Goat) -> Tether? { @tethers[Int(goat)] }

pub fn Yard.tether(self, goat: Goat) -> Tether { @find(goat) else panic("no such goat here") }

pub fn Yard.goats(self) -> List<Goat> { Goat.all.filter(goat => @find(goat) is not none) }

// The part of a tether that only the goat's owner may change.
pub spec fn Yard.rig(self, goat: Goat) -> (Square, Length)? {
  if @tethers[Int(goat)] is some(tether) { (tether.stake, tether.rope) } else { none }
}

pub spec fn Yard.reaches(self, goat: Goat, square: Square) -> Bool {
  @tethers[Int(goat)] is some(tether) and fits(@blocked, tether.stake, square, tether.rope)
}

pub fn Yard.reach(self, goat: Goat) -> Reach {
  claim every square: Square { (result[square] is not none) == @reaches(goat, square) }

  tether = @tether(goat)
  rope.measure(@blocked, tether.stake, tether.rope)
}

pub fn Yard.bring(edit self, goat: Goat, stake: Square) {
  require not @blocked[stake]

  @tethers[Int(goat)] = Tether { stake, rope: first_rope, standing_at: stake }
}

pub fn Yard.send_home(edit self, goat: Goat) { @tethers[Int(goat)] = none }

pub fn Yard.walk(edit self, goat: Goat, to: Square) {
  proved require @reaches(goat, to)

  @tethers[Int(goat)] = Tether { ..@tether(goat), standing_at: to }
}

// The goat is led to its new stake. Unlike a rope, whoever carries a stake can climb a fence, so
// no goat can be penned in for good.
pub fn Yard.move_stake(edit self, goat: Goat, to: Square) fails Refusal {
  proved require @find(goat) is not none

  claim if fails { self == old self }
  claim succeeds == (old self).can_move_stake(goat, to)

  tether = @tether(goat)
  if to == tether.stake { fail Refusal.no_change }
  if grid.squares_apart(tether.stake, to) > max_carry { fail Refusal.too_far }
  @check_free(to)
  @tethers[Int(goat)] = Tether { ..tether, stake: to, standing_at: to }
}

pub spec fn Yard.can_move_stake(self, goat: Goat, to: Square) -> Bool {
  @find(goat) is some(tether)
    and -max_carry <= grid.column(to) - grid.column(tether.stake) <= max_carry
    and -max_carry <= grid.row(to) - grid.row(tether.stake) <= max_carry
    and not @blocked[to]
    and every i in 0..goat_count { @tethers[i]?.stake != to }
}

// A goat that the new rope wouldn't reach is led back to its stake.
pub fn Yard.set_rope(edit self, goat: Goat, length: Length) fails Refusal {
  proved require @find(goat) is not none

  claim if fails { self == old self }

  var tether = @tether(goat)
  if length == tether.rope { fail Refusal.no_change }
  tether.rope = length
  if not holds(@blocked, tether) { tether.standing_at = tether.stake }
  @tethers[Int(goat)] = tether
}

// Puts a fence panel on two squares.
pub fn Yard.put_fence(edit self, a: Square, b: Square) fails Refusal {
  claim if fails { self == old self }

  // No goat is moved to make room.
  claim @tethers == old @tethers
  claim if succeeds { @blocked == with_fence(old @blocked, a, b) }

  // A panel on empty ground is refused only if it would strand a goat.
  claim succeeds == (old self).has_room_for(a, b)

  for square in [a, b] {
    @check_free(square)
    if @tethers.any(t => t?.standing_at == square) { fail Refusal.has_goat(square) }
  }

  blocked = with_fence(@blocked, a, b)
  for i, found in @tethers {
    if found is some(tether) and not holds(blocked, tether) {
      fail Refusal.would_strand(Goat.all[i])
    }
  }

  @blocked = blocked
}

pub spec fn Yard.has_room_for(self, a: Square, b: Square) -> Bool {
  not @blocked[a] and not @blocked[b] and every i in 0..goat_count {
    if @tethers[i] is some(tether) {
      tether.standing_at != a
        and tether.standing_at != b
        and is_tethered(with_fence(@blocked, a, b), tether)
    }
  }
}

fn with_fence(blocked: Blocked, a: Square, b: Square) -> Blocked {
  claim every square: Square {
    result[square] == (blocked[square] or square == a or square == b)
  }

  var fenced = blocked
  fenced[a] = true
  fenced[b] = true
  fenced
}

fn Yard.check_free(self, square: Square) fails Refusal {
  if @blocked[square] { fail Refusal.built_on(square) }
  if @tethers.any(t => t?.stake == square) { fail Refusal.has_stake(square) }
}

fn holds(blocked: Blocked, tether: Tether) -> Bool {
  rope.measure(blocked, tether.stake, tether.rope)[tether.standing_at] is not none
}
