import ./squares { square }

// Alfie is staked at c3 on a rope of 4, and has walked to g3. Clover is at j10, by a shed at k10.
fn sample() -> Yard {
  var blocked: Blocked = [false; square_count]
  blocked[square("k10")] = true
  var yard = Yard(blocked)
  yard.bring(:alfie, square("c3"))
  yard.bring(:clover, square("j10"))
  yard.set_rope(:alfie, 8)
  yard.walk(:alfie, square("g3"))
  yard
}

test "a fence that would strand a goat is refused, until its rope can bend around it" {
  var yard = sample()
  expect yard.put_fence(square("e3"), square("e4")) fails :would_strand(:alfie)
  yard.set_rope(:alfie, 9)
  expect yard.put_fence(square("e3"), square("e4")) fails :would_strand(:alfie)
  yard.set_rope(:alfie, 10)
  yard.put_fence(square("e3"), square("e4"))
  expect yard.reach(:alfie)[square("g3")] == 10
  expect yard.tether(:alfie).standing_at == square("g3")
}

test "a fence can't go on a goat, a stake or a shed" {
  var yard = sample()
  expect yard.put_fence(square("g2"), square("g3")) fails :has_goat(_)
  expect yard.put_fence(square("c3"), square("c4")) fails :has_stake(_)
  expect yard.put_fence(square("k9"), square("k10")) fails :built_on(_)
  expect yard == sample()
}

test "a shorter rope brings a goat back only if it has to" {
  var yard = sample()
  expect yard.set_rope(:alfie, 8) fails :no_change
  yard.set_rope(:alfie, 12)
  yard.set_rope(:alfie, 8)
  expect yard.tether(:alfie).standing_at == square("g3")
  yard.set_rope(:alfie, 7)
  expect yard.tether(:alfie).standing_at == square("c3")
}

test "a stake is carried up to four squares to free ground, and its goat follows" {
  var yard = sample()
  expect yard.move_stake(:alfie, square("c3")) fails :no_change
  expect yard.move_stake(:alfie, square("h3")) fails :too_far
  yard.move_stake(:alfie, square("g7"))
  expect yard.tether(:alfie) == Tether { stake: square("g7"), rope: 8, standing_at: square("g7") }
  expect yard.move_stake(:alfie, square("j10")) fails :has_stake(_)
  expect yard.move_stake(:alfie, square("k10")) fails :built_on(_)
}

test "a goat that has gone home is in nobody's way" {
  var yard = sample()
  yard.send_home(:alfie)
  expect yard.goats() == [:clover]
  yard.put_fence(square("c3"), square("d3"))
}
