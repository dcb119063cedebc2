import ./squares { square }

fn garden_with(changes: [(Str, Cover)], elsewhere: Cover) -> Garden {
  var covers: Covers = [elsewhere; grid.square_count]
  for (name, cover) in changes { covers[square(name)] = cover }
  Garden(covers)
}

test "of two goats that want one mouthful, the mover's gets it" {
  var garden = garden_with([("c2", :grass(3))], elsewhere: :paid_stubble)
  garden.bring(:alfie, square("b2"))
  garden.bring(:edna, square("d2"))
  expect garden.graze(1) == [Meal { goat: :edna, square: square("c2"), mouthful: :grass(3) }]
  expect garden.graze(0) == []
  expect garden.accounts.map(account => account.total()) == [0, 0, 3, 0]
}

test "on anyone's turn, every goat eats, starting with the mover's" {
  var garden = garden_with([], elsewhere: :grass(1))
  for goat in Goat.all { garden.bring(goat, 17 * Int(goat)) }
  (first, order) = each((0, "abcdefgh"), (1, "cdefghab"), (2, "efghabcd"), (3, "ghabcdef"))
  expect garden.graze(first).map(meal => copy meal.goat.initial()).join("") == order
}

test "a goat goes for flowers at its owner's cost, unless a fence is in the way" {
  var open = garden_with([("e2", :flowers)], elsewhere: :grass(3))
  open.bring(:alfie, square("b2"))
  open.set_rope(:alfie, 6)
  var fenced = copy open
  fenced.put_fence(square("d1"), square("d2"))

  expect open.feed(:alfie)?.mouthful == :flowers and open.accounts[0].total() == -8
  expect fenced.feed(:alfie)?.mouthful == :grass(3) and fenced.accounts[0].total() == 3
}

test "nothing can be put on a flower bed, even once it's eaten" {
  var garden = garden_with([("e2", each(Cover.flowers, Cover.stalks))], elsewhere: :grass(3))
  garden.bring(:alfie, square("b2"))
  expect garden.move_stake(:alfie, square("e2")) fails NotLawn { .. }
  expect garden.put_fence(square("d2"), square("e2")) fails NotLawn { .. }
}

test "a goat in the middle of a patch finishes it in nine mouthfuls, and it's paid for once" {
  var garden = garden_with([], elsewhere: :grass(2))
  garden.bring(:clover, square("e2"))
  for turn in 1..=12 {
    _ = garden.graze(0)
    expected: List<Payout> = if turn == 9 {
      [Payout { patch: 1, shares: [0, 18, 0, 0] }]
    } else {
      []
    }

    expect garden.pay_for_patches() == expected
    garden.regrow()
  }

  expect garden.accounts[1] == Account { grass: 18, patches: 18 }
}

test "patches that are finished on the same turn are all paid for" {
  var garden = garden_with([("a1", :stubble(0)), ("l12", :stubble(3)), ("j10", :flowers)], :shed)
  expect garden.pay_for_patches()
    == [Payout { patch: 0, shares: [2, 0, 0, 0] }, Payout { patch: 15, shares: [0, 0, 0, 10] }]
  expect garden.accounts.map(account => account.total()) == [2, 0, 0, 10]
}
