// What the garden's owner pays, and to whom. All amounts are in coins.
import ./grid { Patch }
import ./herd { Seat, max_seats }
import ./lawn { Covers, Work, count_in }

pub const flower_fine = 8
pub const per_square = 2  // for each square of lawn in a finished patch
pub const per_bloom = 8   // for each of its beds that's in bloom

pub data Account { grass: Int = 0, patches: Int = 0, fines: Int = 0 }

pub fn Account.total(self) -> Int { @grass + @patches - @fines }

// Returns what each service gets for a finished patch. It all goes to the one that trimmed the
// most squares. Those that tie share it, and the owner keeps any odd coins.
pub fn shares(work: Work) -> [Int; max_seats] {
  require work.blooms >= 0 and work.trimmed.all(n => n >= 0)

  // The owner never pays more than the patch is worth, and nobody pays to finish one.
  claim result.sum() <= per_square * work.trimmed.sum() + per_bloom * work.blooms
  claim every seat: Seat { result[seat] >= 0 }

  // A service is paid if it did some work and nobody did more.
  claim if work.trimmed.sum() > 0 {
    every seat: Seat {
      (result[seat] > 0) == work.trimmed.all(n => n <= work.trimmed[seat])
    }
  }

  claim every seat: Seat { result[seat] == share_of(work.trimmed, work.blooms, seat) }

  price = per_square * work.trimmed.sum() + per_bloom * work.blooms
  most = work.trimmed.max() else panic("there are always four seats")
  share = price / work.trimmed.count(n => n == most)
  var paid = [0; max_seats]
  for seat, trimmed in work.trimmed {
    if trimmed == most { paid[seat] = share }
  }

  paid
}

spec fn share_of(trimmed: [Int], blooms: Int, seat: Seat) -> Int {
  mine = trimmed.get(seat) else 0
  if any n in trimmed { n > mine } { return 0 }
  (per_square * trimmed.sum() + per_bloom * blooms) / max(trimmed.count(n => n == mine), 1)
}

// What a service is owed for a finished patch, going by what's on its squares.
pub spec fn owed_for(covers: Covers, patch: Patch, seat: Seat) -> Int {
  opaque
  trimmed = [
    count_in(covers, patch, :stubble(0)),
    count_in(covers, patch, :stubble(1)),
    count_in(covers, patch, :stubble(2)),
    count_in(covers, patch, :stubble(3)),
  ]
  share_of(trimmed, count_in(covers, patch, :flowers), seat)
}

expect shares(Work { trimmed: [9, 0, 0, 0] }) == [18, 0, 0, 0]
expect shares(Work { trimmed: [3, 5, 0, 0], blooms: 1 }) == [0, 24, 0, 0]
expect shares(Work { trimmed: [4, 1, 4, 0] }) == [9, 0, 9, 0]
expect shares(Work { trimmed: [2, 2, 1, 2] }) == [4, 4, 0, 4]
