// The goats, and the seats of the services that own them.

pub const max_seats = 4
pub const goat_count = 2 * max_seats

pub type Seat = Int where 0 <= it < max_seats

// Each goat has an initial of its own, which stands for it on the map and in commands.
pub table Goat | title: Str | owner: Seat {
  alfie        | "Alfie"    | 0
  bramble      | "Bramble"  | 0
  clover       | "Clover"   | 1
  dumpling     | "Dumpling" | 1
  edna         | "Edna"     | 2
  fig          | "Fig"      | 2
  gus          | "Gus"      | 3
  hazel        | "Hazel"    | 3
}

pub fn Goat.initial(self) -> Str { @name[..1] }

pub fn owned_by(seat: Seat) -> List<Goat> {
  claim every goat: Goat { result.has(goat) == (goat.owner == seat) }

  Goat.all.filter(goat => goat.owner == seat)
}

// Reads a goat's name or its initial, in lower case.
pub fn parse(word: Str) -> Goat? {
  try Goat.all.first_where(goat => word == goat.name or word == goat.initial())
}

test "a goat is known by its name and by its initial" {
  goat = each(Goat.all)
  expect parse(goat.name) == goat and parse(goat.initial()) == goat
}

expect parse("") is none and parse("alf") is none
