// Lets a test name a square as a player does.
import ./grid { Square }

pub fn square(name: Str) -> Square { grid.parse(name) else panic("not a square") }
