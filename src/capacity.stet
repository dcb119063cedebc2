// How much the server takes on. Once three quarters of its memory is in use, changes to the lobby
// start to panic, even those that would end a game, so it has to stay well short of that.

pub const least_memory = 32 << 20

// A held seat can keep a whole game, of about 4 KB. At this rate they take a sixth of the memory,
// beside the half that the listener allows for connections.
const most_held_seats = 10_000
const ample_memory = 256 << 20

pub data Capacity {
  held_seats: Size = most_held_seats,        // Beyond this many, a drop gives up the seat.
  named_connections: Size = Size.largest(),  // The other connections are kept for coming back.
}

// `memory` is the process's limit in bytes, if it has one. `connections` is the listener's limit.
pub fn Capacity.new(memory: Size?, connections: Size) -> Capacity {
  claim if memory is some(bytes) and bytes < 256 << 20 {
    result.held_seats == 10_000 * bytes / (256 << 20)
  } else {
    result.held_seats == 10_000
  }

  // However little memory there is, held seats of even 5 KB each leave four fifths of it.
  claim if memory is some(bytes) { result.held_seats * (5 << 10) <= bytes / 5 }

  // A tenth of the connections is kept, rounded up.
  spec kept = connections - result.named_connections
  claim connections <= 10 * kept < connections + 10

  usable = min(memory else ample_memory, ample_memory)
  Capacity {
    held_seats: most_held_seats * usable / ample_memory,
    named_connections: connections - connections.ceil_div(10),
  }
}
