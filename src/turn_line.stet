// The games whose computers have yet to start thinking, by id. Those that are *attended*, by
// someone who's connected, go first. A game keeps its place in the one line however often that
// changes.
import shared_state { KeyQueue, Table, Visitor }

pub type TurnLine {
  pub readonly games: KeyQueue<Int> = KeyQueue(),
  ranks: Table<Int, Int> = Table(),     // These rise from the front of the line to the back.
  attended: Table<Int, Int> = Table(),  // the ranks of just the attended games
  push_count: Int = 0,
}

pub fn TurnLine.new() -> TurnLine { TurnLine {} }

pub fn TurnLine.visit(edit self, edit visitor: Visitor) {
  @games.visit(edit visitor)
  @ranks.visit(edit visitor)
  @attended.visit(edit visitor)
}

pub type End = front | back

// A game that's already in line keeps its place.
pub fn TurnLine.push(edit self, end: End, id: Int, is_attended: Bool) {
  if @games.has(id) { return }
  if end is :front { @games.push_front(id) } else { @games.push_back(id) }
  @push_count += 1
  @ranks.put(id, if end is :front { -@push_count } else { @push_count })
  @set_attended(id, is_attended)
}

// Does nothing for a game that isn't in line.
pub fn TurnLine.set_attended(edit self, id: Int, is_attended: Bool) {
  rank = @ranks.get(id) else return
  if is_attended { @attended.put(id, rank) } else { @attended.remove(id) }
}

// Only the attended games are searched, so abandoned ones don't slow this down.
pub fn TurnLine.pop(edit self) -> Int? {
  var first = try @games.first(), lowest_rank = Int.max_value()
  @attended.each((id, rank) => {
    if rank < lowest_rank {
      first = id
      lowest_rank = rank
    }
  })

  @remove(first)
  first
}

pub fn TurnLine.remove(edit self, id: Int) {
  @games.remove(id)
  @ranks.remove(id)
  @attended.remove(id)
}
