// The games whose computers have yet to start thinking, by id. Those that are *attended*, by
// someone who's connected, go first. A game keeps its place in the one line however often that
// changes.
import shared_state { KeyQueue, PriorityQueue, Table, Visitor }

// Ranks rise from the front of the line to the back, and none is used twice.
data Place { rank: Int, is_attended: Bool = false }

pub type TurnLine {
  pub readonly games: KeyQueue<Int> = KeyQueue(),
  places: Table<Int, Place> = Table(),
  // The rank and id of each attended game. One that no longer is stays here, and is skipped.
  attended: PriorityQueue<(Int, Int)> = PriorityQueue(),
  push_count: Int = 0,
}

pub fn TurnLine.new() -> TurnLine { TurnLine {} }

pub fn TurnLine.visit(edit self, edit visitor: Visitor) {
  @games.visit(edit visitor)
  @places.visit(edit visitor)
  @attended.visit(edit visitor)
}

pub type End = front | back

// A game that's already in line keeps its place.
pub fn TurnLine.push(edit self, end: End, id: Int, is_attended: Bool) {
  if @games.has(id) { return }
  if end is :front { @games.push_front(id) } else { @games.push_back(id) }
  @push_count += 1
  @places.put(id, Place { rank: if end is :front { -@push_count } else { @push_count } })
  @set_attended(id, is_attended)
}

// Does nothing for a game that isn't in line.
pub fn TurnLine.set_attended(edit self, id: Int, is_attended: Bool) {
  edit place = @places.get_to_edit(id) else return
  if is_attended and not place.is_attended { @attended.push((place.rank, id)) }
  place.is_attended = is_attended

  // Otherwise a player could fill the memory by dropping and coming back over and over.
  if @attended.size() > 2 * @places.size() { @rebuild_attended() }
}

fn TurnLine.rebuild_attended(edit self) {
  @attended = PriorityQueue()
  for id in @places.keys_where((_, place) => place.is_attended) {
    @attended.push((@places.at(id).rank, id))
  }
}

pub fn TurnLine.pop(edit self) -> Int? {
  id = try (@pop_attended() else @games.first())
  @remove(id)
  id
}

fn TurnLine.pop_attended(edit self) -> Int? {
  loop {
    (rank, id) = try @attended.pop()
    if @places.get(id) == Place { rank, is_attended: true } { return id }
  }
}

pub fn TurnLine.remove(edit self, id: Int) {
  @games.remove(id)
  @places.remove(id)
}
