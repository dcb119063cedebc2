// The games whose computers have yet to start thinking, by id. Those that are *attended*, by
// someone who's connected, go first. A game keeps its rank in the line however often that changes.
import shared_state { PriorityQueue, Table, Visitor }

// The least goes first, and the fields are compared in this order. Ranks rise from the front of the
// line to the back, and none is used twice.
data Entry is Ordered { is_unattended: Bool, rank: Int, id: Int }

pub type TurnLine {
  entries: Table<Int, Entry> = Table(),  // by id
  // A heap of the entries, since searching them for each turn is quadratic when thousands of
  // players move at once. It can't remove one from the middle, so outdated ones stay in it, and are
  // skipped.
  heap: PriorityQueue<Entry> = PriorityQueue(),
  push_count: Int = 0,
}

pub fn TurnLine.new() -> TurnLine { TurnLine {} }

pub fn TurnLine.visit(edit self, edit visitor: Visitor) {
  @entries.visit(edit visitor)
  @heap.visit(edit visitor)
}

pub type End = front | back

// A game that's already in line keeps its rank.
pub fn TurnLine.push(edit self, end: End, id: Int, is_attended: Bool) {
  if @entries.has(id) { return }
  @push_count += 1
  rank = if end is :front { -@push_count } else { @push_count }
  @put(Entry { is_unattended: not is_attended, rank, id })
}

// Does nothing for a game that isn't in line.
pub fn TurnLine.set_attended(edit self, id: Int, is_attended: Bool) {
  entry = @entries.get(id) else return
  updated = Entry { ..entry, is_unattended: not is_attended }
  if updated != entry { @put(updated) }
}

fn TurnLine.put(edit self, entry: Entry) {
  @entries.put(entry.id, entry)
  @heap.push(entry)

  // Otherwise a player could fill the memory by dropping and coming back over and over.
  if @heap.size() > 2 * @entries.size() {
    @heap = PriorityQueue()
    for id in @entries.keys() { @heap.push(@entries.at(id)) }
  }
}

pub fn TurnLine.pop(edit self) -> Int? {
  loop {
    entry = try @heap.pop()
    if @entries.get(entry.id) != entry { continue }
    @remove(entry.id)
    return entry.id
  }
}

pub fn TurnLine.remove(edit self, id: Int) { @entries.remove(id) }
