shared port Line = shared_state.SharedState<TurnLine>

// The games that are in line, in no particular order.
pub fn games_in(line: TurnLine) -> List<Int> { line.entries.keys() }

test "dropping and coming back over and over keeps a game's place, and takes no more room"
    with Line = shared_state.new(TurnLine(), TurnLine.visit) {
  for id in 1..=4 {
    shared_state.change(Line, (line, _) => line.push(:back, id, id != 1))
  }

  for i in 0..100 {
    shared_state.change(Line, (line, _) => line.set_attended(3, i % 2 == 1))
    expect shared_state.read(Line, line => line.heap.size()) <= 8
  }

  expect List.filled_by(5, _ => shared_state.change(Line, (line, _) => line.pop()))
    == [2, 3, 4, 1, none]
}
