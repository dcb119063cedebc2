fn admit(name: Name) -> Session {
  arrival = shared_state.change(Shared, (state, _) => state.arrive(name))
  :admitted(session) = arrival else panic("{name} wasn't admitted: {arrival}")
  session
}

fn sent_to(session: Session) -> Text {
  shared_state.change(Shared, (state, _) => state.take_outbox(session)).text
}

test "a line that's read just as the seat moves is ignored" with Shared = lobby.new() {
  (ann, bob) = (admit("ann"), admit("bob"))
  handle_line(ann, "new 2")
  handle_line(bob, "join 1")
  key = sent_to(ann).cut_text("type: back ").1?.first_bytes(12) else panic("no key")
  moved = shared_state.change(Shared, (state, tx) => state.come_back(edit tx, key))
    else panic("the key was refused")
  for session in [ann, bob, moved] { _ = sent_to(session) }

  handle_line(ann, each("pass", "leave", "leave hard", "quit", "board", "mow"))
  for session in [ann, bob, moved] { expect sent_to(session) == "" }
}
