import random

fn Lobby.admit(edit self, name: Name) -> Session { @arrive(name) else panic("the name is taken") }

fn Lobby.session_of(self, name: Str) -> Session {
  Session { id: @players.at(name).session_id else panic("cut off"), name }
}

fn lobby_with_game(names: [Str]) -> Lobby {
  var state = Lobby {}, tx = Tx.for_test()
  for name in names { _ = state.admit(name) }
  state.open_game(edit tx, names[0], names.size)
  for name in names[1..] { state.join(edit tx, name, 1) }
  state
}

test "a cleanup that's repeated leaves a namesake alone" {
  var state = Lobby {}, tx = Tx.for_test()
  first = state.admit("ann")
  state.depart(edit tx, first)
  second = state.admit("ann")
  state.depart(edit tx, first)
  expect state.is_current(second) and not state.is_current(first)
}

fn Lobby.key_of(self, name: Str) -> Text { copy @players.at(name).key else panic("no key") }

test "every place in a key takes every letter and digit" {
  var state = Lobby {}
  _ = state.admit("ann")
  keys = List.filled_by(2000, _ => state.issue_key("ann"))
  expect keys.all(key => key.size == 12)
  for at in 0..12 {
    expect Set.of(keys.map(key => key[at])) == Set.of("0123456789abcdefghijklmnopqrstuvwxyz".bytes)
  }
}

test "the old connection is sent what was waiting for it, and the new one isn't" {
  var state = lobby_with_game(["ann", "bob"]), tx = Tx.for_test()
  first = state.session_of("bob")
  state.act(edit tx, "ann", :play(:pass))
  second = state.come_back(edit tx, state.key_of("bob")) else panic("the key was refused")
  outbox = state.take_outbox(first)
  expect outbox.is_last and outbox.text.contains("ann passes.")
  expect not state.take_outbox(second).text.contains("ann passes.")
}

test "quitting doesn't wait for the connection to end" {
  var state = lobby_with_game(["ann", "bob", "cy"]), tx = Tx.for_test()
  key = state.key_of("ann")
  state.quit(edit tx, "ann")
  expect state.matches.at(1).game.seats() == [1, 2] and state.come_back(edit tx, key) is none
}

test "an outbox that overflows ends with a goodbye, and grows no more" {
  var state = Lobby {}, tx = Tx.for_test()
  ann = state.admit("ann")
  for _ in 0..300 { state.tell(edit tx, "ann", "x".repeat(1023)) }
  outbox = state.take_outbox(ann)
  expect outbox.is_last and outbox.text.ends_with("x\nYou fell too far behind. Goodbye.\n")
  expect outbox.text.size < max_outbox_size + 100
}

test "a move that just beats the referee isn't followed by a timeout" {
  var state = lobby_with_game(["ann", "bob"]), tx = Tx.for_test()
  _ = tasks.sleep(turn_time)
  now = Clock.monotonic()
  expect state.overdue_games(now) == [1]

  state.act(edit tx, "ann", :play(:pass))
  state.time_out(edit tx, 1, now)
  expect state.matches.at(1).game.turn == 1
}

test "a game that ends just before the referee gets to it is left alone" {
  var state = lobby_with_game(["ann", "bob"]), tx = Tx.for_test()
  ann = state.session_of("ann")
  state.leave(edit tx, "bob")
  _ = state.take_outbox(ann)
  state.time_out(edit tx, 1, Clock.monotonic() + turn_time)
  expect not state.has_output(ann)
}

test "a long list of games is cut short" {
  var state = Lobby {}, tx = Tx.for_test()
  count = each(20, 21, 25)
  for i in 1..=count {
    _ = state.admit("p{i}")
    state.open_game(edit tx, "p{i}", 2)
  }

  listed = List.filled_by(20, i => "Game {count - i} has p{count - i}, and needs 1 more.")
  rest = if count == 20 { "" } else { "\nAnd {count - 20} more." }
  expect state.list_games() == listed.join("\n") + rest
}

test "the newest games are listed first, whichever have gone" {
  var state = Lobby {}, tx = Tx.for_test()
  for name in ["ann", "bob", "cy"] {
    _ = state.admit(name)
    state.open_game(edit tx, name, 2)
  }

  state.leave(edit tx, "ann")
  expect state.list_games() == "Game 3 has cy, and needs 1 more.\nGame 2 has bob, and needs 1 more."
}

test "a drop gives up the seat only while 10,000 are cut off" {
  var state = lobby_with_game(["ann", "bob", "cy", "di"]), tx = Tx.for_test()
  keys = ["ann", "bob", "cy"].map(name => state.key_of(name))
  state.cut_off_count = 9_999
  for name in ["ann", "bob"] { state.depart(edit tx, state.session_of(name)) }
  expect state.matches.at(1).game.seats() == [0, 2, 3]
  expect state.come_back(edit tx, keys[1]) is none and state.arrive("bob") is not none

  // Ann's return makes room for cy.
  expect state.come_back(edit tx, keys[0]) is not none
  state.depart(edit tx, state.session_of("cy"))
  expect state.come_back(edit tx, keys[2]) is not none
}

test "whatever players do, they have one place each, and leave nothing behind" (seed: u64) {
  var rng = random.new(seed), state = Lobby {}, tx = Tx.for_test()
  elsewhere = max_cut_off - rng.below(6)  // So many are cut off that the limit is soon reached.
  state.cut_off_count = elsewhere
  var sessions = List<Session>(), keys = Map<Text, Text>()
  for _ in 0..120 {
    if state.arrive("p{rng.below(5)}") is some(arrived) { sessions.push(arrived) }

    // A key that was ever issued works just while its player still has it.
    state.keys.each((key, name) => keys.put(key, name))
    if rng.chance(0.2) and rng.choice(keys.entry_list()) is some(entry) {
      is_held = state.players.get(entry.value)?.key == entry.key
      returned = state.come_back(edit tx, entry.key)
      expect returned?.name == if is_held { entry.value } else { none }
      if returned is some(session) { sessions.push(session) }
    }

    session = copy rng.choice(sessions) else continue
    name = session.name
    var draft = copy state
    {
      match rng.below(11) {
        0..=1 => {
          now = Clock.monotonic() + turn_time
          for id in state.overdue_games(now) { draft.time_out(edit tx, id, now) }
        }
        2 => draft.depart(edit tx, session)
        _ if not state.is_current(session) => draft.depart(edit tx, session)
        3 => draft.open_game(edit tx, name, rng.between(2, 4))
        4..=7 => draft.join(edit tx, name, state.last_id - rng.below(2))
        8 => draft.leave(edit tx, name)
        9 => draft.act(edit tx, name, :play(:pass))
        else => {
          draft.quit(edit tx, name)
          draft.depart(edit tx, session)
        }
      }
    } catch _ {
      continue
    }

    state = draft
    sessions.retain(other => state.outboxes.has(other.id))
    expect_places_to_agree(state)
    cut_off = state.players.count((_, player) => player.session_id is none)
    expect state.cut_off_count == elsewhere + cut_off and state.cut_off_count <= max_cut_off
  }

  // Once everyone has gone, the referee clears up within three rounds.
  for session in sessions { state.depart(edit tx, session) }
  for _ in 0..3 * herd.max_seats {
    now = Clock.monotonic() + turn_time
    for id in state.overdue_games(now) { state.time_out(edit tx, id, now) }
  }

  expect state.players.is_empty() and state.open_games.is_empty() and state.matches.is_empty()
  expect state.outboxes.is_empty() and state.keys.is_empty() and state.cut_off_count == elsewhere
}

fn expect_places_to_agree(state: Lobby) {
  var places = List<(Text, Place)>()
  state.open_games.each((id, open) => {
    for name in open.names { places.push((name, :waiting(id))) }
  })

  for id in state.matches.keys() {
    game = state.matches.at(id).game
    expect not game.is_over()
    for seat in game.seats() { places.push((game.services[seat].name, :playing(id, seat))) }
  }

  for (name, place) in places { expect state.players.at(name).place == place }
  expect places.size == state.players.count((_, player) => player.place is not :hall)

  // Just those who are playing have keys, and only they can be cut off.
  expect state.keys.size() == state.players.count((_, player) => player.key is not none)
  state.players.each((name, player) => {
    expect (player.key is not none) == (player.place is :playing(_, _))
    if player.key is some(key) { expect state.keys.at(key) == name }
    expect player.session_id is not none or player.place is :playing(_, _)
  })
}
