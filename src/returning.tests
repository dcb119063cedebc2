// Being cut off, coming back by a key, and seeing a result that was missed.
import server/scenarios { close, wait, write_bytes }
import ./main {
  ann_won_unopposed, arrive, come_back, has_moved, key_in, no_seat, pass_until_the_last_turn,
  receive, result_in, send, start_game, with_example_garden, with_server,
}

type Ending = rival_leaves | rival_quits | last_move | last_turn_missed | last_move_by_computer

test "a player who is cut off keeps their seat and name, and comes back by their key"
    with scenarios {
  with_server(() => {
    keys = start_game(["ann", "bob"])
    picture = send("bob", "board\n").trim_suffix("Round 1 of 24. Waiting for ann.\n")
    expect picture.contains("Alfie") and picture.contains("Bramble")
    close("ann")
    expect receive("bob") == ""
    expect send("bob", "board\n") == "{picture}Round 1 of 24. Waiting for ann, who is cut off.\n"

    expect send("new", "ann\n").ends_with("No: that name is taken. What's your name?\n")
    expect send("new", "back {keys[0]}\n".upper_ascii())
      == "Welcome back, ann.\n{picture}Round 1 of 24. Your turn: stake, rope, fence or pass.\n"
    expect receive("bob") == ""
    expect send("bob", "board\n") == "{picture}Round 1 of 24. Waiting for ann.\n"
    expect send("new", "pass\n").starts_with("ann passes.")
  })
}

test "the goats of a player who is cut off go on eating, and the news isn't replayed"
    with scenarios {
  with_server(() => {
    keys = start_game(["ann", "bob", "cy"])
    expect send("cy", "x".repeat(300)) == "That line is too long. Goodbye.\n"
    expect send("ann", "pass\n").ends_with("Waiting for bob.\n")
    news = send("bob", "pass\n")
    expect news.contains("Edna trims") and news.ends_with("Waiting for cy, who is cut off.\n")
    expect come_back("ann2", keys[0]).ends_with("Waiting for cy, who is cut off.\n")

    welcome = send("cy2", "BACK {keys[2].upper_ascii()}\n")
    board = send("cy2", "board\n")
    expect welcome.ends_with("name?\nWelcome back, cy.\n{board}")
  })
}

test "dropping and coming back neither restarts the clock nor clears missed turns" with scenarios {
  with_server(() => {
    key = start_game(["ann", "bob"])[0]
    wait(89s)
    close("ann")
    wait(20s)
    expect come_back("ann", key).starts_with("Welcome back, ann.")
    wait(8s)
    expect receive("bob") == ""
    wait(2s)
    for name in ["ann", "bob"] { expect receive(name).starts_with("ann ran out of time.") }

    _ = send("bob", "pass\n")
    wait(121s)
    expect send("bob", "pass\n").ends_with("Round 3 of 24. Waiting for ann.\n")
    close("ann")
    wait(60s)
    expect come_back("ann", key).starts_with("Welcome back, ann.")
    wait(61s)
    expect receive("ann").ends_with("You've missed 3 turns in a row, and lost your seat.\n")
    expect receive("bob").contains("bob wins!")
    expect come_back("new", key) == no_seat
    expect send("new", "ann\n").starts_with("No: that name is taken.")
  })
}

test "a player who never comes back loses their seat and name at the third missed turn"
    with scenarios {
  with_server(() => {
    keys = start_game(["ann", "bob"])
    close("ann")
    for _ in 1..=2 {
      wait(121s)
      expect send("bob", "pass\n").ends_with("Waiting for ann, who is cut off.\n")
    }

    wait(121s)
    news = receive("bob")
    expect news.contains("ann has left, and taken their goats home.") and news.contains("bob wins!")
    expect come_back("new", keys[0]) == no_seat
    expect send("new", "ann\n").starts_with("Hello, ann.")
  })
}

test "a drop gives up the seat only while 10,000 are cut off" {
  var state = lobby_with_game(["ann", "bob", "cy", "di"]), tx = Tx.for_test()
  keys = ["ann", "bob", "cy"].map(name => state.key_of(name))
  state.cut_off_count = 9_999
  for name in ["ann", "bob"] { state.depart(edit tx, state.session_of(name)) }
  expect state.matches.at(1).game.seats() == [0, 2, 3]
  expect state.come_back(edit tx, keys[1]) is none and state.arrive("bob") is :admitted(_)

  // Ann's return makes room for cy.
  expect state.come_back(edit tx, keys[0]) is not none
  state.depart(edit tx, state.session_of("cy"))
  expect state.come_back(edit tx, keys[2]) is not none
}

test "a key moves a seat from a connection that's still open, which then has no say"
    with scenarios {
  half_typed = each("", "qu")
  with_server(() => {
    keys = start_game(["ann", "bob"])
    board = send("ann", "board\n{half_typed}")
    expect come_back("new", keys[0]) == "Welcome back, ann.\n{board}"
    reply = write_bytes("ann", "quit\n".trim_prefix(half_typed), 1s)
    expect reply.bytes() == has_moved and reply.is_closed()
    close("ann")
    wait(10s)

    expect send("other", "ann\n").ends_with("No: that name is taken. What's your name?\n")
    expect receive("bob") == ""
    expect send("new", "pass\n").starts_with("ann passes.")
    expect receive("bob").starts_with("ann passes.")
  })
}

test "lines that were queued on the old connection are never played, or answered" with scenarios {
  line = each("pass", "leave", "quit", "mow")
  with_server(() => {
    keys = start_game(["ann", "bob"])
    _ = write_bytes("ann", "board\n".repeat(200) + "{line}\n", 0s)  // She has stopped reading.
    wait(1s)
    expect come_back("new", keys[0]).starts_with("Welcome back, ann.")
    expect receive("ann").ends_with("fence or pass.\n{has_moved}")
    expect receive("new") == "" and receive("bob") == ""
    expect send("new", "pass\n").starts_with("ann passes.")
  })
}

test "the old connection is sent what was waiting for it, and the new one isn't" {
  var state = lobby_with_game(["ann", "bob"]), tx = Tx.for_test()
  first = state.session_of("bob")
  state.act(edit tx, "ann", :play(:pass))
  second = state.come_back(edit tx, state.key_of("bob")) else panic("the key was refused")
  outbox = state.take_outbox(first)
  expect outbox.is_last and outbox.text.contains("ann passes.")
  expect not state.take_outbox(second).text.contains("ann passes.")
}

test "of connections that use a key at once, one is left with the seat" with scenarios {
  with_server(() => {
    keys = start_game(["ann", "bob"])
    replies = simulate(only: [], () => tasks.map_index(3, i => come_back("c{i}", keys[0])))

    // Listening on a connection that has ended would open another.
    heard = List.filled_by(3, i => {
      if replies[i].ends_with(has_moved) { copy replies[i] } else { replies[i] + receive("c{i}") }
    })

    expect heard.all(text => text.starts_with("Welcome back, ann."))
    expect heard.count(text => text.ends_with(has_moved)) == 2 and receive("ann") == has_moved

    holder = heard.find_where(text => not text.ends_with(has_moved)) else panic("none is left")
    expect send("c{holder}", "pass\n").starts_with("ann passes.")
  })
}

test "a return that crosses with the drop still gets the seat" with scenarios {
  with_server(() => {
    keys = start_game(["ann", "bob"])
    (_, welcome) = simulate(only: [], () => {
      tasks.all(() => close("ann"), () => come_back("new", keys[0]))
    })

    expect welcome.starts_with("Welcome back, ann.") and receive("bob") == ""
    expect send("bob", "board\n").ends_with("Waiting for ann.\n")
    expect send("new", "pass\n").starts_with("ann passes.")
  })
}

test "a key is only for its own seat in its own game" with scenarios {
  with_server(() => {
    keys = start_game(["ann", "bob", "cy"])
    for wrong in [keys[0][..11], "{keys[0]}0", "{keys[0]} {keys[1]}", "ann", "aaaaaaaaaaaa"] {
      expect come_back("new", wrong) == no_seat
    }

    expect send("cy", "back {keys[0]}\n") == "No: that isn't a command. Type help for a list.\n"
    _ = send("cy", "leave\nnew 2\n")
    expect come_back("new", keys[2]) == no_seat

    _ = send("bob", "leave\n")  // That ends the game, and ann's key with it.
    _ = receive("ann")
    new_key = key_in(send("ann", "join 2\n"))
    for key in keys { expect come_back("new", key) == no_seat }
    expect come_back("new", new_key).starts_with("Welcome back, ann.")
    arrive("back")
  })
}

test "every place in a key takes every letter and digit" {
  var state = Lobby {}
  _ = state.admit("ann")
  keys = List.filled_by(2000, _ => state.issue_key("ann"))
  expect keys.all(key => key.size == 12)
  for at in 0..12 {
    expect Set.of(keys.map(key => key[at])) == Set.of("0123456789abcdefghijklmnopqrstuvwxyz".bytes)
  }
}

// Missed results.

test "a leader who is cut off on the last turn still wins" with scenarios {
  with_server(() => {
    keys = start_game(["ann", "bob"])

    // On such short ropes, ann's goats leave her far behind in any garden.
    for move in ["rope a 1", "rope b 1"] + List.filled(21, "pass") {
      _ = send("ann", "{move}\n")
      _ = send("bob", "pass\n")
    }

    // This gives Alfie something to eat on the last turn.
    expect send("ann", "rope a 3\n").ends_with("Round 24 of 24. Waiting for bob.\n")
    close("bob")
    wait(118s)
    expect receive("ann") == ""
    wait(2s)
    news = receive("ann")
    expect news.starts_with("bob ran out of time.\nbob passes.\n  Alfie ")
    expect news.ends_with("\nbob wins!\nTo play again, type games or new 2.\n")
    expect come_back("new", keys[1]) == result_in(news) + "What's your name?\n"
    expect send("new", "bob\n").starts_with("Hello, bob.")
  })
}

test "someone who won while cut off can see that for an hour, and it gives them no seat or name"
    with scenarios {
  with_server(() => {
    keys = start_game(["ann", "bob"])
    close("ann")
    wait(1s)
    _ = send("bob", "leave\n")
    arrive("ann")
    _ = send("ann", "new 2\n")
    wait(59m)
    expect come_back("new", keys[0]) == ann_won_unopposed
    expect send("new", "ann\n") == "No: that name is taken. What's your name?\n"
    expect send("ann", "games\n") == "Game 2 has ann, and needs 1 more.\n"
    wait(2m)
    expect come_back("later", keys[0]) == no_seat
  })
}

test "someone who shares the win while cut off is shown that" with scenarios {
  with_example_garden(() => {
    keys = start_game(["ann", "bob"])
    pass_until_the_last_turn()
    close("ann")
    wait(1s)
    _ = send("bob", "pass\n")
    expect come_back("new", keys[0]) == """
      The game is over.
        ann: 99 for grass + 144 for patches - 0 in fines = 243
        bob: 99 for grass + 144 for patches - 0 in fines = 243
      ann and bob share the win!
      What's your name?

      """
  })
}

test "a result is kept from a game that ends with nobody connected" with scenarios {
  with_example_garden(() => {
    arrive("ann")
    key = key_in(send("ann", "new 2 easy\n"))
    for round in 2..=24 {
      expect send("ann", "pass\n").contains("Round {round} of 24. Your turn")
    }

    close("ann")
    wait(3m)
    expect come_back("new", key) == """
      The game is over.
        easy-1: 202 for grass + 80 for patches - 0 in fines = 282
        ann: 97 for grass + 144 for patches - 0 in fines = 241
      easy-1 wins!
      What's your name?

      """
  })
}

test "however a game ends, a key shows its result just if its player was cut off then"
    with scenarios {
  set_time_limit(120s)
  ending = each(Ending.all)
  has_returned = each(false, true)
  with_server(() => {
    keys = start_game(["ann", "bob"])
    is_played_out = ending is not :rival_leaves | :rival_quits
    if is_played_out { pass_until_the_last_turn() }
    close("ann")
    wait(1s)
    if has_returned { _ = come_back("ann", keys[0]) }
    if ending is :last_turn_missed { wait(121s) }
    heard = send("bob", match ending {
      :rival_leaves => "leave\n"
      :rival_quits => "quit\n"
      :last_move => "pass\n"
      :last_turn_missed => ""
      :last_move_by_computer => "leave easy\n"
    })

    wait(1s)
    expect come_back("new", keys[1]) == no_seat
    shown = come_back("new", keys[0])
    expect come_back("new", keys[0]) == shown
    if has_returned {
      expect shown == no_seat and receive("ann").contains("The game is over.")
      return
    }

    match ending {
      :rival_leaves | :rival_quits => expect shown == ann_won_unopposed
      :last_move | :last_turn_missed => expect shown == result_in(heard) + "What's your name?\n"
      :last_move_by_computer => {
        expect shown.starts_with("The game is over.\n") and shown.lines().size == 5
        expect shown.contains("\n  ann: ") and shown.contains("\n  easy-1: ")
      }
    }

    expect send("new", "ann\n").starts_with("Hello, ann.")
  })
}

test "of two who are cut off, only the one who outlasts the other is shown a result"
    with scenarios {
  with_server(() => {
    keys = start_game(["ann", "bob"])
    for name in ["ann", "bob"] { close(name) }
    for _ in 0..5 { wait(121s) }
    expect come_back("new", keys[0]) == no_seat
    expect come_back("new", keys[1]).ends_with("\nbob wins!\nWhat's your name?\n")
  })
}

test "someone who loses while cut off is shown that, for just an hour" {
  var state = lobby_with_example_game(["ann", "bob"]), tx = Tx.for_test()
  keys = ["ann", "bob"].map(name => state.key_of(name))
  state.move("ann", :pass)
  state.move("bob", :rope(:clover, 4))
  state.pass_rounds(22)
  state.move("ann", :pass)
  state.depart(edit tx, state.session_of("ann"))
  state.move("bob", :pass)

  now = Clock.monotonic()
  expect state.missed_result(keys[0], now + each(0s, 1h - 1ms)) == """
    The game is over.
      bob: 105 for grass + 144 for patches - 0 in fines = 249
      ann: 99 for grass + 144 for patches - 0 in fines = 243
    bob wins!
    """
  expect state.missed_result(keys[0], now + 1h) is none
  expect state.missed_result(keys[1], now) is none
  expect state.come_back(edit tx, keys[0]) is none and state.arrive("ann") is :admitted(_)
}

test "as many results are kept as seats can be held, and they use up no seats" {
  var state = Lobby { capacity: Capacity { held_seats: 3 } }, tx = Tx.for_test()
  var keys = List<Text>()
  _ = state.admit("bob")
  for id in 1..=6 {
    session = state.admit("p{id}")
    state.open_game(edit tx, session.name, 2)
    state.join(edit tx, "bob", id)
    keys.push(state.key_of(session.name))
    state.depart(edit tx, session)
    state.leave(edit tx, "bob")

    for i, key in keys {
      shown = state.missed_result(key, Clock.monotonic())
      expect shown?.ends_with("\np{i + 1} wins!") == if i < id - 3 { none } else { true }
    }
  }
}

test "each person who is cut off at the end is shown the result, but not one who had left" {
  var state = lobby_with_game(["ann", "bob", "cy", "di"]), tx = Tx.for_test()
  keys = ["ann", "bob", "cy", "di"].map(name => state.key_of(name))
  state.leave(edit tx, "di")
  for turn in 0..35 { state.move(["ann", "bob", "cy"][turn % 3], :pass) }
  for name in ["ann", "bob", "di"] { state.depart(edit tx, state.session_of(name)) }
  state.move("cy", :pass)
  expect keys.map(key => state.missed_result(key, Clock.monotonic()) is not none)
    == [true, true, false, false]
}
