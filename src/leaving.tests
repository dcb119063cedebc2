// Leaving, quitting and handing over. The tests of a held seat are in returning.tests.
import server/scenarios { close, wait }
import ./main {
  arrive, come_back, has_moved, key_in, no_seat, receive, send, start_game, with_example_garden,
  with_server,
}
import ./squares { square }

test "a game goes on without a player who quits, and a namesake gets no seat" with scenarios {
  with_server(() => {
    start_game(["ann", "bob", "cy"])
    _ = send("ann", "quit\n")
    news = receive("bob")
    expect news.starts_with("ann has left") and news.contains("Your turn")

    arrive("ann")
    expect send("ann", "board\n") == "No: you aren't in a game that has begun.\n"
    _ = send("cy", "quit\n")
    expect receive("bob").ends_with("bob wins!\nTo play again, type games or new 2.\n")
    expect receive("ann") == ""
    expect send("bob", "new 2\n").starts_with("Game 2 has bob")
  })
}

test "quitting gives up the seat and its key at once" with scenarios {
  with_server(() => {
    keys = start_game(["ann", "bob"])
    expect send("ann", "quit\n") == "Goodbye.\n"
    news = receive("bob")
    expect news.starts_with("ann has left, and taken") and news.contains("bob wins!")
    for key in [keys[0], "aaaaaaaaaaaa"] { expect come_back("new", key) == no_seat }
    expect send("new", "ann\n").starts_with("Hello, ann.")
  })
}

test "quitting doesn't wait for the connection to end" {
  var state = lobby_with_game(["ann", "bob", "cy"]), tx = Tx.for_test()
  key = state.key_of("ann")
  state.quit(edit tx, "ann")
  expect state.matches.at(1).game.seats() == [1, 2] and state.come_back(edit tx, key) is none
}

test "leaving on the very last turn ends the game, and no goat eats again" with scenarios {
  with_example_garden(() => {
    names = ["ann", "bob", "cy"]
    start_game(names)
    _ = send("ann", "rope alfie 2\n")
    for turn in 1..47 { _ = send(names[turn % 3], "pass\n") }
    for name in names { _ = receive(name) }

    expect send("cy", "leave\n") + receive("cy") == "You've left the game.\n"
    news = receive("ann")
    expect news.starts_with("cy has left, and taken their goats home.\n\n")
    expect news.count("Coins Panels") == 1 and not news.contains(" trims ")
    expect news.ends_with("""
      The game is over.
        ann: 105 for grass + 144 for patches - 0 in fines = 249
        bob: 99 for grass + 144 for patches - 0 in fines = 243
      ann wins!
      To play again, type games or new 2.

      """)
    expect receive("bob") == news
  })
}

test "a game of computers ends when its person leaves or quits" with scenarios {
  (line, answer) = each(("leave", "You've left the game.\n"), ("quit", "Goodbye.\n"))
  with_server(() => {
    arrive("ann")
    expect send("ann", "new 3 hard\nleave\ngames\n").starts_with("""
      Game 1 has ann, hard-1, and needs 1 more.
      Others can type: join 1
      You've left the game.
      No game is waiting
      """)
    key = key_in(send("ann", "new 3 hard hard\n"))
    heard = simulate(only: [], () => send("ann", "pass\n{line}\n"))
    expect heard.ends_with(answer) and not heard.contains(" win")
    wait(10m)
    if line == "leave" { expect receive("ann") == "" }
    expect come_back("new", key) == no_seat
    expect send("new", "hard-1\n").starts_with("No: a name is 1 to 12 letters or digits.")
  })
}

test "someone who loses their seat to the clock is told of no result" with scenarios {
  with_server(() => {
    arrive("ann")
    _ = send("ann", "new 3 easy easy\n")
    wait(365s)
    expect receive("ann").ends_with("""
      Round 3 of 16. Your turn: stake, rope, fence or pass.
      ann ran out of time.
      You've missed 3 turns in a row, and lost your seat.

      """)
  })
}

test "a game ends with its last person, whether its computer is in line or thinking" {
  var state = lobby_with_example_game(["ann", "hard", "hard"]), tx = Tx.for_test()
  state.act(edit tx, "ann", :play(:pass))
  _ = state.sent_to("ann")
  thought = if each(false, true) { state.next_computer_turn() } else { none }
  state.leave(edit tx, "ann")
  if thought is some(turn) { state.finish_thinking(turn) }
  expect state.sent_to("ann") == "You've left the game.\n"
  expect state.matches.is_empty() and state.next_computer_turn() is none
}

// Handing over.

test "handing over frees the player at once, and leaves a rival's clock running" with scenarios {
  with_server(() => {
    key = start_game(["ann", "bob"])[1]
    wait(89s)
    expect send("bob", "leave easy\n") == "You've left the game.\n"
    expect send("bob", "new 2 easy\n").starts_with("Game 2 begins. You're service 1,")
    expect receive("ann") == "bob has left, and easy-1 takes over.\n"
    wait(28s)
    expect receive("ann") == ""
    wait(2s)
    news = receive("ann")
    expect news.starts_with("ann ran out of time.\nann passes.\n") and news.contains("\neasy-1 ")
    expect news.ends_with("Round 2 of 24. Your turn: stake, rope, fence or pass.\n")
    expect receive("bob") == "" and come_back("new", key) == no_seat
  })
}

test "only a game that has begun can be handed over, and only to easy or hard" with scenarios {
  not_playing = "No: you aren't in a game that has begun.\n"
  bad_lines = "leave medium\nleave easy hard\n"
  hints = "No: type leave, leave easy or leave hard.\n".repeat(2)
  with_server(() => {
    for name in ["ann", "bob"] { arrive(name) }
    expect send("ann", "leave hard\n{bad_lines}") == not_playing + hints
    _ = send("ann", "new 2\n")
    expect send("ann", "leave easy\n{bad_lines}") == not_playing + hints
    expect send("bob", "games\n") == "Game 1 has ann, and needs 1 more.\n"
    _ = send("bob", "join 1\n")
    _ = receive("ann")
    expect send("ann", bad_lines) == hints
    expect send("ann", "board\n")
      .ends_with("Round 1 of 24. Your turn: stake, rope, fence or pass.\n")

    expect send("ann", "leave\n") == "You've left the game.\n"
    news = receive("bob")
    expect news.starts_with("ann has left, and taken their goats home.\n")
    expect news.contains("\nbob wins!\n")
  })
}

test "someone who has handed over has no say in the service, and nor has a namesake"
    with scenarios {
  with_server(() => {
    keys = start_game(["ann", "bob"])
    expect send("bob", "leave hard\npass\nrope c 2\nboard\nleave easy\nleave\n")
      == "You've left the game.\n"
        + "No: you aren't in a game that has begun.\n".repeat(4)
        + "No: you aren't in a game.\n"
    if each(false, true) { close("bob") } else { _ = send("bob", "quit\n") }
    wait(1s)
    expect receive("ann") == "bob has left, and hard-1 takes over.\n"
    expect come_back("new", keys[1]) == no_seat

    expect send("new", "bob\n").starts_with("Hello, bob.")
    expect send("ann", "pass\n").contains("\nhard-1 ")
    expect send("new", "leave easy\n") == "No: you aren't in a game that has begun.\n"
  })
}

test "a game that's handed over goes on for someone who is cut off" with scenarios {
  with_server(() => {
    keys = start_game(["ann", "bob"])
    close("bob")
    wait(1s)
    expect send("ann", "leave easy\n") == "You've left the game.\n"
    wait(1s)
    welcome = come_back("new", keys[1])
    expect welcome.contains("\n1 easy-1 ") and not welcome.contains("ann")
    expect welcome.ends_with("Round 1 of 24. Your turn: stake, rope, fence or pass.\n")
  })
}

test "players who hand over at once get a number each, and each turn is played once"
    with scenarios {
  set_time_limit(120s)
  with_server(() => {
    names = ["ann", "bob", "cy", "di"]
    start_game(names)
    lines = ["pass\nleave easy\n", "leave easy\n", "leave easy\n"]
    replies = simulate(only: [], () => tasks.map_index(3, i => send(names[i], lines[i])))
    for i, reply in replies {
      expect (reply + receive(names[i])).ends_with("You've left the game.\n")
    }

    news = receive("di")
    for number in 1..=3 { expect news.count(", and easy-{number} takes over.\n") == 1 }
    movers = news.lines().filter(line => line.ends_with(" passes.") or line.contains(" moves "))
    expect movers.size == 3 and Set.of(movers.map(line => copy line.cut(' ').0)).size == 3
    expect news.count("Round 1 of 12. Your turn") == 1
    expect send("di", "pass\n").ends_with("Round 2 of 12. Your turn: stake, rope, fence or pass.\n")
  })
}

test "a handover that crosses with a return either happens or leaves the seat as it was"
    with scenarios {
  with_server(() => {
    keys = start_game(["ann", "bob"])
    (reply, welcome) = simulate(only: [], () => {
      tasks.all(() => send("bob", "leave easy\n"), () => come_back("new", keys[1]))
    })

    if welcome == no_seat {
      expect reply == "You've left the game.\n"
      expect receive("ann") == "bob has left, and easy-1 takes over.\n"
    } else {
      expect reply == has_moved and welcome.starts_with("Welcome back, bob.")
      expect send("ann", "pass\n").ends_with("Waiting for bob.\n")
    }
  })
}

test "a service that's handed over on a rival's turn keeps what it has, and can win" {
  set_time_limit(120s)
  var state = lobby_with_example_game(["ann", "bob"]), tx = Tx.for_test()
  state.pass_rounds(6)
  state.hand_over(edit tx, "bob", :hard)
  expect state.sent_to("ann") == "bob has left, and hard-1 takes over.\n"
  expect state.next_computer_turn() is none
  state.act(edit tx, "ann", :board)
  board = state.sent_to("ann")
  expect board.contains("\n2 hard-1           81      3  Clover")
  expect board.ends_with("\nRound 7 of 24. Your turn: stake, rope, fence or pass.\n")

  rounds = state.pass_to_the_end()
  expect rounds[0].contains("\nhard-1 puts a fence panel across from a1.\n")
  expect rounds[1].contains("\nhard-1 puts a fence panel down from e3.\n")
  expect rounds[2].contains("\nhard-1 sets Clover's rope to 2.\n")
  expect rounds[17].contains(
    "  hard-1: 212 for grass + 142 for patches - 8 in fines = 346\n  ann: "
  )
  expect rounds[17].contains(" = 117\nhard-1 wins!\n")
  expect not board.contains("bob") and not rounds.any(text => text.contains("bob"))
  expect state.sent_to("bob") == "You've left the game.\n"
}

test "a computer plays the turn on which it's handed a service" {
  var state = lobby_with_example_game(["ann", "bob"]), tx = Tx.for_test()
  for move in [Move.rope(:alfie, 4), :fence(square("g7"), :down)] {
    state.move("ann", move)
    state.move("bob", :pass)
  }

  _ = state.sent_to("bob")
  expect state.matches.at(1).game.garden.accounts[0].total() == 24
  state.hand_over(edit tx, "ann", :easy)
  state.play_computer_turns()
  news = state.sent_to("bob")
  expect news.starts_with("ann has left, and easy-1 takes over.\neasy-1 passes.\n  Alfie trims ")
  expect news.count("Coins Panels") == 1
  expect news.lines().any(line => line.starts_with("1 easy-1 ") and line.contains("  2  Alfie"))
  expect news.ends_with("\nRound 3 of 24. Your turn: stake, rope, fence or pass.\n")

  rounds = state.pass_to_the_end("bob")
  expect rounds[0].contains("\neasy-1 moves Alfie's stake to f2.\n")
  expect rounds[21].contains(
    "  easy-1: 220 for grass + 116 for patches - 0 in fines = 336\n  bob: "
  )
  expect rounds[21].contains(" = 154\neasy-1 wins!\n")
}

test "a computer that takes over has the next number, whatever its seat" {
  set_time_limit(120s)
  var state = lobby_with_example_game(["ann", "bob", "hard"]), tx = Tx.for_test()
  state.pass_rounds(3)
  state.hand_over(edit tx, "bob", :easy)
  expect state.sent_to("ann") == "bob has left, and easy-2 takes over.\n"
  state.act(edit tx, "ann", :board)
  board = state.sent_to("ann")
  expect board.contains("\n2 easy-2           55 ") and board.contains("\n3 hard-1 ")

  rounds = state.pass_to_the_end()
  expect rounds[0].contains("\neasy-2 moves Clover's stake to g1.\n")
  totals = rounds[12].lines().filter(line => line.contains(" in fines = "))
  expect totals.map(line => line.cut(':').0 + line.last_bytes(6))
    == ["  hard-1 = 362", "  easy-2 = 227", "  ann = 120"]
}

test "a computer that takes over on the very last turn can win by it" {
  var state = lobby_with_example_game(["ann", "bob"]), tx = Tx.for_test()
  state.pass_rounds(23)
  state.move("ann", :pass)
  for name in ["ann", "bob"] { _ = state.sent_to(name) }
  expect state.matches.at(1).game.garden.accounts[..2].all(account => account.total() == 243)

  state.hand_over(edit tx, "bob", :hard)
  state.play_computer_turns()
  news = state.sent_to("ann")
  expect news.starts_with("""
    bob has left, and hard-1 takes over.
    hard-1 moves Clover's stake to g7.
    """)
  expect news.contains(" = 246\n  ann: ") and news.contains(" = 243\nhard-1 wins!\n")
  expect state.sent_to("bob") == "You've left the game.\n" and state.matches.is_empty()
}

test "a game ends when its last person hands over, whoever's turn it is" {
  var state = lobby_with_example_game(["ann", "hard"]), tx = Tx.for_test()
  if each(false, true) { state.act(edit tx, "ann", :play(:pass)) }
  _ = state.sent_to("ann")
  thought = if each(false, true) { state.next_computer_turn() } else { none }
  state.hand_over(edit tx, "ann", :easy)
  if thought is some(turn) { state.finish_thinking(turn) }
  expect state.sent_to("ann") == "You've left the game.\n"
  expect state.matches.is_empty() and state.keys.is_empty() and state.next_computer_turn() is none
}

test "a handover on another computer's turn leaves that turn first in line, and it's played once" {
  var state = lobby_with_game(["ann", "easy", "bob"]), tx = Tx.for_test()
  state.seat_players(["cy", "easy"])
  for name in ["ann", "cy"] { state.act(edit tx, name, :play(:pass)) }

  thought = if each(false, true) { state.next_computer_turn() } else { none }
  state.hand_over(edit tx, "bob", :easy)
  if thought is some(turn) { state.finish_thinking(turn) }
  var movers = List<(Int, Seat)>()
  while state.next_computer_turn() is some(turn) {
    movers.push((turn.id, turn.game.turn))
    state.finish_thinking(turn)
  }

  expect movers == [(1, 1), (2, 1), (1, 2)]
}

test "a handover that just beats the referee costs the service nothing" {
  var state = lobby_with_example_game(["ann", "bob"]), tx = Tx.for_test()
  state.matches.at_to_edit(1).missed_turns[0] = each(0, max_missed_turns - 1)
  _ = tasks.sleep(turn_time)
  now = Clock.monotonic()
  expect state.overdue_games(now) == [1]

  state.hand_over(edit tx, "ann", :easy)
  state.time_out(edit tx, 1, now)
  expect state.sent_to("bob") == "ann has left, and easy-1 takes over.\n"
  state.play_computer_turns()
  expect state.sent_to("bob").starts_with("easy-1 ")
  expect state.overdue_games(now + 119s) == [] and state.overdue_games(now + 120s) == [1]
}
