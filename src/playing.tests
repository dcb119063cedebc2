import server/scenarios { wait }
import ./main { arrive, receive, send, start_game, with_server }

test "a move is shown to everyone, and a refused one only to its player" with scenarios {
  with_server(() => {
    start_game(["ann", "bob"])
    expect send("bob", "pass\n") == "No: it isn't your turn.\n"
    expect send("ann", "rope clover 2\n") == "No: Clover isn't your goat.\n"
    expect send("ann", "stake alfie e5\n") == "No: there's a stake at e5.\n"
    expect receive("bob") == ""

    mine = send("ann", "rope alfie 1\n")
    theirs = receive("bob")
    expect mine.starts_with("ann sets Alfie's rope to 1.\n  Alfie trims ")
    expect mine.strip_suffix("Waiting for bob.\n") is some(news)
      and theirs == "{news}Your turn: stake, rope, fence or pass.\n"
  })
}

test "trying a move and looking at a reach change nothing" with scenarios {
  with_server(() => {
    start_game(["ann", "bob"])
    before = send("bob", "board\n")
    expect send("bob", "try rope c 6\n").contains("Clover    k11  k11   6 ")
    expect send("bob", "try rope a 6\n") == "No: Alfie isn't your goat.\n"
    expect send("bob", "reach alfie\n").starts_with("Alfie has a rope of 1.5.")
    expect send("bob", "reach gus\n") == "Gus isn't in this garden.\n"
    expect send("bob", "board\n") == before
    expect receive("ann") == ""
  })
}

test "a tried fence shows its cost, and doesn't pay it" with scenarios {
  with_server(() => {
    start_game(["ann", "bob"])

    // The garden is random, so this looks for somewhere that a panel may go.
    tries = List.filled_by(11, i => send("ann", "try fence a{i + 1} down\n"))
    tried = tries.first_where(reply => not reply.starts_with("No: ")) else panic("no room")
    expect tried.contains("  2  Alfie") and tried.contains("  3  Clover")
    board = send("ann", "board\n")
    expect board.contains("  3  Alfie") and board.contains("  3  Clover")
  })
}

test "the board tells only the player who has the turn that it's theirs" with scenarios {
  with_server(() => {
    start_game(["ann", "bob"])
    expect send("ann", "board\n").ends_with("Your turn: stake, rope, fence or pass.\n")
    expect send("bob", "board\n").ends_with("Waiting for ann.\n")
  })
}

test "moves that arrive at once are played in turn, or refused" with scenarios {
  with_server(() => {
    names = ["ann", "bob", "cy"]
    start_game(names)
    replies = simulate(only: [], () => tasks.map_index(3, i => send(names[i], "pass\n")))
    played = replies.count(reply => not reply.contains("No: it isn't your turn."))
    expect played >= 1
    for i, reply in replies {
      moves =
        (reply + receive(names[i])).lines().filter(line => line.ends_with(" passes.")).join(" ")
      expect moves == names[..played].map(name => "{name} passes.").join(" ")
    }
  })
}

test "a game is played to its end, and its players can start another" with scenarios {
  with_server(() => {
    start_game(["ann", "bob"])
    var last = ""
    for round in 1..=24 {
      expect send("ann", "pass\n").ends_with("Round {round} of 24. Waiting for bob.\n")
      _ = send("bob", "pass\n")
      last = receive("ann")
    }

    expect last.contains("The game is over.")
    expect send("ann", "new 2\n").starts_with("Game 2 has ann")
  })
}

// The turn clock.

test "a turn is passed after two minutes, whatever else its player types" with scenarios {
  with_server(() => {
    start_game(["ann", "bob", "cy"])
    wait(100s)
    _ = send("ann", "board\nrope c 2\ntry pass\n")
    _ = send("cy", "leave\n")
    expect receive("bob") == "cy has left, and taken their goats home.\n"
    wait(20s)
    expect receive("bob").starts_with("ann ran out of time.\nann passes.\n")
    wait(100s)
    expect send("bob", "pass\n").starts_with("bob passes.")
  })
}

test "three missed turns in a row lose the seat, and a move starts the count again" with scenarios {
  with_server(() => {
    start_game(["ann", "bob"])
    for round in 1..=5 {
      if round == 3 { _ = send("ann", "pass\n") } else { wait(121s) }
      expect send("bob", "pass\n").ends_with("Round {round + 1} of 24. Waiting for ann.\n")
      _ = send("ann", "rope c 2\n")  // This is refused, so it doesn't count as a move.
    }

    wait(121s)
    expect receive("ann").ends_with("You've missed 3 turns in a row, and lost your seat.\n")
    expect receive("bob").contains("bob wins!")
  })
}

test "each player's missed turns are their own, and looking around doesn't clear them"
    with scenarios {
  with_server(() => {
    start_game(["ann", "bob", "cy"])
    for round in 1..=3 {
      expect send("ann", "pass\n").ends_with("Round {round} of 16. Waiting for bob.\n")
      _ = send("bob", "board\ntry pass\nreach c\n")
      wait(121s)
      expect receive("bob").contains("lost your seat") == (round == 3)
      if round == 1 { _ = send("cy", "pass\n") } else { wait(121s) }
      _ = receive("ann")
    }

    expect not receive("cy").contains("lost your seat")
    expect send("ann", "pass\n").ends_with("Round 4 of 16. Waiting for cy.\n")
  })
}

test "a player who has waited most of an hour for a rival gets a whole first turn" with scenarios {
  with_server(() => {
    arrive("ann")
    _ = send("ann", "new 2\n")
    wait(59m + 30s)
    arrive("bob")
    _ = send("bob", "join 1\n")
    expect receive("ann").ends_with("Your turn: stake, rope, fence or pass.\n")
    wait(100s)
    expect send("ann", "pass\n").starts_with("ann passes.")
  })
}

test "silence costs a seat just at the third missed turn, however long it has lasted"
    with scenarios {
  set_time_limit(120s)
  silent = ["ann", "bob", "cy"][..each(1, 3)]
  waited = each(0s, 45m, 59m + 30s)
  half_typed = each("", "rope a")
  with_server(() => {
    for seat, name in silent {
      arrive(name)
      _ = send(name, (if seat == 0 { "new {silent.size + 1}\n" } else { "join 1\n" }) + half_typed)
    }

    wait(waited)
    arrive("di")
    _ = send("di", "join 1\n")
    for round in 1..=3 {
      for name in silent {
        wait(121s)
        expect receive("di").contains("{name} has left") == (round == 3)
        expect receive(name).contains("and lost your seat.") == (round == 3)
      }

      if round < 3 { expect send("di", "pass\n").starts_with("di passes.") }
    }
  })
}

test "games have gardens of their own, and those that stall together move on together"
    with scenarios {
  with_server(() => {
    for i in 0..12 { arrive("p{i}") }
    for id in 1..=6 { _ = send("p{id + 5}", "new 2\n") }
    openings = tasks.map_index(6, i => send("p{i}", "join {i + 1}\n"))
    gardens = openings.map(text => text.lines().filter(line => line.contains(" . ")).join("\n"))
    expect Set.of(gardens).size == 6
    wait(120s)
    news = tasks.map_index(6, i => receive("p{i}"))
    for i, text in news { expect text.starts_with("p{i + 6} ran out of time.") }
  })
}

test "a move that just beats the referee isn't followed by a timeout" {
  var state = lobby_with_game(["ann", "bob"]), tx = Tx.for_test()
  _ = tasks.sleep(turn_time)
  now = Clock.monotonic()
  expect state.overdue_games(now) == [1]

  state.act(edit tx, "ann", :play(:pass))
  state.time_out(edit tx, 1, now)
  expect state.matches.at(1).game.turn == 1
}

test "a game that ends just before the referee gets to it is left alone" {
  var state = lobby_with_game(["ann", "bob"]), tx = Tx.for_test()
  ann = state.session_of("ann")
  state.leave(edit tx, "bob")
  _ = state.take_outbox(ann)
  state.time_out(edit tx, 1, Clock.monotonic() + turn_time)
  expect not state.has_output(ann)
}
