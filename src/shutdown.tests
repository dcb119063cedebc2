import tasks
import server/scenarios { checkpoint, close, send_sigterm, wait, write_bytes }
import ./main {
  ann_won_unopposed, arrive, pass_until_the_last_turn, receive, seat_players, send, start_game,
  with_server,
}

const shutting_down = "The server is shutting down. Goodbye.\n"

// Sends a line's first byte before a shutdown, and the rest during it. Returns all that's heard.
fn finish_during_shutdown(connection: Str, line: Str) -> Text {
  _ = send("visitor", "d")  // An unfinished line keeps the server up for a few seconds.
  _ = send(connection, line[..1])
  (_, reply) = tasks.all(send_sigterm, () => {
    wait(300ms)
    send(connection, "{line[1..]}\n")
  })

  reply + receive(connection)
}

// Ann misses two turns, and bob passes on his. Returns 0.4 seconds before her third runs out.
fn wait_until_ann_is_almost_out() {
  for _ in 1..=2 {
    wait(121s)
    _ = send("bob", "pass\n")
    _ = receive("ann")
  }

  wait(119.4s)  // The last two steps took 0.1 seconds each.
}

test "a shutdown tells idle players, and doesn't wait for them" with scenarios {
  with_server(() => {
    arrive("ann")
    since = checkpoint()
    send_sigterm()
    expect since.exit_codes() == [0]
    expect checkpoint().at - since.at < 1000
    expect receive("ann") == shutting_down
  })
}

test "whatever is typed during a shutdown, those still in a game are told only of the shutdown"
    with scenarios {
  set_time_limit(120s)
  has_begun = each(true, false)
  line = each(
    "pass",
    "rope a 1",
    "rope c 1",
    "try pass",
    "board",
    "reach a",
    "help",
    "rules",
    "games",
    "new 2",
    "join 1",
    "add easy",
    "leave",
    "leave easy",
    "quit",
    "mow",
    "x".repeat(300),
  )
  answer = match line {
    "quit" => "Goodbye.\n"
    "leave easy" if not has_begun => shutting_down
    "leave" | "leave easy" => "You've left the game.\n{shutting_down}"
    else => shutting_down
  }

  with_server(() => {
    _ = seat_players(["ann", "bob"], free_seats: if has_begun { 0 } else { 1 })
    expect finish_during_shutdown("ann", line) == answer
    expect receive("bob") == shutting_down
  })
}

test "a line that isn't a command is skipped during a shutdown, so a player can still quit"
    with scenarios {
  with_server(() => {
    start_game(["ann", "bob"])
    expect finish_during_shutdown("ann", "mow\nquit") == "Goodbye.\n"
  })
}

test "those with no seat get their usual answers during a shutdown, and a missed result too"
    with scenarios {
  with_server(() => {
    keys = start_game(["ann", "bob"])
    close("ann")
    wait(1s)
    _ = send("bob", "leave\n")
    for name in ["cy", "di"] { arrive(name) }
    no_games = "No game is waiting for players. Type new 2, new 3 or new 4.\n"
      + "To play the computer, type new 2 easy.\n"
    exchanges: List<(Text, Text, Text)> = [
      ("bob", "games", no_games),
      ("cy", "leave", "No: you aren't in a game.\n"),
      ("di", "mow", "No: that isn't a command. Type help for a list.\n"),
      ("winner", "back {keys[0]}", ann_won_unopposed),
      ("stranger", "back aaaaaaaaaaaa", ""),
    ]
    for (connection, line, _) in exchanges { _ = send(connection, line[..1]) }
    (_, replies) = tasks.all(send_sigterm, () => {
      wait(300ms)
      tasks.map(exchanges, ((connection, line, _)) => send(connection, "{line[1..]}\n"))
    })

    expect replies == exchanges.map(((_, _, answer)) => answer + shutting_down)
  })
}

test "nobody takes a seat during a shutdown, by opening, joining or coming back" with scenarios {
  way = each(0..3)
  with_server(() => {
    keys = start_game(["ann", "bob"])
    _ = send("cy", "cy\nnew 2\n")
    lines: List<Text> = ["di\nnew 2 easy", "di\njoin 2", "back {keys[0]}"]
    heard = finish_during_shutdown("new", lines[way])
    expect (heard.cut_text("type new 2 easy.\n").1 else heard) == shutting_down
    for name in ["ann", "bob", "cy"] { expect receive(name) == shutting_down }
  })
}

test "a shutdown doesn't hand the game to a player whose line is still arriving" with scenarios {
  with_server(() => {
    start_game(["ann", "bob"])
    _ = send("bob", "rope c")
    _ = tasks.all(send_sigterm, () => {
      wait(1s)
      expect send("ann", "pass\n") == shutting_down
    })

    expect receive("bob") == shutting_down
  })
}

test "a line that's finished during a shutdown doesn't end the game" with scenarios {
  (before, after) = each(("le", "ave\n"), ("pa", "ss\n"))
  with_server(() => {
    start_game(["ann", "bob"])
    if before == "pa" { pass_until_the_last_turn() }
    _ = send("ann", "pa")
    _ = send("bob", before)
    _ = tasks.all(send_sigterm, () => {
      wait(300ms)
      send("bob", after)
    })

    expect receive("ann") == shutting_down
  })
}

test "quitting during a shutdown names no leaver and no winner" with scenarios {
  with_server(() => {
    start_game(["ann", "bob"])
    _ = send("ann", "qu")
    _ = send("bob", "rope c")
    _ = tasks.all(send_sigterm, () => {
      wait(1s)
      expect send("ann", "it\n") == "Goodbye.\n"
    })

    expect receive("bob") == shutting_down
  })
}

test "handing over during a shutdown names no winner" with scenarios {
  with_server(() => {
    start_game(["ann", "bob"])
    _ = send("ann", "leave ")
    _ = send("bob", "rope c")
    _ = tasks.all(send_sigterm, () => {
      wait(1s)
      expect send("ann", "easy\n").starts_with("You've left the game.\n")
    })

    heard = receive("bob")
    expect heard.ends_with(shutting_down) and not heard.contains(" win")
  })
}

test "whatever its players are doing, a shutdown ends a game with no leaver and no winner"
    with scenarios {
  set_time_limit(120s)
  names = ["ann", "bob", "cy"][..each(2, 3)]

  // What each of the first two sends before the signal, and what they send after it.
  habits = [("", ""), ("rope", ""), ("pa", "ss\n"), ("", "pass\n"), ("", "board\ntry pass\n")]
  lines = [habits[each(0..habits.size)], habits[each(0..habits.size)]]
  with_server(() => {
    start_game(names)
    _ = send("visitor", "d")  // An unfinished line keeps the server up for a few seconds.
    for i, (before, _) in lines { _ = send(names[i], before) }
    (_, replies) = tasks.all(send_sigterm, () => {
      wait(500ms)
      tasks.map_index(names.size, i => send(names[i], lines.get(i)?.1 else ""))
    })

    for i, reply in replies { expect reply + receive(names[i]) == shutting_down }
  })
}

test "a third missed turn that runs out during a shutdown doesn't end the game" with scenarios {
  with_server(() => {
    start_game(["ann", "bob"])
    wait_until_ann_is_almost_out()
    _ = write_bytes("bob", "bo", 0s)
    send_sigterm()
    for name in ["ann", "bob"] { expect receive(name) == shutting_down }
  })
}

test "a shutdown in a game against a computer names no winner" with scenarios {
  with_server(() => {
    arrive("ann")
    _ = send("ann", "new 2 easy\n")
    since = checkpoint()
    (_, reply) = tasks.all(send_sigterm, () => send("ann", "pass\n"))
    expect since.exit_codes() == [0]
    expect reply.ends_with(shutting_down) and not reply.contains(" win")
  })
}
