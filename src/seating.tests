import server/scenarios { close, wait }
import ./main { arrive, receive, seat_players, send, with_server }

test "a game is listed until it's full, and then it begins" with scenarios {
  with_server(() => {
    for name in ["ann", "bob", "cy"] { arrive(name) }
    expect send("ann", "new 3\n") == "Game 1 has ann, and needs 2 more.\nOthers can type: join 1\n"
    expect send("ann", "new 2\njoin 1\n")
      == "No: you're in a game already. Type leave first.\n".repeat(2)
    _ = send("bob", "join 1\n")
    expect send("cy", "games\n") == "Game 1 has ann, bob, and needs 1 more.\n"

    opening = send("cy", "join 1\n")
    expect opening.starts_with("Game 1 begins. You're service 3, with Edna and Fig.")
    expect opening.ends_with("Round 1 of 16. Waiting for ann.\n")
    expect receive("ann").ends_with("Your turn: stake, rope, fence or pass.\n")
    expect send("cy", "games\n").starts_with("No game is waiting")
  })
}

test "a refused new uses no number, and its form is checked first" with scenarios {
  with_server(() => {
    _ = seat_players(["ann"], free_seats: 2)
    expect send("ann", "new 2\njoin 9\n")
      == "No: you're in a game already. Type leave first.\n".repeat(2)
    expect send("ann", "new 2 easy hard\n") == "No: a game for 2 has room for 1 computer.\n"
    _ = receive("bob")
    expect send("bob", "new 2 easy hard\n")
      == "No: a name is 1 to 12 letters or digits. What's your name?\n"
    arrive("bob")
    expect send("bob", "new 2\n") == "Game 2 has bob, and needs 1 more.\nOthers can type: join 2\n"
  })
}

test "idle games don't hide a new one" with scenarios {
  with_server(() => {
    for id in 1..=21 {
      arrive("p{id}")
      _ = send("p{id}", "new 2\n")
    }

    listed = List.filled_by(20, i => "Game {21 - i} has p{21 - i}, and needs 1 more.")
    expect send("p1", "games\n") == "{listed.join("\n")}\nAnd 1 more.\n"
  })
}

test "a long list of games is cut short" {
  var state = Lobby {}
  count = each(20, 21, 25)
  for i in 1..=count { state.seat_players(["p{i}"], free_seats: 1) }

  listed = List.filled_by(20, i => "Game {count - i} has p{count - i}, and needs 1 more.")
  rest = if count == 20 { "" } else { "\nAnd {count - 20} more." }
  expect state.list_games() == listed.join("\n") + rest
}

test "the newest games are listed first, whichever have gone" {
  var state = Lobby {}, tx = Tx.for_test()
  for name in ["ann", "bob", "cy"] { state.seat_players([name], free_seats: 1) }

  state.leave(edit tx, "ann")
  expect state.list_games() == "Game 3 has cy, and needs 1 more.\nGame 2 has bob, and needs 1 more."
}

test "a game that everyone has left is gone" with scenarios {
  with_server(() => {
    _ = seat_players(["ann", "bob"], free_seats: 1)
    close("ann")
    wait(1s)
    expect send("bob", "games\n") == "Game 1 has bob, and needs 2 more.\n"
    expect send("bob", "leave\nleave\n") == "You've left the game.\nNo: you aren't in a game.\n"
    expect send("bob", "join 1\n") == "No: game 1 isn't waiting for players.\n"
  })
}

test "of players who take the last seat at once, one gets it" with scenarios {
  with_server(() => {
    for name in ["ann", "p0", "p1", "p2"] { arrive(name) }
    _ = send("ann", "new 2\n")
    replies = simulate(only: [], () => tasks.map_index(3, i => send("p{i}", "join 1\n")))
    expect replies.count(reply => reply.starts_with("Game 1 begins.")) == 1
    expect replies.count(reply => reply == "No: game 1 isn't waiting for players.\n") == 2
  })
}

test "the person who has waited longest may add computers, until the game is full" with scenarios {
  with_server(() => {
    for name in ["ann", "bob"] { arrive(name) }
    expect send("ann", "add easy\n") == "No: you aren't waiting for a game to begin.\n"
    expect send("ann", "new 2 easy hard\n") == "No: a game for 2 has room for 1 computer.\n"
    expect send("ann", "new 3 easy easy easy\n") == "No: a game for 3 has room for 2 computers.\n"
    expect send("ann", "new 4 easy\n")
      == "Game 1 has ann, easy-1, and needs 2 more.\nOthers can type: join 1\n"
    expect send("ann", "add\nadd medium\n") == "No: type add easy or add hard.\n".repeat(2)
    _ = send("bob", "join 1\n")
    expect send("bob", "add hard\n") == "No: only ann can add a computer.\n"
    expect send("ann", "leave\n") == "You've left the game.\n"
    expect send("bob", "add hard\n")
      == "Game 1 has easy-1, bob, hard-2, and needs 1 more.\nOthers can type: join 1\n"

    opening = send("bob", "add easy\n")
    expect opening.starts_with("Game 1 begins. You're service 2, with Clover and Dumpling.\n")
    (before, after) = opening.cut_text("\neasy-1 ")
    expect not before.contains("Coins Panels") and not opening.contains("Waiting for")
    expect after is some(rest) and rest.count("Coins Panels") == 1 and rest.contains("\n4 easy-3 ")
    expect opening.ends_with("Round 1 of 12. Your turn: stake, rope, fence or pass.\n")
    expect send("bob", "add easy\n") == "No: you aren't waiting for a game to begin.\n"
  })
}

test "someone who leaves and joins again has no longer waited longest" with scenarios {
  with_server(() => {
    _ = seat_players(["ann", "bob"], free_seats: 2)
    expect send("ann", "leave\njoin 1\nadd easy\n").ends_with("No: only bob can add a computer.\n")
    expect send("bob", "add easy\n").starts_with("Game 1 has bob, ann, easy-1, and needs 1 more.")
    expect receive("ann") == ""
  })
}

test "of a computer and a person who take the last seat at once, one gets it" with scenarios {
  with_server(() => {
    for name in ["ann", "bob"] { arrive(name) }
    _ = send("ann", "new 2\n")
    (added, joined) = simulate(only: [], () => {
      tasks.all(() => send("ann", "add easy\n"), () => send("bob", "join 1\n"))
    })

    expect added.starts_with("Game 1 begins.")
    if added.contains("easy-1") {
      expect joined == "No: game 1 isn't waiting for players.\n"
    } else {
      expect joined.starts_with("Game 1 begins.")
      expect added.ends_with("No: you aren't waiting for a game to begin.\n")
    }
  })
}
