import server/scenarios { wait, write_bytes }
import ./main { arrive, receive, send, start_game, with_server }

fn admit(name: Name) -> Session {
  arrival = shared_state.change(Shared, (state, _) => state.arrive(name))
  :admitted(session) = arrival else panic("{name} wasn't admitted: {arrival}")
  session
}

fn sent_to(session: Session) -> Text {
  shared_state.change(Shared, (state, _) => state.take_outbox(session)).text
}

test "help and the rules fit 80 columns, and a bad line only gets a hint" with scenarios {
  with_server(() => {
    arrive("ann")
    expect send("ann", "help\nrules\n").lines().all(line => line.size <= 80)
    expect send("ann", "rules\n").contains("connect again and type back and the key")
    expect send("ann", "\nmow\n") == "No: that isn't a command. Type help for a list.\n"
    expect send("ann", "pass\n") == "No: you aren't in a game that has begun.\n"
  })
}

test "a newcomer is told how to play the computer" with scenarios {
  with_server(() => {
    hint = "To play the computer, type new 2 easy.\n"
    expect send("ann", "ann\n")
      .ends_with("Hello, ann. Type games to find a game, new 2 to open one, rules or help.\n{hint}")
    no_games = "No game is waiting for players. Type new 2, new 3 or new 4.\n{hint}"
    expect send("ann", "games\n") == no_games
    expect send("ann", "new 3 hard\nleave\ngames\n").ends_with("You've left the game.\n{no_games}")
    expect send("ann", "help\n").contains("add easy")
    expect send("ann", "rules\n").contains("everyone then passes, until 8 turns")
  })
}

test "help and the rules explain handing over" with scenarios {
  with_server(() => {
    arrive("ann")
    expect send("ann", "help\n").contains("leave easy ")
    expect send("ann", "rules\n").contains("type leave easy or leave hard")
  })
}

test "an endless line ends the connection" with scenarios {
  with_server(() => {
    arrive("ann")
    expect send("ann", "x".repeat(300)) == "That line is too long. Goodbye.\n"
  })
}

test "a line may have 256 bytes, and no more" with scenarios {
  with_server(() => {
    arrive("ann")
    expect send("ann", "games".pad_end(256) + "\n").starts_with("No game is waiting")
    expect send("ann", "games".pad_end(257) + "\n") == "That line is too long. Goodbye.\n"
  })
}

test "silence ends a connection after a minute at the name prompt, or an hour later on"
    with scenarios {
  with_server(() => {
    goodbye = "You've been silent for too long. Goodbye.\n"
    arrive("ann")
    _ = receive("visitor")
    wait(55s)
    expect receive("visitor") == ""
    wait(10s)
    expect receive("visitor") == goodbye
    wait(58m)
    expect receive("ann") == ""
    wait(2m)
    expect receive("ann") == goodbye
  })
}

test "an hour of silence ends a connection while it waits for rivals, or after its game"
    with scenarios {
  with_server(() => {
    start_game(["ann", "bob"])
    _ = send("bob", "leave\nnew 2\n")
    expect receive("ann").contains("ann wins!")
    wait(59m)
    for name in ["ann", "bob"] { expect receive(name) == "" }
    wait(2m)
    for name in ["ann", "bob"] {
      expect receive(name) == "You've been silent for too long. Goodbye.\n"
    }
  })
}

test "a player who stops reading holds nobody up" with scenarios {
  with_server(() => {
    start_game(["ann", "bob", "cy"])
    _ = write_bytes("cy", "board\n".repeat(200), 0s)
    expect send("ann", "pass\n").ends_with("Waiting for bob.\n")
    expect send("bob", "pass\n").ends_with("Waiting for cy.\n")
    wait(65s)
    expect send("bob", "board\n").ends_with("Waiting for cy, who is cut off.\n")
    wait(56s)
    news = receive("ann")
    expect news.contains("cy ran out of time.") and news.contains("Round 2 of 16. Your turn")
  })
}

test "a line that's read just as the seat moves is ignored" with Shared = lobby.new() {
  (ann, bob) = (admit("ann"), admit("bob"))
  handle_line(ann, "new 2")
  handle_line(bob, "join 1")
  key = sent_to(ann).cut_text("type: back ").1?.first_bytes(12) else panic("no key")
  moved = shared_state.change(Shared, (state, tx) => state.come_back(edit tx, key))
    else panic("the key was refused")
  for session in [ann, bob, moved] { _ = sent_to(session) }

  handle_line(ann, each("pass", "leave", "leave hard", "quit", "board", "mow"))
  for session in [ann, bob, moved] { expect sent_to(session) == "" }
}
