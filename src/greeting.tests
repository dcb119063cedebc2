import server/scenarios { close, wait, write_bytes }
import ./main { arrive, receive, send, with_server }

test "a player is asked for a name until it's a good one" with scenarios {
  with_server(() => {
    expect receive("a") == "Welcome to Goats on Tethers. What's your name?\n"
    for bad in ["", "ann lee", "abcdefghijklm", "\u{1b}[2J", "zoë"] {
      expect send("a", "{bad}\n") == "No: a name is 1 to 12 letters or digits. What's your name?\n"
    }

    expect send("a", " Ann \r\n").starts_with("Hello, ann.")
  })
}

test "a visitor can quit without giving a name" with scenarios {
  with_server(() => {
    reply = write_bytes("a", "quit\n", 1s)
    expect reply.bytes().ends_with("name?\nGoodbye.\n") and reply.is_closed()
  })
}

test "a name is held until its connection ends" with scenarios {
  with_server(() => {
    arrive("ann")
    expect send("b", "ANN\n").ends_with("No: that name is taken. What's your name?\n")
    close("ann")
    wait(1s)
    expect send("b", "ann\n").starts_with("Hello, ann.")

    reply = write_bytes("b", "quit\n", 1s)
    expect reply.bytes() == "Goodbye.\n" and reply.is_closed()
    arrive("ann")
  })
}

test "of players who ask for a name at once, one gets it" with scenarios {
  with_server(() => {
    replies = simulate(only: [], () => tasks.map_index(3, i => send("client-{i}", "ann\n")))
    expect replies.count(reply => reply.contains("Hello, ann.")) == 1
    expect replies.count(reply => reply.contains("that name is taken")) == 2
  })
}
