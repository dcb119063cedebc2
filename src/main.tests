// These tests run the real main on a simulated network and clock, so a wait takes no time and a
// race can be repeated.
import tasks
import server/scenarios { checkpoint, close, send_sigterm, wait, write_bytes }

fn with_server(scenario: fn()) {
  scenarios.run(main, settings: ["--listen", "127.0.0.1:8090"], scenario)
}

// Sends text on the named connection, which stays open, and returns what arrives within a second.
fn send(connection: Str, text: Str) -> Text {
  write_bytes(connection, text, 1s).bytes().utf8_lossy()
}

fn receive(connection: Str) -> Text { send(connection, "") }

fn arrive(name: Str) { expect send(name, "{name}\n").contains("Hello, {name}.") }

test "a player is asked for a name until it's a good one" with scenarios {
  with_server(() => {
    expect receive("a") == "Welcome to Goats on Tethers. What's your name?\n"
    for bad in ["", "ann lee", "abcdefghijklm", "\u{1b}[2J", "zoë"] {
      expect send("a", "{bad}\n") == "No: a name is 1 to 12 letters or digits. What's your name?\n"
    }

    expect send("a", " Ann \r\n").starts_with("Hello, ann.")
  })
}

test "a name is held until its connection ends" with scenarios {
  with_server(() => {
    arrive("ann")
    expect send("b", "ANN\n").ends_with("No: that name is taken. What's your name?\n")
    close("ann")
    wait(1s)
    expect send("b", "ann\n").starts_with("Hello, ann.")

    reply = write_bytes("b", "quit\n", 1s)
    expect reply.bytes() == "Goodbye.\n" and reply.is_closed()
    arrive("ann")
  })
}

test "of players who ask for a name at once, one gets it" with scenarios {
  with_server(() => {
    replies = simulate(only: [], () => tasks.map_index(3, i => send("client-{i}", "ann\n")))
    expect replies.count(reply => reply.contains("Hello, ann.")) == 1
    expect replies.count(reply => reply.contains("that name is taken")) == 2
  })
}

test "an endless line ends the connection" with scenarios {
  with_server(() => {
    arrive("ann")
    expect send("ann", "x".repeat(300)) == "That line is too long. Goodbye.\n"
  })
}

test "a shutdown tells idle players, and doesn't wait for them" with scenarios {
  with_server(() => {
    arrive("ann")
    since = checkpoint()
    send_sigterm()
    expect since.exit_codes() == [0]
    expect checkpoint().at - since.at < 1000
    expect receive("ann") == "The server is shutting down. Goodbye.\n"
  })
}
