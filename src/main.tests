// These tests run the real main on a simulated network and clock, so a wait takes no time and a
// race can be repeated.
import tasks
import server/scenarios { checkpoint, close, send_sigterm, wait, write_bytes }

pub const has_moved = "Your seat has moved to another connection. Goodbye.\n"
pub const no_seat = "No: no seat is held for that key. What's your name?\n"

pub fn with_server(scenario: fn()) {
  scenarios.run(main, settings: ["--listen", "127.0.0.1:8090"], scenario)
}

// Sends text on the named connection, which stays open, and returns what arrives within a second.
pub fn send(connection: Str, text: Str) -> Text {
  write_bytes(connection, text, 1s).bytes().utf8_lossy()
}

pub fn receive(connection: Str) -> Text { send(connection, "") }

pub fn arrive(name: Str) { expect send(name, "{name}\n").contains("Hello, {name}.") }

// The first of them opens game 1, and the rest join it. Returns all that each has heard since they
// were greeted, so there's nothing left to read. The last second of that is spent in silence.
pub fn seat_players(names: [Str], free_seats: Int = 0) -> List<Text> {
  var replies = List<Text>()
  for seat, name in names {
    arrive(name)
    replies.push(send(name, if seat == 0 { "new {names.size + free_seats}\n" } else { "join 1\n" }))
  }

  List.filled_by(names.size, seat => replies[seat] + receive(names[seat]))
}

// Begins game 1, with nothing left to read, and returns each seat's key.
pub fn start_game(names: [Str]) -> ignorable List<Text> {
  heard = seat_players(names)
  keys = heard.map(text => key_in(text))
  for key in keys { expect heard.count(text => text.contains(key)) == 1 }
  keys
}

// The key is on the line after the one that says a game begins.
pub fn key_in(heard: Str) -> Text {
  lines = heard.lines()
  at = lines.find_where(line => line.contains(" begins. ")) else panic("no game has begun")
  key = lines[at + 1].strip_prefix("If you're cut off, connect again and type: back ")
    else panic("no key was given")
  expect key.size == 12 and key.bytes.all(byte => byte is 'a'..='z' | '0'..='9')
  copy key
}

// Types `back` and a key on a new connection, and returns the answer.
pub fn come_back(connection: Str, key: Str) -> Text {
  send(connection, "back {key}\n").trim_prefix("Welcome to Goats on Tethers. What's your name?\n")
}

// Ann and bob pass until only bob's last turn is left. Returns with nothing left to read.
pub fn pass_until_the_last_turn() {
  for turn in 0..47 { _ = send(["ann", "bob"][turn % 2], "pass\n") }
  expect receive("bob").ends_with("Round 24 of 24. Your turn: stake, rope, fence or pass.\n")
}

// The lines from the one that says the game is over to the one that names the winners.
pub fn result_in(heard: Str) -> Text {
  rest = heard.cut_text("The game is over.\n").1 else panic("the game isn't over")
  "The game is over.\n" + rest.cut_text("To play again").0
}

test "a player is asked for a name until it's a good one" with scenarios {
  with_server(() => {
    expect receive("a") == "Welcome to Goats on Tethers. What's your name?\n"
    for bad in ["", "ann lee", "abcdefghijklm", "\u{1b}[2J", "zoë"] {
      expect send("a", "{bad}\n") == "No: a name is 1 to 12 letters or digits. What's your name?\n"
    }

    expect send("a", " Ann \r\n").starts_with("Hello, ann.")
  })
}

test "a visitor can quit without giving a name" with scenarios {
  with_server(() => {
    reply = write_bytes("a", "quit\n", 1s)
    expect reply.bytes().ends_with("name?\nGoodbye.\n") and reply.is_closed()
  })
}

test "a name is held until its connection ends" with scenarios {
  with_server(() => {
    arrive("ann")
    expect send("b", "ANN\n").ends_with("No: that name is taken. What's your name?\n")
    close("ann")
    wait(1s)
    expect send("b", "ann\n").starts_with("Hello, ann.")

    reply = write_bytes("b", "quit\n", 1s)
    expect reply.bytes() == "Goodbye.\n" and reply.is_closed()
    arrive("ann")
  })
}

test "of players who ask for a name at once, one gets it" with scenarios {
  with_server(() => {
    replies = simulate(only: [], () => tasks.map_index(3, i => send("client-{i}", "ann\n")))
    expect replies.count(reply => reply.contains("Hello, ann.")) == 1
    expect replies.count(reply => reply.contains("that name is taken")) == 2
  })
}

test "an endless line ends the connection" with scenarios {
  with_server(() => {
    arrive("ann")
    expect send("ann", "x".repeat(300)) == "That line is too long. Goodbye.\n"
  })
}

test "a line may have 256 bytes, and no more" with scenarios {
  with_server(() => {
    arrive("ann")
    expect send("ann", "games".pad_end(256) + "\n").starts_with("No game is waiting")
    expect send("ann", "games".pad_end(257) + "\n") == "That line is too long. Goodbye.\n"
  })
}

test "silence ends a connection after a minute at the name prompt, or an hour later on"
    with scenarios {
  with_server(() => {
    goodbye = "You've been silent for too long. Goodbye.\n"
    arrive("ann")
    _ = receive("visitor")
    wait(55s)
    expect receive("visitor") == ""
    wait(10s)
    expect receive("visitor") == goodbye
    wait(58m)
    expect receive("ann") == ""
    wait(2m)
    expect receive("ann") == goodbye
  })
}

test "help and the rules fit 80 columns, and a bad line only gets a hint" with scenarios {
  with_server(() => {
    arrive("ann")
    expect send("ann", "help\nrules\n").lines().all(line => line.size <= 80)
    expect send("ann", "rules\n").contains("connect again and type back and the key")
    expect send("ann", "\nmow\n") == "No: that isn't a command. Type help for a list.\n"
    expect send("ann", "pass\n") == "No: you aren't in a game that has begun.\n"
  })
}

test "a newcomer is told how to play the computer" with scenarios {
  with_server(() => {
    hint = "To play the computer, type new 2 easy.\n"
    expect send("ann", "ann\n")
      .ends_with("Hello, ann. Type games to find a game, new 2 to open one, rules or help.\n{hint}")
    no_games = "No game is waiting for players. Type new 2, new 3 or new 4.\n{hint}"
    expect send("ann", "games\n") == no_games
    expect send("ann", "new 3 hard\nleave\ngames\n").ends_with("You've left the game.\n{no_games}")
    expect send("ann", "help\n").contains("add easy")
    expect send("ann", "rules\n").contains("everyone then passes, until 8 turns")
  })
}

test "help and the rules explain handing over" with scenarios {
  with_server(() => {
    arrive("ann")
    expect send("ann", "help\n").contains("leave easy ")
    expect send("ann", "rules\n").contains("type leave easy or leave hard")
  })
}

test "an hour of silence ends a connection while it waits for rivals, or after its game"
    with scenarios {
  with_server(() => {
    start_game(["ann", "bob"])
    _ = send("bob", "leave\nnew 2\n")
    expect receive("ann").contains("ann wins!")
    wait(59m)
    for name in ["ann", "bob"] { expect receive(name) == "" }
    wait(2m)
    for name in ["ann", "bob"] {
      expect receive(name) == "You've been silent for too long. Goodbye.\n"
    }
  })
}

test "a player who stops reading holds nobody up" with scenarios {
  with_server(() => {
    start_game(["ann", "bob", "cy"])
    _ = write_bytes("cy", "board\n".repeat(200), 0s)
    expect send("ann", "pass\n").ends_with("Waiting for bob.\n")
    expect send("bob", "pass\n").ends_with("Waiting for cy.\n")
    wait(65s)
    expect send("bob", "board\n").ends_with("Waiting for cy, who is cut off.\n")
    wait(56s)
    news = receive("ann")
    expect news.contains("cy ran out of time.") and news.contains("Round 2 of 16. Your turn")
  })
}
