// The helpers for scenes, which run the real main on a simulated network and clock, so that a wait
// takes no time and a race can be repeated. Each subject's scenes are beside its code.
import server/scenarios { write_bytes }

pub const has_moved = "Your seat has moved to another connection. Goodbye.\n"
pub const no_seat = "No: no seat is held for that key. What's your name?\n"

pub const ann_won_unopposed = """
  The game is over.
    ann: 0 for grass + 0 for patches - 0 in fines = 0
  ann wins!
  What's your name?

  """

pub fn with_server(scenario: fn()) {
  scenarios.run(main, settings: ["--listen", "127.0.0.1:8090"], scenario)
}

// Like with_server, but game 1 is played in the garden of the examples.
pub fn with_example_garden(scenario: fn()) {
  scenarios.run(serve_example_garden, settings: ["--listen", "127.0.0.1:8090"], scenario)
}

fn serve_example_garden() -> u8 {
  Options { listen: address } = cli.read<Options>("goats") catch _ { return 2 }
  with Shared = lobby.new() {
    _ = tasks.all(() => serve(address), lobby.use_example_garden_once_begun)
  }

  0
}

// Sends text on the named connection, which stays open, and returns what arrives within a second.
pub fn send(connection: Str, text: Str) -> Text {
  write_bytes(connection, text, 1s).bytes().utf8_lossy()
}

pub fn receive(connection: Str) -> Text { send(connection, "") }

pub fn arrive(name: Str) { expect send(name, "{name}\n").contains("Hello, {name}.") }

// The first of them opens game 1, and the rest join it. Returns all that each has heard since they
// were greeted, so there's nothing left to read. The last second of that is spent in silence.
pub fn seat_players(names: [Str], free_seats: Int = 0) -> List<Text> {
  var replies = List<Text>()
  for seat, name in names {
    arrive(name)
    replies.push(send(name, if seat == 0 { "new {names.size + free_seats}\n" } else { "join 1\n" }))
  }

  List.filled_by(names.size, seat => replies[seat] + receive(names[seat]))
}

// Begins game 1, with nothing left to read, and returns each seat's key.
pub fn start_game(names: [Str]) -> ignorable List<Text> {
  heard = seat_players(names)
  keys = heard.map(text => key_in(text))
  for key in keys { expect heard.count(text => text.contains(key)) == 1 }
  keys
}

// The key is on the line after the one that says a game begins.
pub fn key_in(heard: Str) -> Text {
  lines = heard.lines()
  at = lines.find_where(line => line.contains(" begins. ")) else panic("no game has begun")
  key = lines[at + 1].strip_prefix("If you're cut off, connect again and type: back ")
    else panic("no key was given")
  expect key.size == 12 and key.bytes.all(byte => byte is 'a'..='z' | '0'..='9')
  copy key
}

// Types `back` and a key on a new connection, and returns the answer.
pub fn come_back(connection: Str, key: Str) -> Text {
  send(connection, "back {key}\n").trim_prefix("Welcome to Goats on Tethers. What's your name?\n")
}

// Ann and bob pass until only bob's last turn is left. Returns with nothing left to read.
pub fn pass_until_the_last_turn() {
  for turn in 0..47 { _ = send(["ann", "bob"][turn % 2], "pass\n") }
  expect receive("bob").ends_with("Round 24 of 24. Your turn: stake, rope, fence or pass.\n")
}

// The lines from the one that says the game is over to the one that names the winners.
pub fn result_in(heard: Str) -> Text {
  rest = heard.cut_text("The game is over.\n").1 else panic("the game isn't over")
  "The game is over.\n" + rest.cut_text("To play again").0
}
