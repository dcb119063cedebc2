// The name prompt, where a caller gives a name or a key.
part of talk

// What comes of one line at the prompt.
type Reception = ask_again(Text) | hang_up(Text) | arrived(Session) | returned(Session)

// Asks for a name until the player gives one that's free, or a seat's key. Returns none if they
// quit or are turned away.
fn greet(edit connection: listener.Connection) -> Presence? {
  var preface: Text = "Welcome to Goats on Tethers. "
  loop {
    connection.send("{preface}What's your name?\n")
    connection.mark_idle()
    line = connection.read_line(max_line_size).trim().lower_ascii().utf8_lossy()
    reception = if command.parse_back(line) is some(key) { try_key(key) } else { try_name(line) }
    match take reception {
      :ask_again(answer) => preface = answer
      :hang_up(farewell) => {
        connection.send("{farewell}\n")
        return none
      }
      :arrived(session) => return welcome(edit connection, session)
      :returned(session) => return Presence { session }
    }
  }
}

fn try_key(key: Str) -> Reception {
  now = Clock.monotonic()
  if shared_state.read(Shared, state => state.missed_result(key, now)) is some(ending) {
    return :ask_again("{ending}\n")
  }

  if shutdown.has_begun() { fail listener.EndReason.draining }
  session = shared_state.change(Shared, (state, tx) => state.come_back(edit tx, key))
    else return :ask_again("No: no seat is held for that key. ")
  :returned(session)
}

fn try_name(line: Str) -> Reception {
  if line == "quit" { return :hang_up(lobby.quit_answer) }
  name = Name.of(line) else return :ask_again("No: a name is 1 to 12 letters or digits. ")
  match shared_state.change(Shared, (state, _) => state.arrive(name)) {
    :admitted(session) => :arrived(session)
    :name_taken => :ask_again("No: that name is taken. ")
    :server_full => :hang_up(server_full)
  }
}

fn welcome(edit connection: listener.Connection, session: Session) -> Presence {
  presence = Presence { session }  // This comes first, since sending may fail.
  name = session.name
  connection.send("Hello, {name}. Type games to find a game, new 2 to open one, rules or help.\n")
  connection.send("{command.computer_hint}\n")
  presence
}
