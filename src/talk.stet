// Handles one connection. Only its own task writes to a socket, so a slow player delays nobody.
part greeting

import net
import shared_state { Tx }
import tasks
import server/listener
import ./command { Command }
import ./lobby { Lobby, Name, Session, Shared }
import ./rulebook
import ./shutdown

const max_line_size = 256
const max_silence = 1h  // A player may wait a long time for rivals.
const server_full = "The server is full. Try again later."

pub const options: listener.Options = listener.Options {
  files_per_connection: 0,
  memory_per_connection: 2 * lobby.max_outbox_size,  // One is being sent while the next fills.
  shutdown_timeout: 4s,
  limits: tasks.Limits { cpu: :per_slice(10s), memory: 4 << 20 },
}

// However the connection ends, even in a panic, this is dropped and the lobby is told.
unique type Presence { session: Session } cleanup depart(session)

fn depart(session: Session) {
  claim before Lobby.withdraw(_, _, _, _) { last listener.is_draining returned false }

  shutdown.change_unless_begun((state, tx) => state.depart(edit tx, session))
}

pub fn handle_connection(edit connection: listener.Connection) {
  presence = greet(edit connection) else return
  session = presence.session
  loop {
    outbox = shared_state.change(Shared, (state, _) => state.take_outbox(session))
    connection.send(outbox.text)
    if outbox.is_last { return }

    // In a game, it's the referee who deals with silence, a turn at a time.
    is_playing = shared_state.read(Shared, state => state.is_playing(session))
    connection.idle_timeout = if is_playing { forever } else { max_silence }
    connection.mark_idle()
    line = connection.read_line_or(
      max_line_size,
      lobby.output_for(session.id),
      () => shared_state.read(Shared, state => state.has_output(session)),
    ) else continue

    if not line.trim().is_empty() { handle_line(session, line.utf8_lossy()) }
  }
}

// Every reply goes through the outbox, which keeps it in order with news of the game.
fn handle_line(session: Session, line: Str) {
  claim before Lobby.play(_, _, _, _, _) { last listener.is_draining returned false }
  claim before Lobby.withdraw(_, _, _, _) { last listener.is_draining returned false }

  is_shutting_down = shutdown.has_begun()
  shared_state.change(Shared, (state, tx) => {
    if is_shutting_down and shutdown.intercept(edit state, edit tx, session, line) { return }
    request = command.parse(line) catch e { return refuse(edit state, edit tx, session, e.hint) }
    obey(edit state, edit tx, session, request)
  }) catch e {
    // A refused command's change is dropped whole, so its answer needs another.
    shared_state.change(Shared, (state, tx) => refuse(edit state, edit tx, session, e.reason))
  }
}

fn refuse(edit state: Lobby, edit tx: Tx, session: Session, reason: Str) {
  if state.is_current(session) { state.tell(edit tx, session.name, "No: {reason}") }
}

fn obey(edit state: Lobby, edit tx: Tx, session: Session, request: Command) {
  // A connection has a say only while it speaks for its player, and only for that player.
  claim if not (old state).is_current(session) { identical(state, old state) }
  claim before Lobby.act(_, _, player, _) { player == session.name }
  claim before Lobby.leave(_, _, player) { player == session.name }
  claim before Lobby.hand_over(_, _, player, level) {
    player == session.name and request == :hand_over(level)
  }

  claim before Lobby.quit(_, _, player) { player == session.name }

  // The seat may have moved to another connection while this line was being read.
  if not state.is_current(session) { return }

  name = session.name
  match request {
    :help => state.tell(edit tx, name, command.help)
    :rules => state.tell(edit tx, name, rulebook.text)
    :games => state.tell(edit tx, name, state.list_games())
    :new_game(seat_count, computers) => state.open_game(edit tx, name, seat_count, computers)
    :join(id) => state.join(edit tx, name, id)
    :add(level) => state.add_computer(edit tx, name, level)
    :leave => state.leave(edit tx, name)
    :hand_over(level) => state.hand_over(edit tx, name, level)
    :quit => state.quit(edit tx, name)
    :in_game(action) => state.act(edit tx, name, action)
  }
}

// The listener calls this whenever a connection ends, unless handle_connection returned normally.
pub fn send_goodbye(socket: net.Conn, reason: listener.EndReason) {
  farewell = match shutdown.reason_to_give(reason) {
    :full => "{server_full}\n"
    :draining => "{shutdown.goodbye}\n"
    :idle => "You've been silent for too long. Goodbye.\n"
    :too_long => "That line is too long. Goodbye.\n"
    :stopped(_) | :closed | :aborted => return
  }

  _ = Net.write(socket, farewell)
}
