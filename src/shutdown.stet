// All that's different once a shutdown has begun. It ends the connections one by one, and that
// mustn't leave the last player the winner. So no game changes, and those who are in one are told
// only goodbye.
import clock
import shared_state { Tx }
import server/listener
import ./command { Command }
import ./lobby { Lobby, Session, Shared, leave_answer, quit_answer }

pub const goodbye = "The server is shutting down. Goodbye."

pub fn has_begun() -> Bool { listener.is_draining() }

// Changes the lobby, or does nothing during a shutdown. Drops, clocks and computers act by this.
pub fn change_unless_begun(change: pure fn(edit Lobby, edit Tx) allowing clock.Rerunnable) {
  if not has_begun() { shared_state.change(Shared, change) }
}

// Deals with a player's line during a shutdown. Returns false if it should get its usual answer,
// since the player has no seat and isn't asking for one.
pub fn intercept(edit state: Lobby, edit tx: Tx, session: Session, line: Str) -> Bool {
  // As at any other time, a connection has a say only while it speaks for its player.
  claim if not (old state).is_current(session) { identical(state, old state) }

  if not state.is_current(session) { return false }
  has_seat = state.has_seat(session)

  // Someone in a game gets no hint, since they're told only goodbye. That comes when their lines
  // run out, so a leave or a quit that follows this one still gets its own answer.
  request = command.parse(line) catch _ { return has_seat }
  if not has_seat and request is not :new_game(_, _) | :join(_) { return false }
  state.dismiss(edit tx, session.name, farewell(request, state.is_playing(session)))
  true
}

// Leaving gets its usual answer, but it only ends the connection, as any other command does.
table farewell(request: Command, is_playing: Bool) -> Text {
  :quit         | _    => quit_answer
  :leave        | _    => "{leave_answer}\n{goodbye}"
  :hand_over(_) | true => "{leave_answer}\n{goodbye}"
  _             | _    => goodbye
}

// During a shutdown, a connection that ends for silence or a long line is told only of the
// shutdown.
pub fn reason_to_give(take reason: listener.EndReason) -> listener.EndReason {
  if reason is :idle | :too_long and has_begun() { :draining } else { reason }
}
