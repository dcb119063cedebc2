// Keeps every game moving, whatever its players do.
import shared_state
import tasks
import server/listener
import ./lobby { Lobby, Shared }
import ./shutdown

pub fn keep_time() {
  while tasks.sleep(1s) is :woke {
    now = Clock.monotonic()
    for id in shared_state.read(Shared, state => state.overdue_games(now)) {
      // A bug in one game mustn't end the others.
      tasks.isolated(() => time_out(id, now)) catch why {
        Log.line("couldn't time out a turn in game {id}: {why}")
      }
    }
  }
}

fn time_out(id: Int, now: MonotonicTime) {
  claim before Lobby.play(_, _, _, _, _) { last listener.is_draining returned false }
  claim before Lobby.withdraw(_, _, _, _) { last listener.is_draining returned false }

  shutdown.change_unless_begun((state, tx) => state.time_out(edit tx, id, now))
}
