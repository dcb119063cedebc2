// Plays the computers' turns. They think on other threads, so no command or clock waits for them.
import cores
import shared_state
import tasks
import server/listener
import ./computer
import ./lobby { ComputerTurn, Lobby, Shared }
import ./shutdown

pub fn play_turns() {
  tasks.workers(
    max_tasks: max(cores.count() - 1, 1),  // One core is left for the players and the referee.
    () => lobby.computer_turn_came.wait_for_item(
      () => shared_state.change(Shared, (state, _) => state.next_computer_turn())
    ),
    turn => tasks.isolated(() => play_turn(turn)) catch why {
      // A computer has no clock, so its game would wait forever if this turn were dropped.
      Log.line("couldn't play a computer's turn in game {turn.id}: {why}")
      _ = tasks.sleep(1s)
      shared_state.change(Shared, (state, tx) => state.queue_computer_turn(edit tx, turn.id))
    },
  )
}

fn play_turn(turn: ComputerTurn) {
  claim before Lobby.play(_, _, _, _, _) { last listener.is_draining returned false }

  // With no deadline, only the end of the server can cut this short.
  move = cores.compute(() => computer.choose(turn.game, turn.level)) else return
  shutdown.change_unless_begun((state, tx) => state.play_for_computer(edit tx, turn, move))
}
