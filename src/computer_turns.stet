// The computers' turns, which wait in one line. A worker (computer_workers.stet) takes one and
// thinks about a copy of its game, and the lobby goes on with other things meanwhile.
part of lobby

pub const computer_turn_came = tasks.Notify.new()

// What a computer has to think about: game `id`, as it stood when the thinking began.
pub data ComputerTurn { id: Int, game: Game, level: Level }

// Puts a game in line, if it's waiting for a computer.
pub fn Lobby.queue_computer_turn(edit self, edit tx: Tx, id: Int, end: turn_line.End = :back) {
  if not @is_waiting_for_computer(id) { return }
  @computer_turns.push(end, id, @is_attended(id))
  tx.wake_all(computer_turn_came)
}

// Takes the next turn out of the line.
pub fn Lobby.next_computer_turn(edit self) -> ComputerTurn? {
  // The computer is given its own level, and the game as it stands. Nothing else changes.
  claim if result is some(turn) {
    @matches.get(turn.id) is some(under_way)
      and under_way.game == turn.game
      and under_way.levels[turn.game.turn] == turn.level
  }

  claim identical(self, Lobby { ..old self, computer_turns: @computer_turns })

  id = try @computer_turns.pop()
  under_way = @matches.at(id)
  level = under_way.computer_to_move() else panic("a person's turn is in the computers' line")
  ComputerTurn { id, game: under_way.game, level }
}

// Plays the move that a computer chose. If someone has left since it began to think, it thinks
// again instead, ahead of the others.
pub fn Lobby.play_for_computer(edit self, edit tx: Tx, turn: ComputerTurn, move: Move) {
  // It plays only when the turn is a computer's, and only in the very game that it thought about.
  // That game never recurs, since every move passes the turn on.
  claim before Lobby.play(_, _, id, seat, made) {
    id == turn.id
      and made == move
      and (old @matches).get(id) is some(was)
      and was.game == turn.game
      and was.game.turn == seat
      and was.levels[seat] is not none
  }

  claim Lobby.play.calls.size <= 1

  if not @is_waiting_for_computer(turn.id) { return }
  if @matches.at(turn.id).game != turn.game {
    return @queue_computer_turn(edit tx, turn.id, :front)
  }

  @play(edit tx, turn.id, turn.game.turn, move) catch _ { panic("a computer's move was refused") }
}

// Who is connected to a game that goes on changes only in `set_connection` and `see_off`.
fn Lobby.update_attendance(edit self, id: Int) {
  @computer_turns.set_attended(id, @is_attended(id))
}

fn Lobby.is_attended(self, id: Int) -> Bool {
  under_way = @matches.at(id)
  under_way.people().any(seat => not @is_cut_off(under_way.game.services[seat].name))
}

fn Lobby.is_waiting_for_computer(self, id: Int) -> Bool {
  @matches.get(id) is some(under_way) and under_way.computer_to_move() is not none
}
