// What happens when someone goes, for good or for a while, and when a game is over.
//
// Whoever gives up a seat in a game that has begun goes through `see_off`, and whoever drops from a
// held seat or returns to it, through `set_connection`. A game with a result ends in
// `finish_match`.
part of lobby

pub const leave_answer = "You've left the game."
pub const quit_answer = "Goodbye."

pub fn Lobby.leave(edit self, edit tx: Tx, name: Str) fails Refused {
  // A player gives up only their own seat.
  claim before Lobby.withdraw(_, _, id, seat) {
    (old @players).get(name)?.place == :playing(id, seat)
  }

  place = @players.at(name).place
  if place is :hall { fail Refused { reason: "you aren't in a game." } }
  @vacate(edit tx, name, place)
  @tell(edit tx, name, leave_answer)
}

// The seat goes now, and the name once the connection has ended.
pub fn Lobby.quit(edit self, edit tx: Tx, name: Str) {
  // A player gives up only their own seat.
  claim before Lobby.withdraw(_, _, id, seat) {
    (old @players).get(name)?.place == :playing(id, seat)
  }

  @vacate(edit tx, name, @players.at(name).place)
  @dismiss(edit tx, name, quit_answer)
}

// Ends a session. In a game that has begun, the seat is held if there's room.
// It's safe to repeat this, as an interrupted cleanup does.
pub fn Lobby.depart(edit self, edit tx: Tx, session: Session) {
  // A player gives up only their own seat.
  claim before Lobby.withdraw(_, _, id, seat) {
    (old @players).get(session.name)?.place == :playing(id, seat)
  }

  // Within the limit, a drop leaves every game as it was, with its clock and its missed turns. The
  // player keeps their name, their seat and their key.
  spec was = (old @players).get(session.name)
  spec has_room = old @cut_off_count < (old @capacity).held_seats
  claim if was is some(player) and player.place is :playing(_, _) and has_room {
    identical(@matches, old @matches)
      and identical(@keys, old @keys)
      and @players.get(session.name) is some(held)
      and held.place == player.place
      and held.key == player.key
  }

  // The end of a connection that the seat has moved from affects no player, game or key.
  claim if was?.session_id != session.id {
    identical(self, Lobby { ..old self, outboxes: @outboxes })
  }

  @outboxes.remove(session.id)
  if not @is_current(session) { return }

  place = @players.at(session.name).place
  if place is :playing(id, _) and @cut_off_count < @capacity.held_seats {
    @set_connection(id, session.name, none)
  } else {
    @vacate(edit tx, session.name, place)
    @players.remove(session.name)
  }
}

// Gives a person in game `id` a new connection, or with none, cuts them off.
fn Lobby.set_connection(edit self, id: Int, name: Str, session_id: Int?) {
  if @is_cut_off(name) { @cut_off_count -= 1 }
  if session_id is none { @cut_off_count += 1 }
  @players.at_to_edit(name).session_id = session_id
  @update_attendance(id)
}

// The player leaves, and a computer carries on with their service.
pub fn Lobby.hand_over(edit self, edit tx: Tx, name: Str, level: Level) fails Refused {
  // Just those who have a seat in a game that has begun can do this. A refusal changes nothing.
  spec was = (old @players).get(name)
  claim succeeds == (was?.place is some(:playing(_, _)))
  claim if fails { identical(self, old self) }

  // Their game goes on just if it has another person, and only their own seat in it changes hands.
  claim if was?.place is some(:playing(id, seat)) and (old @matches).get(id) is some(before) {
    @matches.has(id) == (any other: Seat {
      other != seat and before.game.is_playing(other) and before.levels[other] is none
    }) and if @matches.get(id) is some(after) { is_handed_over(before, after, seat, level) }
  }

  // They're left with no seat, and their key alone is taken off the file.
  claim if succeeds and @players.get(name) is some(player) {
    player.place is :hall and player.key is none
  }

  claim every key: Text {
    @keys.get(key) == if succeeds and was?.key == key { none } else { (old @keys).get(key) }
  }

  // No other player or game is touched.
  claim every other: Text {
    if other != name { @players.get(other) == (old @players).get(other) }
  }

  claim identical(@open_games, old @open_games)
  claim if was?.place is some(:playing(id, _)) {
    every other: Int {
      if other != id { @matches.get(other) == (old @matches).get(other) }
    }
  }

  :playing(id, seat) = @players.at(name).place
    else fail Refused { reason: "you aren't in a game that has begun." }
  edit under_way = @matches.at_to_edit(id)
  successor = next_computer_name(level, under_way.levels)
  under_way.game.rename(seat, successor)
  under_way.levels[seat] = level
  was_their_turn = under_way.game.turn == seat

  @tell(edit tx, name, leave_answer)
  has_people = @see_off(edit tx, id, name, "{name} has left, and {successor} takes over.")

  // If the turn is another computer's, the game is already in line or being thought about.
  if has_people and was_their_turn { @queue_computer_turn(edit tx, id) }
}

// The seat is now a computer's, and may have a new name. The garden, which holds everyone's coins,
// is as it was, and so are the panels, the turn and the clocks.
spec fn is_handed_over(before: Match, after: Match, seat: Seat, level: Level) -> Bool {
  was = before.game
  now = after.game
  now.garden == was.garden
    and now.turn == was.turn
    and now.round == was.round
    and after.deadline == before.deadline
    and after.missed_turns == before.missed_turns
    and now.services.size == was.services.size
    and (every i, service in was.services {
      now.services[i]
        == if i == seat { Service { ..service, name: now.services[i].name } } else { service }
    })
    and every other: Seat {
      after.levels[other] == if other == seat { level } else { before.levels[other] }
    }
}

// Gives up whatever seat the player has.
fn Lobby.vacate(edit self, edit tx: Tx, name: Str, place: Place) {
  // No waiting game outlasts its last person.
  claim if place is :waiting(id) and @open_games.get(id) is some(open) {
    any other in open.entrants { other.level is none and other.name != name }
  }

  match place {
    :hall => {}
    :waiting(id) => {
      @players.at_to_edit(name).place = :hall
      @open_games.at_to_edit(id).entrants.retain(other => other.name != name)
      if @open_games.at(id).first_person() is none { @open_games.remove(id) }
    }
    :playing(id, seat) => @withdraw(edit tx, id, seat)
  }
}

// The service takes its goats home, which ends the game if it had the last turn or just one rival.
fn Lobby.withdraw(edit self, edit tx: Tx, id: Int, seat: Seat) {
  claim before Game.withdraw(left, leaver) {
    (old @matches).get(id)?.game == left and leaver == seat
  }

  // No game outlasts its last person.
  claim if @matches.get(id) is some(rest) {
    any other: Seat { rest.game.is_playing(other) and rest.levels[other] is none }
  }

  edit game = @matches.at_to_edit(id).game
  was_their_turn = game.turn == seat
  game.withdraw(seat)
  name = copy game.services[seat].name
  is_over = game.is_over()

  has_people = @see_off(edit tx, id, name, "{name} has left, and taken their goats home.")
  if not has_people { return }
  if is_over { @finish_match(edit tx, id) } else if was_their_turn { @begin_turn(edit tx, id) }
}

// Unseats a person whose service has just been withdrawn or handed over, and tells the others the
// news. If there are none, the game ends with no result, and this returns false.
fn Lobby.see_off(edit self, edit tx: Tx, id: Int, name: Str, news: Str) -> Bool {
  @unseat(name)
  if @matches.at(id).people().is_empty() {
    @remove_match(id)
    return false
  }

  @update_attendance(id)
  @announce(edit tx, id, news)
  true
}

// Ends a game that's over. Its people are shown the result, or it's kept for those who are cut off.
fn Lobby.finish_match(edit self, edit tx: Tx, id: Int) {
  @show_board(edit tx, id)
  finished = copy @matches.at(id)
  for seat in finished.people() {
    name = finished.game.services[seat].name
    @tell(edit tx, name, "To play again, type games or new 2.")
    if @is_cut_off(name) { @keep_result(name, finished.game) }
    @unseat(name)
  }

  @remove_match(id)
}

fn Lobby.keep_result(edit self, name: Str, game: Game) {
  key = @players.at(name).key else panic("a seat has no key")
  @results.keep(key, report.ending(game), Clock.monotonic(), @capacity.held_seats)
}

// Takes a player out of a game that has begun, which ends their key. If they're cut off, it frees
// their name too.
fn Lobby.unseat(edit self, name: Str) {
  edit player = @players.at_to_edit(name)
  key = player.key.take() else panic("a seat has no key")
  player.place = :hall
  @keys.remove(key)
  if @is_cut_off(name) {
    @players.remove(name)
    @cut_off_count -= 1
  }
}

fn Lobby.remove_match(edit self, id: Int) {
  @matches.remove(id)
  @computer_turns.remove(id)
}
