// Opening, joining and leaving games.
part of lobby

const max_listed = 20

// A person, or if it has a level, a computer.
data Entrant { name: Text, level: Level? = none }

data OpenGame { seat_count: SeatCount, entrants: List<Entrant> = [] }

// The name of the person who has waited longest, or none if only computers are left.
fn OpenGame.first_person(self) -> Text? {
  @entrants.first_where(entrant => entrant.level is none)?.name
}

fn OpenGame.add_computer(edit self, level: Level) {
  name = next_computer_name(level, @entrants.map(entrant => entrant.level))
  @entrants.push(Entrant { name, level })
}

// Names a computer for a game whose seats have these levels so far. No person's name has a hyphen,
// so nobody can pass for one.
fn next_computer_name(level: Level, seated: [Level?]) -> Text {
  "{level.name}-{seated.count(other => other is not none) + 1}"
}

pub fn Lobby.list_games(self) -> Text {
  ids = @open_games.keys().sorted().reversed()
  if ids.is_empty() {
    return "No game is waiting for players. Type new 2, new 3 or new 4.\n{command.computer_hint}"
  }

  var lines = ids.first_items(max_listed).map(id => @describe_open(id))
  if ids.size > max_listed { lines.push("And {ids.size - max_listed} more.") }
  lines.join("\n")
}

fn Lobby.describe_open(self, id: Int) -> Text {
  open = @open_games.at(id)
  names = open.entrants.map(entrant => entrant.name)
  "Game {id} has {names.join(", ")}, and needs {open.seat_count - names.size} more."
}

pub fn Lobby.open_game(
  edit self,
  edit tx: Tx,
  name: Str,
  seat_count: SeatCount,
  computers: [Level] = [],
) fails Refused {
  if computers.size >= seat_count {
    room = (seat_count - 1).with_noun("computer", "computers")
    fail Refused { reason: "a game for {seat_count} has room for {room}." }
  }

  @last_id += 1
  id = @last_id
  @open_games.put(id, OpenGame { seat_count })
  @seat_person(name, id)
  for level in computers { @open_games.at_to_edit(id).add_computer(level) }
  @start_or_wait(edit tx, name, id)
}

pub fn Lobby.join(edit self, edit tx: Tx, name: Str, id: Int) fails Refused {
  @seat_person(name, id)
  @start_or_wait(edit tx, name, id)
}

pub fn Lobby.add_computer(edit self, edit tx: Tx, name: Str, level: Level) fails Refused {
  :waiting(id) = @players.at(name).place
    else fail Refused { reason: "you aren't waiting for a game to begin." }
  edit open = @open_games.at_to_edit(id)
  first = open.first_person() else panic("a game outlasted its last person")
  if first != name { fail Refused { reason: "only {first} can add a computer." } }
  open.add_computer(level)
  @start_or_wait(edit tx, name, id)
}

fn Lobby.seat_person(edit self, name: Str, id: Int) fails Refused {
  if @players.at(name).place is not :hall {
    fail Refused { reason: "you're in a game already. Type leave first." }
  }

  edit open = @open_games.get_to_edit(id)
    else fail Refused { reason: "game {id} isn't waiting for players." }
  open.entrants.push(Entrant { name })
  @players.at_to_edit(name).place = :waiting(id)
}

// Starts a game that's full, or else answers the player who has just filled a seat in it. Others
// who are waiting aren't told who comes and goes, or a stranger could flood their outboxes.
fn Lobby.start_or_wait(edit self, edit tx: Tx, name: Str, id: Int) {
  open = copy @open_games.at(id)
  if open.entrants.size == open.seat_count {
    @open_games.remove(id)
    @start_match(edit tx, id, open.entrants)
  } else {
    @tell(edit tx, name, "{@describe_open(id)}\nOthers can type: join {id}")
  }
}

pub fn Lobby.leave(edit self, edit tx: Tx, name: Str) fails Refused {
  // A player gives up only their own seat.
  claim before Lobby.withdraw(_, _, id, seat) {
    (old @players).get(name)?.place == :playing(id, seat)
  }

  place = @players.at(name).place
  if place is :hall { fail Refused { reason: "you aren't in a game." } }
  @vacate(edit tx, name, place)
  @tell(edit tx, name, "You've left the game.")
}

// The player leaves, and a computer carries on with their service.
pub fn Lobby.hand_over(edit self, edit tx: Tx, name: Str, level: Level) fails Refused {
  // Just those who have a seat in a game that has begun can do this. A refusal changes nothing.
  spec was = (old @players).get(name)
  claim succeeds == (was?.place is some(:playing(_, _)))
  claim if fails { identical(self, old self) }

  // Their game goes on just if it has another person, and only their own seat in it changes hands.
  claim if was?.place is some(:playing(id, seat)) and (old @matches).get(id) is some(before) {
    @matches.has(id) == (any other: Seat {
      other != seat and before.game.is_playing(other) and before.levels[other] is none
    }) and if @matches.get(id) is some(after) { is_handed_over(before, after, seat, level) }
  }

  // They're left with no seat, and their key alone is taken off the file.
  claim if succeeds and @players.get(name) is some(player) {
    player.place is :hall and player.key is none
  }

  claim every key: Text {
    @keys.get(key) == if succeeds and was?.key == key { none } else { (old @keys).get(key) }
  }

  // No other player or game is touched.
  claim every other: Text {
    if other != name { @players.get(other) == (old @players).get(other) }
  }

  claim identical(@open_games, old @open_games)
  claim if was?.place is some(:playing(id, _)) {
    every other: Int {
      if other != id { @matches.get(other) == (old @matches).get(other) }
    }
  }

  :playing(id, seat) = @players.at(name).place
    else fail Refused { reason: "you aren't in a game that has begun." }
  edit under_way = @matches.at_to_edit(id)
  successor = next_computer_name(level, under_way.levels)
  under_way.game.rename(seat, successor)
  under_way.levels[seat] = level
  was_their_turn = under_way.game.turn == seat

  @unseat(name)
  @tell(edit tx, name, "You've left the game.")
  if @matches.at(id).people().is_empty() { return @end_match(id) }
  @update_attendance(id)
  @announce(edit tx, id, "{name} has left, and {successor} takes over.")

  // If the turn is another computer's, the game is already in line or being thought about.
  if was_their_turn { @queue_computer_turn(edit tx, id) }
}

// The seat is now a computer's, and may have a new name. The garden, which holds everyone's coins,
// is as it was, and so are the panels, the turn and the clocks.
spec fn is_handed_over(before: Match, after: Match, seat: Seat, level: Level) -> Bool {
  was = before.game
  now = after.game
  now.garden == was.garden
    and now.turn == was.turn
    and now.round == was.round
    and after.deadline == before.deadline
    and after.missed_turns == before.missed_turns
    and now.services.size == was.services.size
    and (every i, service in was.services {
      now.services[i]
        == if i == seat { Service { ..service, name: now.services[i].name } } else { service }
    })
    and every other: Seat {
      after.levels[other] == if other == seat { level } else { before.levels[other] }
    }
}

// The seat goes now, and the name once the connection has ended.
pub fn Lobby.quit(edit self, edit tx: Tx, name: Str) {
  // A player gives up only their own seat.
  claim before Lobby.withdraw(_, _, id, seat) {
    (old @players).get(name)?.place == :playing(id, seat)
  }

  @vacate(edit tx, name, @players.at(name).place)
  @dismiss(edit tx, name, "Goodbye.")
}

fn Lobby.vacate(edit self, edit tx: Tx, name: Str, place: Place) {
  // No waiting game outlasts its last person.
  claim if place is :waiting(id) and @open_games.get(id) is some(open) {
    any other in open.entrants { other.level is none and other.name != name }
  }

  match place {
    :hall => {}
    :waiting(id) => {
      @players.at_to_edit(name).place = :hall
      @open_games.at_to_edit(id).entrants.retain(other => other.name != name)
      if @open_games.at(id).first_person() is none { @open_games.remove(id) }
    }
    :playing(id, seat) => @withdraw(edit tx, id, seat)
  }
}
