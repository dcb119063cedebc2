// Opening, joining and leaving games.
part of lobby

const max_listed = 20

data OpenGame { seat_count: SeatCount, names: List<Text> = [] }

pub fn Lobby.list_games(self) -> Text {
  ids = @open_games.keys().sorted().reversed()
  if ids.is_empty() {
    return "No game is waiting for players. Type new 2, new 3 or new 4."
  }

  var lines = ids.first_items(max_listed).map(id => @describe_open(id))
  if ids.size > max_listed { lines.push("And {ids.size - max_listed} more.") }
  lines.join("\n")
}

fn Lobby.describe_open(self, id: Int) -> Text {
  open = @open_games.at(id)
  "Game {id} has {open.names.join(", ")}, and needs {open.seat_count - open.names.size} more."
}

pub fn Lobby.open_game(edit self, edit tx: Tx, name: Str, seat_count: SeatCount) fails Refused {
  @last_id += 1
  @open_games.put(@last_id, OpenGame { seat_count })
  @join(edit tx, name, @last_id)
}

// Those who are waiting aren't told who comes and goes, or a stranger could flood their outboxes.
pub fn Lobby.join(edit self, edit tx: Tx, name: Str, id: Int) fails Refused {
  if @players.at(name).place is not :hall {
    fail Refused { reason: "you're in a game already. Type leave first." }
  }

  edit open = @open_games.get_to_edit(id)
    else fail Refused { reason: "game {id} isn't waiting for players." }
  open.names.push(name)
  if open.names.size == open.seat_count {
    names = copy open.names
    @open_games.remove(id)
    @start_match(edit tx, id, names)
  } else {
    @players.at_to_edit(name).place = :waiting(id)
    @tell(edit tx, name, "{@describe_open(id)}\nOthers can type: join {id}")
  }
}

pub fn Lobby.leave(edit self, edit tx: Tx, name: Str) fails Refused {
  // A player gives up only their own seat.
  claim before Lobby.withdraw(_, _, id, seat) {
    (old @players).get(name)?.place == :playing(id, seat)
  }

  place = @players.at(name).place
  if place is :hall { fail Refused { reason: "you aren't in a game." } }
  @vacate(edit tx, name, place)
  @tell(edit tx, name, "You've left the game.")
}

// The seat goes now, and the name once the connection has ended.
pub fn Lobby.quit(edit self, edit tx: Tx, name: Str) {
  // A player gives up only their own seat.
  claim before Lobby.withdraw(_, _, id, seat) {
    (old @players).get(name)?.place == :playing(id, seat)
  }

  @vacate(edit tx, name, @players.at(name).place)
  @dismiss(edit tx, name, "Goodbye.")
}

fn Lobby.vacate(edit self, edit tx: Tx, name: Str, place: Place) {
  match place {
    :hall => {}
    :waiting(id) => {
      @players.at_to_edit(name).place = :hall
      @open_games.at_to_edit(id).names.retain(other => other != name)
      if @open_games.at(id).names.is_empty() { @open_games.remove(id) }
    }
    :playing(id, seat) => @withdraw(edit tx, id, seat)
  }
}
