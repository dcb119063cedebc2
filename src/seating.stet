// Opening and joining games.
part of lobby

const max_listed = 20

// A person, or if it has a level, a computer.
data Entrant { name: Text, level: Level? = none }

data OpenGame { seat_count: SeatCount, entrants: List<Entrant> = [] }

// The name of the person who has waited longest, or none if only computers are left.
fn OpenGame.first_person(self) -> Text? {
  @entrants.first_where(entrant => entrant.level is none)?.name
}

fn OpenGame.add_computer(edit self, level: Level) {
  name = next_computer_name(level, @entrants.map(entrant => entrant.level))
  @entrants.push(Entrant { name, level })
}

// Names a computer for a game whose seats have these levels so far. No person's name has a hyphen,
// so nobody can pass for one.
fn next_computer_name(level: Level, seated: [Level?]) -> Text {
  "{level.name}-{seated.count(other => other is not none) + 1}"
}

pub fn Lobby.list_games(self) -> Text {
  ids = @open_games.keys().sorted().reversed()
  if ids.is_empty() {
    return "No game is waiting for players. Type new 2, new 3 or new 4.\n{command.computer_hint}"
  }

  var lines = ids.first_items(max_listed).map(id => @describe_open(id))
  if ids.size > max_listed { lines.push("And {ids.size - max_listed} more.") }
  lines.join("\n")
}

fn Lobby.describe_open(self, id: Int) -> Text {
  open = @open_games.at(id)
  names = open.entrants.map(entrant => entrant.name)
  "Game {id} has {names.join(", ")}, and needs {open.seat_count - names.size} more."
}

pub fn Lobby.open_game(
  edit self,
  edit tx: Tx,
  name: Str,
  seat_count: SeatCount,
  computers: [Level] = [],
) fails Refused {
  if computers.size >= seat_count {
    room = (seat_count - 1).with_noun("computer", "computers")
    fail Refused { reason: "a game for {seat_count} has room for {room}." }
  }

  @refuse_if_seated(name)
  @last_id += 1
  id = @last_id
  @open_games.put(id, OpenGame { seat_count })
  @seat_person(name, id)
  for level in computers { @open_games.at_to_edit(id).add_computer(level) }
  @start_or_wait(edit tx, name, id)
}

pub fn Lobby.join(edit self, edit tx: Tx, name: Str, id: Int) fails Refused {
  @refuse_if_seated(name)
  if not @open_games.has(id) {
    fail Refused { reason: "game {id} isn't waiting for players." }
  }

  @seat_person(name, id)
  @start_or_wait(edit tx, name, id)
}

pub fn Lobby.add_computer(edit self, edit tx: Tx, name: Str, level: Level) fails Refused {
  :waiting(id) = @players.at(name).place
    else fail Refused { reason: "you aren't waiting for a game to begin." }
  edit open = @open_games.at_to_edit(id)
  first = open.first_person() else panic("a game outlasted its last person")
  if first != name { fail Refused { reason: "only {first} can add a computer." } }
  open.add_computer(level)
  @start_or_wait(edit tx, name, id)
}

fn Lobby.refuse_if_seated(self, name: Str) fails Refused {
  if @players.at(name).place is not :hall {
    fail Refused { reason: "you're in a game already. Type leave first." }
  }
}

fn Lobby.seat_person(edit self, name: Str, id: Int) {
  @open_games.at_to_edit(id).entrants.push(Entrant { name })
  @players.at_to_edit(name).place = :waiting(id)
}

// Starts a game that's full, or else answers the player who has just filled a seat in it. Others
// who are waiting aren't told who comes and goes, or a stranger could flood their outboxes.
fn Lobby.start_or_wait(edit self, edit tx: Tx, name: Str, id: Int) {
  open = copy @open_games.at(id)
  if open.entrants.size == open.seat_count {
    @open_games.remove(id)
    @start_match(edit tx, id, open.entrants)
  } else {
    @tell(edit tx, name, "{@describe_open(id)}\nOthers can type: join {id}")
  }
}
