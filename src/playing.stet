// The games that are under way, and what their players are told.
part of lobby

import ./map

data Match { game: Game }

fn Lobby.start_match(edit self, edit tx: Tx, id: Int, names: [Text]) {
  @matches.put(id, Match { game: Game(u64(Random.below(1 << 62)), names) })
  for seat, name in names {
    @players.at_to_edit(name).place = :playing(id, seat)
    goats = herd.owned_by(seat).map(goat => copy goat.title).join(" and ")
    @tell(edit tx, name, "Game {id} begins. You're service {seat + 1}, with {goats}.\n{map.key}")
  }

  @begin_turn(edit tx, id)
}

pub fn Lobby.act(edit self, edit tx: Tx, name: Str, action: Action) fails Refused {
  :playing(id, seat) = @players.at(name).place
    else fail Refused { reason: "you aren't in a game that has begun." }
  game = @matches.at(id).game
  refusal = report.refusal(() => match action {
    :play(move) => @play(edit tx, id, seat, move)
    :preview(move) => @tell(edit tx, name, report.preview(game, seat, move))
    :board => @tell(edit tx, name, report.board(game, seat))
    :reach(goat) => @tell(edit tx, name, report.reach(game.garden, goat))
  })

  if refusal is some(reason) { fail Refused { reason } }
}

fn Lobby.play(edit self, edit tx: Tx, id: Int, seat: Seat, move: Move) {
  edit game = @matches.at_to_edit(id).game
  outcome = game.play(seat, move)
  news = report.turn(game, seat, move, outcome)
  @announce(edit tx, id, news)
  @begin_turn(edit tx, id)
}

fn Lobby.withdraw(edit self, edit tx: Tx, id: Int, seat: Seat) {
  edit game = @matches.at_to_edit(id).game
  was_their_turn = game.turn == seat
  game.withdraw(seat)
  name = copy game.services[seat].name
  is_over = game.is_over()

  @players.at_to_edit(name).place = :hall
  @announce(edit tx, id, "{name} has left, and taken their goats home.")
  if was_their_turn or is_over { @begin_turn(edit tx, id) }
}

// Shows everyone the board. If the game is over, that ends it.
fn Lobby.begin_turn(edit self, edit tx: Tx, id: Int) {
  game = copy @matches.at(id).game
  for seat in game.seats() {
    name = game.services[seat].name
    @tell(edit tx, name, report.board(game, seat))
    if game.is_over() {
      @players.at_to_edit(name).place = :hall
      @tell(edit tx, name, "To play again, type games or new 2.")
    }
  }

  if game.is_over() { @matches.remove(id) }
}

fn Lobby.announce(edit self, edit tx: Tx, id: Int, text: Str) {
  for service in copy @matches.at(id).game.services {
    if not service.has_left { @tell(edit tx, service.name, text) }
  }
}
