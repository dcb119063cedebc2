// The games that are under way, and what their players are told.
part of lobby

import ./map

pub const turn_time = 2m
pub const max_missed_turns = 3  // A player who misses this many in a row loses their seat.

data Match {
  game: Game,
  levels: [Level?; herd.max_seats],  // of the computers, by seat
  deadline: MonotonicTime,           // for the turn that's being played, if it's a person's
  missed_turns: [Int; herd.max_seats] = [0; herd.max_seats],
}

// The seats of the people who are still playing, cut off or not.
fn Match.people(self) -> List<Seat> {
  claim every seat: Seat {
    result.has(seat) == (@game.is_playing(seat) and @levels[seat] is none)
  }

  @game.seats().filter(seat => @levels[seat] is none)
}

// Returns none if it's a person's turn, or the game is over.
fn Match.computer_to_move(self) -> Level? {
  if @game.is_over() { none } else { @levels[@game.turn] }
}

fn Match.is_overdue(self, now: MonotonicTime) -> Bool {
  @deadline <= now and @levels[@game.turn] is none
}

fn Lobby.start_match(edit self, edit tx: Tx, id: Int, entrants: [Entrant]) {
  game = Game(u64(Random.below(1 << 62)), entrants.map(entrant => entrant.name))
  var levels: [Level?; herd.max_seats] = [none; herd.max_seats]
  for seat, entrant in entrants { levels[seat] = entrant.level }
  @matches.put(id, Match { game, levels, deadline: Clock.monotonic() + turn_time })
  for seat in @matches.at(id).people() {
    name = entrants[seat].name
    @players.at_to_edit(name).place = :playing(id, seat)
    goats = herd.owned_by(seat).map(goat => copy goat.title).join(" and ")
    @tell(edit tx, name, "Game {id} begins. You're service {seat + 1}, with {goats}.")
    key = @issue_key(name)
    @tell(edit tx, name, "If you're cut off, connect again and type: back {key}\n{map.key}")
  }

  @begin_turn(edit tx, id)
}

pub fn Lobby.act(edit self, edit tx: Tx, name: Str, action: Action) fails Refused {
  // A player's command plays just the move that they gave, from their own seat in their own game.
  claim before Lobby.play(_, _, id, seat, move) {
    (old @players).get(name)?.place == :playing(id, seat) and action == :play(move)
  }

  :playing(id, seat) = @players.at(name).place
    else fail Refused { reason: "you aren't in a game that has begun." }
  game = @matches.at(id).game
  refusal = report.refusal(() => match action {
    :play(move) => {
      // This comes first, since the move may end the game. If it's refused, this function fails
      // and the whole draft is dropped, so the missed turns still count.
      @matches.at_to_edit(id).missed_turns[seat] = 0
      @play(edit tx, id, seat, move)
    }
    :preview(move) => @tell(edit tx, name, report.preview(game, seat, move))
    :board => @tell(edit tx, name, @board(id, seat))
    :reach(goat) => @tell(edit tx, name, report.reach(game.garden, goat))
  })

  if refusal is some(reason) { fail Refused { reason } }
}

fn Lobby.board(self, id: Int, viewer: Seat) -> Text {
  under_way = @matches.at(id)
  report.board(under_way.game, viewer, @is_mover_cut_off(under_way))
}

fn Lobby.is_mover_cut_off(self, under_way: Match) -> Bool {
  game = under_way.game
  under_way.levels[game.turn] is none and @is_cut_off(game.services[game.turn].name)
}

fn Lobby.play(edit self, edit tx: Tx, id: Int, seat: Seat, move: Move) {
  // The move is played once, in that game, and the news is written from what came of it.
  claim Game.play.calls.size == 1
  claim before Game.play(played, mover, made) {
    (old @matches).get(id)?.game == played and mover == seat and made == move
  }

  claim before report.turn(_, mover, made, told) {
    mover == seat and made == move and last Game.play returned outcome and told == outcome
  }

  claim before Lobby.announce(_, _, game_id, text) {
    game_id == id and last report.turn returned news and text == news
  }

  claim if succeeds { Lobby.announce called }

  edit game = @matches.at_to_edit(id).game
  outcome = game.play(seat, move)
  news = report.turn(game, seat, move, outcome)
  is_over = game.is_over()
  @announce(edit tx, id, news)
  if is_over { @finish_match(edit tx, id) } else { @begin_turn(edit tx, id) }
}

pub fn Lobby.overdue_games(self, now: MonotonicTime) -> List<Int> {
  @matches.keys_where((_, under_way) => under_way.is_overdue(now))
}

// Passes for a player whose time is up, unless the game has moved on since it was found overdue.
pub fn Lobby.time_out(edit self, edit tx: Tx, id: Int, now: MonotonicTime) {
  // The referee only ever passes, and only for the player whose time is up.
  claim before Lobby.play(_, _, game_id, seat, move) {
    game_id == id and move is :pass and (old self).is_late(id, seat, now)
  }

  // It takes only that player's seat, and only if this turn is the last that they may miss.
  claim before Lobby.withdraw(_, _, game_id, seat) {
    game_id == id
      and (old self).is_late(id, seat, now)
      and (old @matches).get(id) is some(was)
      and was.missed_turns[seat] >= max_missed_turns - 1
  }

  edit under_way = @matches.get_to_edit(id) else return
  if not under_way.is_overdue(now) { return }

  seat = under_way.game.turn
  name = copy under_way.game.services[seat].name
  under_way.missed_turns[seat] += 1
  is_absent = under_way.missed_turns[seat] >= max_missed_turns

  @announce(edit tx, id, "{name} ran out of time.")
  if is_absent {
    @tell(edit tx, name, "You've missed {max_missed_turns} turns in a row, and lost your seat.")
    @withdraw(edit tx, id, seat)
  } else {
    @play(edit tx, id, seat, :pass) catch _ { panic("a pass on one's own turn was refused") }
  }
}

// A computer is never late.
spec fn Lobby.is_late(self, id: Int, seat: Seat, now: MonotonicTime) -> Bool {
  @matches.get(id) is some(under_way)
    and under_way.game.turn == seat
    and under_way.deadline <= now
    and under_way.levels[seat] is none
}

// A computer's turn just joins the line. A person's starts the clock, and everyone sees the board.
fn Lobby.begin_turn(edit self, edit tx: Tx, id: Int) {
  // A game that goes on is left as it was, with the same people.
  claim if @matches.get(id) is some(now) {
    (old @matches).get(id) is some(was) and now.game == was.game and now.levels == was.levels
  }

  if @is_waiting_for_computer(id) { return @queue_computer_turn(edit tx, id) }

  @matches.at_to_edit(id).deadline = Clock.monotonic() + turn_time
  @show_board(edit tx, id)
}

fn Lobby.show_board(edit self, edit tx: Tx, id: Int) {
  under_way = copy @matches.at(id)
  game = under_way.game
  picture = report.picture(game, game.garden)  // Drawing it is most of a turn's work.
  is_mover_cut_off = @is_mover_cut_off(under_way)
  for seat in under_way.people() {
    name = game.services[seat].name
    @tell(edit tx, name, "{picture}\n{report.status(game, seat, is_mover_cut_off)}")
  }
}

fn Lobby.announce(edit self, edit tx: Tx, id: Int, text: Str) {
  services = copy @matches.at(id).game.services
  for seat in @matches.at(id).people() { @tell(edit tx, services[seat].name, text) }
}
