// The tests of the lobby as a whole. Those of its parts see these helpers too.
import random
import ./game { example_game }
import ./turn_line { games_in }

fn Lobby.admit(edit self, name: Name) -> Session {
  arrival = @arrive(name)
  :admitted(session) = arrival else panic("{name} wasn't admitted: {arrival}")
  session
}

// Opens a game, and fills its seats in this order. Each is a newcomer's name, or a computer's
// level. The computers that come straight after the opener are named as it's opened, and others are
// added.
fn Lobby.seat_players(edit self, seats: [Str], free_seats: Int = 0) {
  var tx = Tx.for_test(), first_computers = List<Level>()
  for seat in seats[1..] { first_computers.push(Level.from_name(seat) else break) }
  opener = @admit(seats[0]).name
  @open_game(edit tx, opener, seats.size + free_seats, first_computers)
  for seat in seats[1 + first_computers.size..] {
    match Level.from_name(seat) {
      some(level) => @add_computer(edit tx, opener, level)
      none => @join(edit tx, @admit(seat).name, @last_id)
    }
  }
}

fn lobby_with_game(seats: [Str]) -> Lobby {
  var state = Lobby {}
  state.seat_players(seats)
  state
}

// Moves game 1, which has just begun, to the garden of the examples.
fn Lobby.use_example_garden(edit self) {
  names = @matches.at(1).game.services.map(service => service.name)
  @matches.at_to_edit(1).game = example_game(names)
}

// Does that beside a running server, before a scene can send its next line.
pub fn use_example_garden_once_begun() {
  while tasks.sleep(50ms) is :woke {
    if shared_state.read(Shared, state => state.matches.has(1)) {
      return shared_state.change(Shared, (state, _) => state.use_example_garden())
    }
  }
}

// Like lobby_with_game, but in the garden of the examples, and with nothing left to read.
fn lobby_with_example_game(seats: [Str]) -> Lobby {
  var state = lobby_with_game(seats)
  state.use_example_garden()
  for name in state.players.keys() { _ = state.sent_to(name) }
  state
}

fn Lobby.session_of(self, name: Str) -> Session {
  Session { id: @players.at(name).session_id else panic("cut off"), name }
}

fn Lobby.key_of(self, name: Str) -> Text { copy @players.at(name).key else panic("no key") }

fn Lobby.sent_to(edit self, name: Str) -> Text { @take_outbox(@session_of(name)).text }

fn Lobby.begin_thinking(edit self) -> ComputerTurn { @next_computer_turn() else panic("no turn") }

fn Lobby.finish_thinking(edit self, turn: ComputerTurn) {
  var tx = Tx.for_test()
  @play_for_computer(edit tx, turn, computer.choose(turn.game, turn.level))
}

fn Lobby.play_computer_turns(edit self) {
  while @next_computer_turn() is some(turn) { @finish_thinking(turn) }
}

// Plays a person's move, and then the computers' that follow.
fn Lobby.move(edit self, name: Str, move: Move) {
  var tx = Tx.for_test()
  @act(edit tx, name, :play(move))
  @play_computer_turns()
}

// Ann and bob pass for some rounds, and read what they're sent.
fn Lobby.pass_rounds(edit self, count: Int) {
  for _ in 0..count {
    for name in ["ann", "bob"] { @move(name, :pass) }
  }

  for name in ["ann", "bob"] { _ = @sent_to(name) }
}

// The one person passes until the game is over. Returns what they're sent in each round.
fn Lobby.pass_to_the_end(edit self, name: Str = "ann") -> List<Text> {
  var rounds = List<Text>()
  while @matches.has(1) {
    @move(name, :pass)
    rounds.push(@sent_to(name))
  }

  expect rounds.all(text => text.count("Coins Panels") == 1 and not text.contains("Waiting for"))
  rounds
}

fn is_computer(name: Str) -> Bool { name.has('-') }

// A game that waits for a computer is either in line or being thought about, and no other is.
fn expect_each_computer_turn_once(state: Lobby, thoughts: [ComputerTurn]) {
  ids = games_in(state.computer_turns)
    + thoughts.map(turn => turn.id).filter(id => state.matches.has(id))
  waiting = state.matches.keys_where(
    (_, under_way) => is_computer(under_way.game.services[under_way.game.turn].name)
  )
  expect ids.sorted() == waiting.sorted()
}

fn expect_places_to_agree(state: Lobby) {
  var places = List<(Text, Place)>()
  state.open_games.each((id, open) => {
    people = open.entrants.filter(entrant => not is_computer(entrant.name))
    expect not people.is_empty()
    for person in people { places.push((person.name, :waiting(id))) }
  })

  for id in state.matches.keys() {
    game = state.matches.at(id).game
    people = game.seats().filter(seat => not is_computer(game.services[seat].name))
    expect not game.is_over() and not people.is_empty()
    for seat in people { places.push((game.services[seat].name, :playing(id, seat))) }

    // A game's computers are numbered from 1, with no gap or repeat.
    numbers = game.services.filter_map(service => service.name.cut('-').1?.to_int())
    expect numbers.sorted() == List.filled_by(numbers.size, i => i + 1)
  }

  for (name, place) in places { expect state.players.at(name).place == place }
  expect places.size == state.players.count((_, player) => player.place is not :hall)

  // Just those who are playing have keys, and only they can be cut off.
  expect state.keys.size() == state.players.count((_, player) => player.key is not none)
  state.players.each((name, player) => {
    expect (player.key is not none) == (player.place is :playing(_, _))
    if player.key is some(key) {
      expect state.keys.at(key) == name and not state.results.has(key)
    }

    expect player.session_id is not none or player.place is :playing(_, _)
  })
}

test "a cleanup that's repeated leaves a namesake alone" {
  var state = Lobby {}, tx = Tx.for_test()
  first = state.admit("ann")
  state.depart(edit tx, first)
  second = state.admit("ann")
  state.depart(edit tx, first)
  expect state.is_current(second) and not state.is_current(first)
}

test "an outbox that overflows ends with a goodbye, and grows no more" {
  var state = Lobby {}, tx = Tx.for_test()
  ann = state.admit("ann")
  for _ in 0..300 { state.tell(edit tx, "ann", "x".repeat(1023)) }
  outbox = state.take_outbox(ann)
  expect outbox.is_last and outbox.text.ends_with("x\nYou fell too far behind. Goodbye.\n")
  expect outbox.text.size < max_outbox_size + 100
}

test "whatever players do, they have one place each, and leave nothing behind" (seed: u64) {
  var rng = random.new(seed), state = Lobby {}, tx = Tx.for_test()
  max_cut_off = state.capacity.held_seats
  elsewhere = max_cut_off - rng.below(6)  // So many are cut off that the limit is soon reached.
  state.cut_off_count = elsewhere
  var sessions = List<Session>(), keys = Map<Text, Text>(), thoughts = List<ComputerTurn>()
  for _ in 0..120 {
    if state.arrive("p{rng.below(5)}") is :admitted(arrived) { sessions.push(arrived) }

    // A computer's thinking may outlast several of the players' commands.
    if rng.chance(0.6) and state.next_computer_turn() is some(turn) { thoughts.push(turn) }
    if rng.chance(0.6) and not thoughts.is_empty() {
      state.play_for_computer(edit tx, thoughts.remove(rng.below(thoughts.size)), :pass)
    }

    // A key that was ever issued works just while its player still has it.
    state.keys.each((key, name) => keys.put(key, name))
    if rng.chance(0.2) and rng.choice(keys.entry_list()) is some(entry) {
      is_held = state.players.get(entry.value)?.key == entry.key
      returned = state.come_back(edit tx, entry.key)
      expect returned?.name == if is_held { entry.value } else { none }
      if returned is some(session) { sessions.push(session) }
    }

    session = copy rng.choice(sessions) else continue
    name = session.name
    var draft = copy state
    {
      match rng.below(13) {
        0..=1 => {
          now = Clock.monotonic() + turn_time
          for id in state.overdue_games(now) { draft.time_out(edit tx, id, now) }
        }
        2 => draft.depart(edit tx, session)
        _ if not state.is_current(session) => draft.depart(edit tx, session)
        3 => {
          computers = List.filled(if rng.chance(0.5) { 0 } else { rng.between(1, 3) }, Level.easy)
          draft.open_game(edit tx, name, rng.between(2, 4), computers)
        }
        4..=7 => draft.join(edit tx, name, state.last_id - rng.below(2))
        8 => draft.leave(edit tx, name)
        9 => draft.act(edit tx, name, :play(:pass))
        10 => draft.add_computer(edit tx, name, :hard)
        11 => draft.hand_over(edit tx, name, :easy)
        else => {
          draft.quit(edit tx, name)
          draft.depart(edit tx, session)
        }
      }
    } catch _ {
      continue
    }

    state = draft
    sessions.retain(other => state.outboxes.has(other.id))
    expect_places_to_agree(state)
    expect_each_computer_turn_once(state, thoughts)
    cut_off = state.players.count((_, player) => player.session_id is none)
    expect state.cut_off_count == elsewhere + cut_off and state.cut_off_count <= max_cut_off
  }

  // Once everyone has gone, the referee clears up within three rounds.
  for session in sessions { state.depart(edit tx, session) }
  for turn in thoughts { state.play_for_computer(edit tx, turn, :pass) }
  for _ in 0..3 * herd.max_seats {
    while state.next_computer_turn() is some(turn) { state.play_for_computer(edit tx, turn, :pass) }
    now = Clock.monotonic() + turn_time
    for id in state.overdue_games(now) { state.time_out(edit tx, id, now) }
  }

  expect state.players.is_empty() and state.open_games.is_empty() and state.matches.is_empty()
  expect state.outboxes.is_empty() and state.keys.is_empty() and state.cut_off_count == elsewhere
  expect games_in(state.computer_turns).is_empty()
}

test "a connection counts toward a full server until it ends, even if its seat has moved" {
  var state = lobby_with_game(["ann", "bob"]), tx = Tx.for_test()
  state.capacity.named_connections = 3
  earlier = state.session_of("ann")
  expect state.come_back(edit tx, state.key_of("ann")) is not none
  expect state.arrive("cy") is :server_full
  state.depart(edit tx, earlier)
  expect state.arrive("cy") is :admitted(_) and state.arrive("di") is :server_full
}
