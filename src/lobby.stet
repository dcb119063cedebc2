// The state that all connections share: who is here, their games, and what each has yet to be sent.
// A change runs on a draft, so if it fails or panics, the state stays as it was.
part seating, playing, leaving, returning, computer_turns

import shared_state { SharedState, Table, Tx, Visitor }
import tasks
import ./capacity { Capacity }
import ./command { Action }
import ./computer { Level }
import ./game { Game, Move, Service }
import ./herd { Seat }
import ./layout { SeatCount }
import ./report
import ./results { Results }
import ./turn_line { TurnLine }

// A player who falls further behind than this is disconnected. It holds more than a whole game.
pub const max_outbox_size = 256 << 10

const output_added = tasks.Notify.new()

pub shared port Shared = SharedState<Lobby>

// Everyone sees a name, so it can't hold anything that could pass for the server's own words.
pub type Name = Text where 1 <= it.size <= 12 and it.bytes.all(b => b is 'a'..='z' | '0'..='9')

// One connection, from when it has a name. An id is never used again, though a name may be.
pub data Session { id: Int, name: Text }

// What a connection has yet to be sent. If `is_last` is set, it ends after that.
pub data Outbox { text: Text = "", is_last: Bool = false }

// Why a command was refused, in words for the player.
pub data Refused { reason: Text }

type Place = hall | waiting(id: Int) | playing(id: Int, seat: Seat)

// A person. A computer is known only to its own game, so two games can each have an easy-1.
data Player {
  session_id: Int?,  // none while they're cut off
  place: Place = :hall,
  key: Text? = none,  // for their seat, once its game has begun
}

// Every game here has a person in it, so the limits on connections and on players who are cut off
// bound all the tables.
pub type Lobby {
  capacity: Capacity = Capacity {},
  players: Table<Text, Player> = Table(),
  outboxes: Table<Int, Outbox> = Table(),  // by session id
  open_games: Table<Int, OpenGame> = Table(),
  matches: Table<Int, Match> = Table(),
  keys: Table<Text, Text> = Table(),  // the name of each key's player
  results: Results = Results(),
  computer_turns: TurnLine = TurnLine(),
  cut_off_count: Size = 0,
  last_id: Int = 0,
  last_session_id: Int = 0,
}

fn Lobby.visit_tables(edit self, edit visitor: Visitor) {
  @players.visit(edit visitor)
  @outboxes.visit(edit visitor)
  @open_games.visit(edit visitor)
  @matches.visit(edit visitor)
  @keys.visit(edit visitor)
  @results.visit(edit visitor)
  @computer_turns.visit(edit visitor)
}

pub fn new(capacity: Capacity = Capacity {}) -> SharedState<Lobby> {
  shared_state.new(Lobby { capacity }, Lobby.visit_tables)
}

// The signal that a connection waits on.
pub fn output_for(session_id: Int) -> tasks.Notify { output_added.derive(session_id) }

pub type Arrival = admitted(Session) | name_taken | server_full

pub fn Lobby.arrive(edit self, name: Name) -> Arrival {
  // A free name gets in just while it leaves the kept connections alone.
  claim (result is :name_taken) == (old @players).has(name)
  claim (result is :server_full)
    == (result is not :name_taken and (old @outboxes).size() >= @capacity.named_connections)
  claim if result is not :admitted(_) { identical(self, old self) }

  if @players.has(name) { return :name_taken }

  // Each connection that has a name has an outbox until it ends, even if its seat has moved.
  if @outboxes.size() >= @capacity.named_connections { return :server_full }
  session = @open_session(name)
  @players.put(name, Player { session_id: session.id })
  :admitted(session)
}

fn Lobby.open_session(edit self, name: Str) -> Session {
  @last_session_id += 1
  @outboxes.put(@last_session_id, Outbox {})
  Session { id: @last_session_id, name }
}

// Whether this is the connection that speaks for its player.
pub fn Lobby.is_current(self, session: Session) -> Bool {
  claim result == (@players.get(session.name)?.session_id == session.id)

  @players.get(session.name) is some(player) and player.session_id == session.id
}

// Queues one or more lines for a player, unless they're cut off. `text` has no newline at its end.
pub fn Lobby.tell(edit self, edit tx: Tx, name: Str, text: Str) {
  session_id = @players.at(name).session_id else return
  edit outbox = @outboxes.at_to_edit(session_id)
  if outbox.is_last { return }
  outbox.is_last = outbox.text.size + text.size >= max_outbox_size
  outbox.text.add(if outbox.is_last { "You fell too far behind. Goodbye.\n" } else { "{text}\n" })
  tx.wake_all(output_for(session_id))
}

// Ends a player's connection, if they have one, once they've been sent what's waiting.
pub fn Lobby.dismiss(edit self, edit tx: Tx, name: Str, farewell: Str) {
  @tell(edit tx, name, farewell)
  if @players.at(name).session_id is some(id) { @outboxes.at_to_edit(id).is_last = true }
}

// Whether the player is in a game, waiting or begun.
pub fn Lobby.has_seat(self, session: Session) -> Bool {
  @is_current(session) and @players.at(session.name).place is not :hall
}

pub fn Lobby.is_playing(self, session: Session) -> Bool {
  @is_current(session) and @players.at(session.name).place is :playing(_, _)
}

pub fn Lobby.has_output(self, session: Session) -> Bool {
  not @outboxes.at(session.id).text.is_empty()
}

pub fn Lobby.take_outbox(edit self, session: Session) -> Outbox {
  replace(edit @outboxes.at_to_edit(session.id), Outbox {})
}
