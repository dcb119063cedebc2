// The state that all connections share: who is here, their games, and what each has yet to be sent.
// A change runs on a draft, so if it fails or panics, the state stays as it was.
part seating, playing

import shared_state { SharedState, Table, Tx, Visitor }
import tasks
import ./command { Action }
import ./game { Game, Move }
import ./herd { Seat }
import ./layout { SeatCount }
import ./report

// A player who falls further behind than this is disconnected. It holds more than a whole game.
pub const max_outbox_size = 256 << 10

const output_added = tasks.Notify.new()

pub shared port Shared = SharedState<Lobby>

// Everyone sees a name, so it can't hold anything that could pass for the server's own words.
pub type Name = Text where 1 <= it.size <= 12 and it.bytes.all(b => b is 'a'..='z' | '0'..='9')

// What a player has yet to be sent. If `is_last` is set, their connection ends after that.
pub data Outbox { text: Text = "", is_last: Bool = false }

// Why a command was refused, in words for the player.
pub data Refused { reason: Text }

type Place = hall | waiting(id: Int) | playing(id: Int, seat: Seat)

data Player { outbox: Outbox = Outbox {}, place: Place = :hall }

// Every game here has a player in it, so the limit on connections bounds all three tables.
pub type Lobby {
  players: Table<Text, Player> = Table(),
  open_games: Table<Int, OpenGame> = Table(),
  matches: Table<Int, Match> = Table(),
  last_id: Int = 0,
}

fn Lobby.visit_tables(edit self, edit visitor: Visitor) {
  @players.visit(edit visitor)
  @open_games.visit(edit visitor)
  @matches.visit(edit visitor)
}

pub fn new() -> SharedState<Lobby> { shared_state.new(Lobby {}, Lobby.visit_tables) }

// The signal that a player's connection waits on.
pub fn output_for(name: Str) -> tasks.Notify { output_added.derive_from_text(name) }

// Returns false if the name is taken.
pub fn Lobby.arrive(edit self, name: Name) -> Bool {
  if @players.has(name) { return false }
  @players.put(name, Player {})
  true
}

// It's safe to repeat this, as an interrupted cleanup does.
pub fn Lobby.depart(edit self, edit tx: Tx, name: Str) {
  // A player gives up only their own seat.
  claim before Lobby.withdraw(_, _, id, seat) {
    (old @players).get(name)?.place == :playing(id, seat)
  }

  player = @players.get(name) else return
  @vacate(edit tx, name, player.place)
  @players.remove(name)
}

// Queues one or more lines for a player. `text` has no newline at its end.
pub fn Lobby.tell(edit self, edit tx: Tx, name: Str, text: Str) {
  edit outbox = @players.at_to_edit(name).outbox
  if outbox.is_last { return }
  outbox.is_last = outbox.text.size + text.size >= max_outbox_size
  outbox.text.add(if outbox.is_last { "You fell too far behind. Goodbye.\n" } else { "{text}\n" })
  tx.wake_all(output_for(name))
}

// Ends a player's connection, once they've been sent what's waiting.
pub fn Lobby.dismiss(edit self, edit tx: Tx, name: Str) {
  @tell(edit tx, name, "Goodbye.")
  @players.at_to_edit(name).outbox.is_last = true
}

pub fn Lobby.is_playing(self, name: Str) -> Bool { @players.at(name).place is :playing(_, _) }

pub fn Lobby.has_output(self, name: Str) -> Bool { not @players.at(name).outbox.text.is_empty() }

pub fn Lobby.take_outbox(edit self, name: Str) -> Outbox {
  replace(edit @players.at_to_edit(name).outbox, Outbox {})
}
