// The state that all connections share: who is here, and what each has yet to be sent. A change
// runs on a draft, so if it fails or panics, the state stays as it was.
import shared_state { SharedState, Table, Tx, Visitor }
import tasks

// A player who falls further behind than this is disconnected. It holds more than a whole game.
pub const max_outbox_size = 256 << 10

const output_added = tasks.Notify.new()

pub shared port Shared = SharedState<Lobby>

// Everyone sees a name, so it can't hold anything that could pass for the server's own words.
pub type Name = Text where 1 <= it.size <= 12 and it.bytes.all(b => b is 'a'..='z' | '0'..='9')

// What a player has yet to be sent. If `is_last` is set, their connection ends after that.
pub data Outbox { text: Text = "", is_last: Bool = false }

data Player { outbox: Outbox = Outbox {} }

pub type Lobby { players: Table<Text, Player> = Table() }

fn Lobby.visit_tables(edit self, edit visitor: Visitor) { @players.visit(edit visitor) }

pub fn new() -> SharedState<Lobby> { shared_state.new(Lobby {}, Lobby.visit_tables) }

// The signal that a player's connection waits on.
pub fn output_for(name: Str) -> tasks.Notify { output_added.derive_from_text(name) }

// Returns false if the name is taken.
pub fn Lobby.arrive(edit self, name: Name) -> Bool {
  if @players.has(name) { return false }
  @players.put(name, Player {})
  true
}

pub fn Lobby.depart(edit self, name: Str) { @players.remove(name) }

// Queues one or more lines for a player. `text` has no newline at its end.
pub fn Lobby.tell(edit self, edit tx: Tx, name: Str, text: Str) {
  edit outbox = @players.at_to_edit(name).outbox
  if outbox.is_last { return }
  outbox.is_last = outbox.text.size + text.size >= max_outbox_size
  outbox.text.add(if outbox.is_last { "You fell too far behind. Goodbye.\n" } else { "{text}\n" })
  tx.wake_all(output_for(name))
}

pub fn Lobby.has_output(self, name: Str) -> Bool { not @players.at(name).outbox.text.is_empty() }

pub fn Lobby.take_outbox(edit self, name: Str) -> Outbox {
  replace(edit @players.at_to_edit(name).outbox, Outbox {})
}
