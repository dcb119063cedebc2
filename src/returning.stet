// The keys that let players take up their seats again on a new connection, or see a result that
// they missed.
part of lobby

import clock

const key_size = 12
const key_radix = 36  // the digits and the lower-case letters

// A key comes from the system's own randomness, so no garden or other key gives it away.
fn Lobby.issue_key(edit self, name: Str) -> Text {
  loop {
    key = clock.random_id(key_radix.pow(key_size)).to_radix(key_radix, key_size)
    if @keys.has(key) or @results.has(key) { continue }
    @keys.put(key, name)
    @players.at_to_edit(name).key = key
    return key
  }
}

// Gives the key's seat to a new connection. Returns none if no seat is held for that key.
pub fn Lobby.come_back(edit self, edit tx: Tx, key: Str) -> Session? {
  // Just the keys that are on file work, and each for its own player. The others change nothing.
  claim result?.name == (old @keys).get(key)
  claim if result is none { identical(self, old self) }

  // The seat moves to a new session, and its key goes on working.
  claim if result is some(session) {
    session.id > old @last_session_id
      and (old @players).get(session.name) is some(was)
      and @players.get(session.name) == Player { ..was, session_id: session.id }
  }

  claim identical(@keys, old @keys)

  // It touches no other player, and no game, clock or count of missed turns.
  claim every other: Text {
    if result?.name != other { @players.get(other) == (old @players).get(other) }
  }

  claim identical(@matches, old @matches)

  name = copy try @keys.get(key)
  :playing(id, seat) = @players.at(name).place else panic("a key outlived its seat")
  @dismiss(edit tx, name, "Your seat has moved to another connection. Goodbye.")
  session = @open_session(name)
  @set_connection(id, name, session.id)
  @tell(edit tx, name, "Welcome back, {name}.\n{@board(id, seat)}")
  session
}

// Returns none unless the key's game ended lately, while its player was cut off.
pub fn Lobby.missed_result(self, key: Str, now: MonotonicTime) -> Text? { @results.find(key, now) }

fn Lobby.is_cut_off(self, name: Str) -> Bool { @players.at(name).session_id is none }
