// The results of games that ended while a player was cut off, by that player's key.
import shared_state { Queue, Table, Visitor }

const time_shown = 1h

data KeptResult { text: Text, ended_at: MonotonicTime }

// One that has expired stays until it's pushed out, and it goes before any that's still shown.
pub type Results {
  by_key: Table<Text, KeptResult> = Table(),
  keys: Queue<Text> = Queue(),  // oldest first
}

pub fn Results.new() -> Results { Results {} }

pub fn Results.visit(edit self, edit visitor: Visitor) {
  @by_key.visit(edit visitor)
  @keys.visit(edit visitor)
}

pub fn Results.has(self, key: Str) -> Bool { @by_key.has(key) }

// Adds a result under a new key. If that makes more than `limit`, the oldest is forgotten.
pub fn Results.keep(edit self, key: Str, text: Str, now: MonotonicTime, limit: Size) {
  // No other key gets this result, or has its own changed.
  claim every other: Text {
    if @by_key.get(other) is some(kept) {
      kept
        == if other == key { KeptResult { text, ended_at: now } } else { (old @by_key).get(other) }
    }
  }

  @by_key.put(key, KeptResult { text, ended_at: now })
  @keys.push_back(key)
  if @keys.size() > limit and @keys.pop_front() is some(oldest) { @by_key.remove(oldest) }
}

pub fn Results.find(self, key: Str, now: MonotonicTime) -> Text? {
  // A key shows only its own result, and for just an hour.
  claim if @by_key.get(key) is some(own) and now < own.ended_at + 1h {
    result == own.text
  } else {
    result is none
  }

  kept = try @by_key.get(key)
  if now < kept.ended_at + time_shown { kept.text } else { none }
}
