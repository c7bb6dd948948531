// The saved matches, and the rules that every change to them has to follow.
import server/saved_state
import server/store
import ./refusal { Refusal }

const max_matches = 10_000
const name_bytes = ascii_set("abcdefghijklmnopqrstuvwxyz0123456789-_")

pub type MatchName = Text where 1 <= it.size <= 64 and it.bytes.all(byte => name_bytes.has(byte))

pub data Match { segment_count: Size = 0 }

pub type State { matches: store.Table<MatchName, Match> = store.Table(max_rows: max_matches) }

pub State is store.Tables

pub const database = saved_state.Database<State>.new()

pub State is saved_state.Stored {
  fn rules(_before: State, _after: State, edit _tx: saved_state.Tx) {}
}

// Starts a match unless it has begun already, and returns the index of its next segment.
pub fn State.open(edit self, name: MatchName) -> Size {
  if @matches.get(name) is some(found) { return found.segment_count }
  if @matches.size() >= max_matches { fail Refusal.full }
  @matches.insert(name, Match {})
  0
}
