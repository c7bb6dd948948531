// Has viewers wait in line to work out their turns, so that a crowd's planning doesn't hold up
// everyone else.
import tasks
import server/listener { EndReason }
import server/slots
import ./state { Match, MatchId }

// A turn goes through the whole match, which takes under a millisecond with this many segments.
const max_short_match = 5_000
const short_turns_at_once = 8

pub fn is_short(followed: Match) -> Bool { followed.segment_count <= max_short_match }

// All short matches share a line. After every few turns, the core gets on with footage and
// newcomers.
pub fn in_shared_line<R, E>(turn: fn() -> R fails E) -> R fails E | EndReason {
  slots.run_when_free("turns", () => short_turns_at_once, forever, () => {
    _ = tasks.sleep(0s)
    turn()
  }) else fail EndReason.aborted
}

// A long match has a line of its own, which takes one turn at a time. So its crowd doesn't hold up
// other matches' viewers, and keeps only one old version of its timeline alive.
pub fn in_own_line<R, E>(id: MatchId, turn: fn() -> R fails E) -> R fails E | EndReason {
  slots.run_when_free("turns {id}", () => 1, forever, turn) else fail EndReason.aborted
}
