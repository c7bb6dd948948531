// Chooses what else to show, in the time that the required moments leave over. This is a greedy
// search, and plan.stet checks its answer.
import ./segment { Timeline, top_importance }

// Many highlights may share a long lead-up that doesn't fit, and each would walk through it. So
// once this many segments have been visited in vain, only highlights that need nothing more are
// added.
const max_wasted_visits = 100_000

pub data Budget {
  wanted_ms: Int,  // Stop adding highlights once there's this much.
  limit_ms: Int,   // Never add more than this.
}

// Adds highlights from `first` on to the selection, each with its lead-up. The most important go
// first, and the earlier of two equals, so that the choice stays steady as the match grows. A
// segment of importance 0 is only added as a lead-up.
pub fn add(edit selection: [Bool], timeline: Timeline, first: Size, budget: Budget) {
  var search = Search { first, is_ruled_out: List.filled(selection.size, false) }
  var added_ms = 0
  for importance in reverse 1..top_importance {
    for index in first..selection.size {
      if added_ms >= budget.wanted_ms { return }
      if selection[index] or timeline.segments[index].importance != importance { continue }

      room_ms = budget.limit_ms - added_ms
      if search.select(edit selection, timeline, index, room_ms) is some(cost_ms) {
        added_ms += cost_ms
      }
    }
  }
}

// The room only shrinks, so a segment that didn't fit never will, and nor will any that needs it.
data Search { first: Size, is_ruled_out: List<Bool>, wasted_visits: Int = 0 }

// Selects a segment and its lead-up, and returns how long the newly selected ones last. If they
// don't fit in `room_ms`, or need one that was skipped, it selects nothing and returns none.
fn Search.select(
  edit self,
  edit selection: [Bool],
  timeline: Timeline,
  index: Size,
  room_ms: Int,
) -> Int? {
  var group: List<Size> = [index], visited = 0, cost_ms = 0
  selection[index] = true
  while visited < group.size {
    member = group[visited]
    cost_ms += timeline.segments[member].duration_ms
    is_too_much_work = visited > 0 and @wasted_visits >= max_wasted_visits
    if cost_ms > room_ms or member < @first or @is_ruled_out[member] or is_too_much_work {
      for each_member in group { selection[each_member] = false }
      @is_ruled_out[index] = true
      @wasted_visits += visited
      return none
    }

    for need in timeline.segments[member].needs {
      if not selection[need] {
        selection[need] = true
        group.push(need)
      }
    }

    visited += 1
  }

  cost_ms
}
