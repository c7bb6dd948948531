// What a fan who resumes says that they have watched. The server takes their word, if it fits the
// match.
import ./lead_up { has_lead_ups }
import ./player { ScoreUpdate }
import ./refusal { Refusal }
import ./segment { Timeline }

pub data History {
  // for each segment, up to the last that they watched
  watched: List<Bool> where it.last() == true,
  sha256: [u8; 32],  // of that last one
}

// Fails unless a viewer of this match could have this history.
pub fn History.check(self, timeline: Timeline) {
  claim if timeline.segments.get(@watched.size - 1)?.sha256 != @sha256 {
    fails Refusal.conflict
  } else if not has_lead_ups(timeline.segments, @watched) {
    fails Refusal.needs
  } else {
    succeeds
  }

  last = timeline.segments.get(@watched.size - 1) else fail Refusal.conflict
  if last.sha256 != @sha256 { fail Refusal.conflict }
  if not lead_up.is_history_of(timeline, @watched) { fail Refusal.needs }
}

// The score to send again, since the drop may have swallowed it.
pub fn History.latest_score(self, timeline: Timeline) -> ScoreUpdate? {
  proved require @watched.size <= timeline.segments.size

  // They have watched it, and no later one.
  claim if result is some(update) {
    @watched.get(update.index) == true and timeline.segments[update.index].score == update.score
  }

  claim every index in 0..@watched.size {
    if @watched[index] and timeline.segments[index].score is not none {
      result is some(update) and index <= update.index
    }
  }

  for index in reverse 0..@watched.size {
    if @watched[index] and timeline.segments[index].score is some(score) {
      return ScoreUpdate { index, score, due_ms: 0 }
    }
  }

  none
}
