// Measures how long this core has had nothing to do but listen. Input that arrives then is read at
// once, so this says how late any input can have been read.
import runtime
import tasks

// The runtime counts a core as idle even if the machine isn't running it. A missed beat shows that.
const beat_period = 20ms
const longest_beat = 30ms

pub shared port Attention = Pulse { beat, missed }
pub type Pulse { last_beat: MonotonicTime, earlier_missed: Duration = 0s }

pub fn Pulse.new() -> Pulse { Pulse { last_beat: Clock.monotonic() } }

// How long the beats that were overdue have taken in all.
fn Pulse.missed(self, now: MonotonicTime) -> Duration {
  gap = now - @last_beat
  if gap > longest_beat { @earlier_missed + gap } else { @earlier_missed }
}

fn Pulse.beat(edit self, now: MonotonicTime) {
  @earlier_missed = @missed(now)
  @last_beat = now
}

// Runs until it's canceled.
pub fn keep_pulse() {
  while tasks.sleep(beat_period) is :woke { Attention.beat(Clock.monotonic()) }
}

// Between two readings of this, the core was surely free for their difference.
pub fn free_time() -> Duration {
  1us * (runtime.read(:idle_micros) else 0) - Attention.missed(Clock.monotonic())
}
