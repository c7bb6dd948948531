// Works out the earliest that a viewer's PAUSE can have arrived, since a busy server reads it late.
// A pause that counts from then can make a score late, but never put it ahead of the picture.
//
// Three things show that a line hadn't arrived by some time: a read found nothing more, the core
// was free to read it and didn't, or the system says when it came.

// The system times a connection's latest input to within this.
pub const tick_ms = 10

// What's known of when some input arrived.
pub data Arrival {
  read_ms: Int,
  age_ms: Size?,  // how long ago the connection's newest input came, which only Linux says
  is_all: Bool,   // whether this input ends with that
}

pub type Earliest {
  pub readonly heard_ms: Int = 0,  // No PAUSE that's still to be heard counts from before this.
  free_ms: Int = 0,  // how long since then the core was free to read input, and none came
}

pub fn Earliest.new() -> Earliest { Earliest {} }

pub fn Earliest.note_free_time(edit self, time: Duration) { @free_ms += time.ms() }

// Call this before the input's lines are heard. They would have been read while the core was free,
// so they came at least that much later, though no later than the newest input did.
pub fn Earliest.note_read(edit self, arrival: Arrival) {
  require @heard_ms <= arrival.read_ms  // The clock never runs backward.
  claim @heard_ms <= arrival.read_ms

  newest_ms = arrival.read_ms - (arrival.age_ms else 0)
  @move_to(max(@heard_ms, min(@heard_ms + @free_ms, newest_ms)))
}

// Nothing was left to read at that time, so any more lines came after it.
pub fn Earliest.note_quiet(edit self, at_ms: Int) { @move_to(at_ms) }

// A pause has been counted up to that time. The next may have arrived sooner, but it mustn't count
// the same time again.
pub fn Earliest.note_pause_end(edit self, at_ms: Int) { @move_to(at_ms) }

fn Earliest.move_to(edit self, at_ms: Int) { (@heard_ms, @free_ms) = (at_ms, 0) }

// When a PAUSE in this input counts from. The system only times the newest input, so that helps
// just if nothing came after the PAUSE.
pub fn Earliest.pause_ms(self, arrival: Arrival, ends_input: Bool) -> Int {
  claim if @heard_ms <= arrival.read_ms { result <= arrival.read_ms }

  if ends_input and arrival.is_all and arrival.age_ms is some(age_ms) {
    max(@heard_ms, arrival.read_ms - age_ms - tick_ms)
  } else {
    @heard_ms
  }
}
