// Listens to a viewer, and keeps the server's picture of their player up to date. A PAUSE counts
// from the earliest that it can have arrived, and a PLAY from when it's read. Any other line waits
// until the stream is ready for it.
import net
import runtime
import tasks
import server/listener
import ./attention
import ./earliest { Arrival, Earliest }
import ./lines { Lines }
import ./player { Player }
import ./request { max_line_size }

// A line that follows the request this closely was sent along with it.
const along_ms = 100

pub type Inbox {
  began: MonotonicTime,  // All of a viewer's times count from this.
  pub player: Player = Player.new(),
  lines: Lines = Lines.new(),
  earliest: Earliest = Earliest.new(),
}

// Starts the viewer's clock.
pub fn Inbox.new() -> Inbox { Inbox { began: Clock.monotonic() } }

pub fn Inbox.now_ms(self) -> Int { (Clock.monotonic() - @began).ms() }

pub fn Inbox.has_lines(self) -> Bool { @lines.has_waiting() }

pub fn Inbox.take_lines(edit self) -> List<List<u8>?> { @lines.take_waiting() }

// Whether all that has arrived by `now_ms` was sent along with the request.
pub fn came_with_request(now_ms: Int) -> Bool { now_ms - (input_age_ms() else 0) <= along_ms }

// Hears all that has arrived, and returns a time before which no line is left unheard.
pub fn Inbox.hear_all(edit self, edit connection: listener.Connection) -> Int {
  // It reads the clock, and then finds nothing more to read.
  claim if succeeds {
    last Inbox.now_ms returned result
      and last Net.read_some returned outcome
      and outcome is :ok(0) | :closed | :broken
  }

  loop {
    @empty_buffer(edit connection)
    now_ms = @now_ms()
    if not @hear_socket(connection.socket, should_wait: false) {
      @earliest.note_quiet(now_ms)
      return now_ms
    }

    if not tasks.yield_now() { fail listener.EndReason.aborted }
  }
}

// Goes on listening during `work`, which may write to the connection, but mustn't read from it.
pub fn Inbox.listen_during<E>(
  edit self,
  edit connection: listener.Connection,
  work: fn(edit listener.Connection) fails E,
) fails E | listener.EndReason {
  @empty_buffer(edit connection)
  socket = connection.socket
  tasks.cancel_when_with(
    edit self,
    () => work(edit connection),
    (edit inbox) => {
      while tasks.yield_now() and inbox.hear_socket(socket, should_wait: true) {}
      _ = tasks.sleep(forever)  // or `work` would be canceled when the viewer stops sending
    },
  )
}

// Runs a wait that any input would end. However it ends, none came while the core was free.
pub fn Inbox.wait_for_input<R, E>(edit self, wait: fn() -> R fails E) -> R fails E {
  before = attention.free_time()
  outcome = wait()
  @earliest.note_free_time(max(attention.free_time() - before, 0s))
  outcome
}

// ## Reading
// Input comes from the connection's buffer or straight from its socket, and `take_in` times both.

// What the connection has already read comes before anything on its socket.
fn Inbox.empty_buffer(edit self, edit connection: listener.Connection) {
  while connection.buffered_size() > 0 { @hear_buffered(edit connection) }
}

// Hears some of what the connection has already read.
pub fn Inbox.hear_buffered(edit self, edit connection: listener.Connection) {
  input = connection.read_some(max_line_size)
  @take_in(input, connection.socket, has_more: connection.buffered_size() > 0)
}

// Hears some of what the socket has, and returns false if there was nothing. If the viewer has
// gone, the connection's next read finds that out.
fn Inbox.hear_socket(edit self, socket: net.ConnId, should_wait: Bool) -> Bool {
  var input = List<u8>()
  if should_wait {
    :ok(_) = @wait_for_input(() => Net.read(socket, edit input, max_line_size)) else return false
  } else {
    _ = Net.read_some(socket, edit input, max_line_size)
    if input.is_empty() { return false }
  }

  @take_in(input, socket, has_more: false)
  true
}

// Times input that has just been read, and hears it. `has_more` is whether more is buffered.
fn Inbox.take_in(edit self, input: [u8], socket: net.ConnId, has_more: Bool) {
  claim before Inbox.hear(_, _, arrival) { last Inbox.now_ms returned arrival.read_ms }

  read_ms = @now_ms()
  age_ms = input_age_ms()
  is_all = not has_more and Net.peek(socket) is :quiet
  @hear(input, Arrival { read_ms, age_ms, is_all })
}

// How long ago the viewer's newest input came. The runtime answers for the newest socket of this
// task, or else of its nearest parent. That's the viewer's, so long as their task opens no other.
fn input_age_ms() -> Size? { runtime.read(:since_received_ms).map(age_ms => Size(age_ms)) }

// Presses the buttons in some input, and holds its other lines.
fn Inbox.hear(edit self, input: [u8], arrival: Arrival) {
  // The picture only stops for a PAUSE, and only carries on for a PLAY, once that has been read.
  // It stops no later than that, or a score could come early.
  claim before Player.pause(_, since_ms, at_ms) {
    last request.parse_button returned some(:pause) and since_ms <= at_ms == arrival.read_ms
  }

  claim before Player.play(_, at_ms) {
    last request.parse_button returned some(:play) and at_ms == arrival.read_ms
  }

  @earliest.note_read(arrival)
  for at, byte in input {
    line = @lines.add(byte) else continue
    match request.parse_button(line) {
      some(:pause) => {
        since_ms = @earliest.pause_ms(arrival, ends_input: at == input.size - 1)
        @player.pause(since_ms, arrival.read_ms)
      }
      some(:play) => {
        if @player.is_paused() { @earliest.note_pause_end(arrival.read_ms) }
        @player.play(arrival.read_ms)
      }
      none => @lines.hold(line)
    }
  }

  if arrival.is_all { @earliest.note_quiet(arrival.read_ms) }
}
