// Takes in a viewer's lines. A busy server reads them late, so a PAUSE counts from the earliest
// that it can have arrived, and a PLAY from when it's read. A score can then be late, but never
// ahead of the picture. Any other line waits until the stream is ready for it.
import net
import runtime
import tasks
import server/listener
import ./attention
import ./earliest { Arrival, Earliest }
import ./lines { Lines }
import ./player { Player }
import ./request { max_line_size }

// A line that follows the request this closely was sent along with it.
const along_ms = 100

pub type Inbox {
  lines: Lines = Lines.new(),
  earliest: Earliest = Earliest.new(),
  is_answered: Bool = false,  // whether the answer to their request has begun
}

pub fn Inbox.new() -> Inbox { Inbox {} }

pub fn Inbox.has_lines(self) -> Bool { @lines.has_waiting() }

pub fn Inbox.take_lines(edit self) -> List<List<u8>?> { @lines.take_waiting() }

// Presses the buttons in some input, and holds its other lines.
fn Inbox.hear(edit self, edit player: Player, input: [u8], arrival: Arrival) {
  // The picture only stops for a PAUSE, and only carries on for a PLAY, once that has been read.
  claim before Player.pause(_, _, at_ms) {
    last request.parse_button returned some(:pause) and at_ms == arrival.read_ms
  }

  claim before Player.play(_, at_ms) {
    last request.parse_button returned some(:play) and at_ms == arrival.read_ms
  }

  @earliest.note_read(arrival)
  for at, byte in input {
    line = @lines.add(byte) else continue
    match request.parse_button(line) {
      some(:pause) => {
        since_ms = @earliest.pause_ms(arrival, ends_input: at == input.size - 1)
        player.pause(since_ms, arrival.read_ms)
      }
      some(:play) => {
        if player.is_paused() { @earliest.note_pause_end(arrival.read_ms) }
        player.play(arrival.read_ms)
      }
      none => @lines.hold(line)
    }
  }

  if arrival.is_all { @earliest.note_quiet(arrival.read_ms) }
}

// Call this just after a read. `has_more` is whether the connection has buffered more.
fn arrival_now(socket: net.ConnId, began: MonotonicTime, has_more: Bool) -> Arrival {
  read_ms = ms_since(began)
  age_ms = runtime.read(:since_received_ms)
  is_all = not has_more and Net.peek(socket) is :quiet
  Arrival { read_ms, age_ms, is_all }
}

// Runs a wait that any input would end. However it ends, none came while the core was free.
pub fn Inbox.wait_for_input<R, E>(edit self, wait: fn() -> R fails E) -> R fails E {
  before = attention.free_time()
  outcome = wait()
  @earliest.note_free_time(max(attention.free_time() - before, 0s))
  outcome
}

// Takes in some of what the connection has already read.
pub fn Inbox.hear_buffered(
  edit self,
  edit player: Player,
  edit connection: listener.Connection,
  began: MonotonicTime,
) {
  input = connection.read_some(max_line_size)
  @hear(edit player, input, arrival_now(connection.socket, began, connection.buffered_size() > 0))
}

// Takes in all that has arrived, and returns a time before which no line is left unheard. But a
// request is answered before what was sent along with it.
pub fn Inbox.hear_all(
  edit self,
  edit player: Player,
  edit connection: listener.Connection,
  began: MonotonicTime,
) -> Int {
  // It reads the clock, and then finds nothing more to read.
  claim if succeeds and old @is_answered {
    last ms_since returned result
      and last Net.read_some returned outcome
      and outcome is :ok(0) | :closed | :broken
  }

  loop {
    invariant if old @is_answered { @is_answered }

    now_ms = ms_since(began)
    if not @is_answered and now_ms - (runtime.read(:since_received_ms) else 0) <= along_ms {
      return now_ms
    }

    if connection.buffered_size() > 0 {
      @hear_buffered(edit player, edit connection, began)
      continue
    }

    // If the viewer has gone, the connection's next read finds that out.
    var input = List<u8>()
    _ = Net.read_some(connection.socket, edit input, max_line_size)
    if input.is_empty() {
      @earliest.note_quiet(now_ms)
      return now_ms
    }

    @hear(edit player, input, arrival_now(connection.socket, began, has_more: false))
    if not tasks.yield_now() { fail listener.EndReason.aborted }
  }
}

// Goes on listening during `work`, which may write to the connection, but mustn't read from it.
// The player's times count from `began`.
pub fn Inbox.listen_during<E>(
  edit self,
  edit player: Player,
  edit connection: listener.Connection,
  began: MonotonicTime,
  work: fn(edit listener.Connection) fails E,
) fails E | listener.EndReason {
  @is_answered = true

  // What the connection has already read comes first.
  while connection.buffered_size() > 0 { @hear_buffered(edit player, edit connection, began) }

  socket = connection.socket
  var heard = (copy self, copy player)
  tasks.cancel_when_with(
    edit heard,
    () => work(edit connection),
    (edit both) => both.0.listen(edit both.1, socket, began),
  )
  (self, player) = take heard
}

// Listens until it's canceled. If the viewer has gone, the connection's next read finds that out.
fn Inbox.listen(edit self, edit player: Player, socket: net.ConnId, began: MonotonicTime) {
  while tasks.yield_now() {
    var input = List<u8>()
    if @wait_for_input(() => Net.read(socket, edit input, max_line_size)) is not :ok(_) { break }
    @hear(edit player, input, arrival_now(socket, began, has_more: false))
  }

  _ = tasks.sleep(forever)
}

pub fn ms_since(began: MonotonicTime) -> Int { (Clock.monotonic() - began).ms() }
