// Takes in a viewer's lines. PAUSE and PLAY count from when they arrive, even while the server is
// held up in sending, or a score could come before the picture had got that far. Any other line
// waits until the stream is ready for it.
import net
import tasks
import server/listener
import ./player { Player }
import ./request { max_line_size }

pub type Inbox {
  partial_line: List<u8> = [],  // what has arrived of the next line
  lines: List<List<u8>?> = [],  // those that are waiting, with none for one that was too long
}

pub fn Inbox.new() -> Inbox { Inbox {} }

pub fn Inbox.has_lines(self) -> Bool { not @lines.is_empty() }

pub fn Inbox.take_lines(edit self) -> List<List<u8>?> { replace(edit @lines, []) }

// A viewer owes one GOT at most, so there's no need to listen beyond a second line.
fn Inbox.is_full(self) -> Bool { @lines.size > 1 }

// Takes in what has arrived. Waiting here for the rest of a line would hold up the stream.
pub fn Inbox.hear(edit self, edit player: Player, input: [u8], now_ms: Int) {
  // The picture only stops for a PAUSE, and only carries on for a PLAY.
  claim before Player.pause(_, at_ms) {
    last request.parse_button returned some(:pause) and at_ms == now_ms
  }

  claim before Player.play(_, at_ms) {
    last request.parse_button returned some(:play) and at_ms == now_ms
  }

  for byte in input {
    if byte == '\n' {
      line = replace(edit @partial_line, [])
      match request.parse_button(line) {
        some(:pause) => player.pause(now_ms)
        some(:play) => player.play(now_ms)
        none => @lines.push(line)
      }
    } else if @partial_line.size < max_line_size {
      @partial_line.push(byte)
    } else {
      @partial_line.clear()
      @lines.push(none)
    }
  }
}

// Goes on listening during `work`, which may write to the connection, but mustn't read from it.
// The player's times count from `began`.
pub fn Inbox.listen_during<E>(
  edit self,
  edit player: Player,
  edit connection: listener.Connection,
  began: MonotonicTime,
  work: fn(edit listener.Connection) fails E,
) fails E {
  // What the connection has already read comes first.
  while connection.buffered_size() > 0 and not @is_full() {
    @hear(edit player, connection.buffered().first_items(max_line_size), ms_since(began))
    connection.skip(max_line_size)
  }

  socket = connection.socket
  var heard = (copy self, copy player)
  tasks.cancel_when_with(
    edit heard,
    () => work(edit connection),
    (edit both) => both.0.listen(edit both.1, socket, began),
  )
  (self, player) = take heard
}

// Listens until it's canceled. If the viewer has gone, the connection's next read finds that out.
fn Inbox.listen(edit self, edit player: Player, socket: net.ConnId, began: MonotonicTime) {
  while not @is_full() and tasks.yield_now() {
    var input = List<u8>()
    if Net.read(socket, edit input, max_line_size) is not :ok(_) { break }
    @hear(edit player, input, ms_since(began))
  }

  _ = tasks.sleep(forever)
}

pub fn ms_since(began: MonotonicTime) -> Int { (Clock.monotonic() - began).ms() }
