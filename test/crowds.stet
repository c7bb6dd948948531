// Crowds of fans, who either stop reading or keep watching.
import error
import net
import tasks
import server/listener { Connection }
import ./harness { Client, connect, expect_line, max_connections, upload_and_delete }
import ./samples { full_size_footage }

// Every place on the viewers' port, if publishers have their own.
pub const full_house = max_connections * 7 / 8

// The fan sends `input`, and stops reading after `reply`.
pub fn stall(take fan: Client, input: Str, reply: Str) -> Client {
  fan.connection.send(input)
  expect_line(edit fan.connection, reply)
  fan
}

// Fans come one at a time and stall. None of them may be turned away.
pub fn stalled_crowd(port: net.Port, size: Size, request: Str, reply: Str) -> List<Client> {
  List.filled_by(size, _ => stall(connect(port), "{request}\n", reply))
}

// Full-size uploads have to go through. The crowd is passed so that it stays connected meanwhile.
pub fn upload_beside(_crowd: [Client], port: net.Port, upload_count: Size = 1) {
  footage = full_size_footage()
  for _ in 0..upload_count { upload_and_delete(port, footage) }
}

// Runs `work` while a crowd watches the first `match_count` of `publish_copies`, spread evenly.
// None of them may be cut off.
pub fn beside_watching_crowd(
  port: net.Port,
  size: Size,
  match_count: Size,
  deadline_ms: Int = 600_000,
  work: fn() fails listener.EndReason | error.Error,
) {
  tasks.cancel_when(work, () => tasks.each_index(size, number => {
    var fan = connect(port) catch e { panic("a fan can't connect: {e}") }
    fan.connection.send("WATCH m{number % match_count} {deadline_ms}\n") catch e { panic("{e}") }
    confirm_until_canceled(edit fan.connection)
  }))
}

// Confirms each segment of a match whose footage is "video".
pub fn confirm_until_canceled(edit fan: Connection) {
  {
    loop {
      if fan.read_line(1 << 20).utf8_lossy().words().list() is ["SEGMENT", index, ..] {
        _ = fan.read_exact("video".size)
        fan.send("GOT {index}\n")
      }
    }
  } catch e {
    if not tasks.is_canceled() { panic("a fan was cut off: {e}") }
  }
}
