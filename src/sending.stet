// Writes a turn's lines and its footage to a viewer's connection. Both go a little at a time, so
// that a viewer who stops reading holds little memory.
import server/listener
import server/store
import ./notices { Notice, part_size }
import ./refusal { Refusal }
import ./segment { Segment }
import ./state { database, MatchId, MatchName }
import ./timelines

// Sends a turn's lines, a part at a time.
pub fn announce(
  edit connection: listener.Connection,
  name: MatchName,
  id: MatchId,
  edit notice: Notice,
) {
  edit part = notice.opening
  edit skips = notice.skips
  for at in 0..notice.plan.size {
    part.add(notices.for_planned(notice.plan, at))
    if part.size >= part_size { send_part(edit connection, edit part) }
  }

  // The timeline is fetched for each part, so that it isn't held while one is sent.
  while not skips.is_written() {
    skips.write(edit part, timelines.latest(name, id) else fail Refusal.missing)
    if part.size >= part_size { send_part(edit connection, edit part) }
  }

  connection.send(part + notice.closing)
}

fn send_part(edit connection: listener.Connection, edit part: Text) {
  connection.send(part)
  connection.flush()  // or parts would pile up while the viewer has sent more than has been read
  part.clear()
}

// A failure here ends the connection with no ERR line, which the viewer would take for video.
pub fn send_footage(
  edit connection: listener.Connection,
  id: MatchId,
  index: Size,
  playing: Segment,
) {
  for number in 0..state.chunk_count(playing) {
    chunk = store.read_state(database.state(), saved => saved.chunk(id, index, number)) catch e {
      Log.line("can't read the footage of segment {index}: {e}")
      fail listener.EndReason.aborted
    }

    connection.send(chunk else fail listener.EndReason.aborted)  // The match has been deleted.
  }
}
