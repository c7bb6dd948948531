// Checks that uploads go through when viewers' cached tags would take the last of the memory. It
// takes about a minute, so the gate leaves it out. README.md says how to run it.
import net
import settings
import tasks
import server/listener
import /test/harness {
  as_publisher, confirm_until_canceled, densest_match_tags, largest_footage, max_connections,
  max_segments, publish, start_server, stop_server, upload_and_delete,
}

// The cache has room for five of these, and README.md only promises two in this much memory.
const match_count = 6

fn main() {
  port = settings.port("PORT") else panic("PORT isn't set")
  publishers_port = net.Port.of(port.number() + 1) else panic("PORT is the last one")
  largest = largest_footage()

  first_server = start_server(port, publishers_port)
  _ = tasks.map_index(match_count, number => as_publisher(publishers_port, camera => {
    publish(edit camera, "m{number}", List.filled_by(max_segments, densest_match_tags), "video")
  }))

  stop_server(first_server)
  server = start_server(port, publishers_port)
  upload_and_delete(publishers_port, largest)

  // Every fan's turn needs tags that have left the cache. None of them may be cut off.
  tasks.cancel_when(
    () => {
      _ = tasks.map_index(max_connections * 7 / 8, number => {
        socket = net.connect("127.0.0.1", port)
        var fan = listener.wrap_outgoing(socket.id(), 60s)
        fan.send("WATCH m{number % match_count} 4294967295\n")
        confirm_until_canceled(edit fan)
      })
    },
    () => {
      for _ in 0..20 {
        _ = tasks.sleep(1s)
        upload_and_delete(publishers_port, largest) catch e { panic("an upload failed: {e}") }
      }
    },
  )

  stop_server(server)
}
