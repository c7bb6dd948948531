// Checks that uploads go through when viewers' cached tags would take the last of the memory. It
// takes about a minute, so the gate leaves it out. README.md says how to run it.
import tasks
import /test/harness {
  as_publisher, confirm_until_canceled, connect, densest_match_tags, free_ports, largest_footage,
  max_connections, max_segments, publish, upload_and_delete, with_server,
}

// The cache has room for five of these, and README.md only promises two in this much memory.
const match_count = 6

fn main() {
  ports = free_ports()
  largest = largest_footage()

  with_server(ports, () => {
    tasks.each_index(match_count, number => as_publisher(ports.publishers, camera => {
      publish(edit camera, "m{number}", List.filled_by(max_segments, densest_match_tags), "video")
    }))
  })

  with_server(ports, () => {
    upload_and_delete(ports.publishers, largest)

    // Every fan's turn needs tags that have left the cache. None of them may be cut off.
    tasks.cancel_when(
      () => {
        _ = tasks.map_index(max_connections * 7 / 8, number => {
          var fan = connect(ports.viewers)
          fan.connection.send("WATCH m{number % match_count} 4294967295\n")
          confirm_until_canceled(edit fan.connection)
        })
      },
      () => {
        for _ in 0..20 {
          _ = tasks.sleep(1s)
          upload_and_delete(ports.publishers, largest) catch e { panic("an upload failed: {e}") }
        }
      },
    )
  })
}
