// Checks that uploads go through when viewers' cached tags would take the last of the memory. It
// takes about a minute, so the gate leaves it out. README.md says how to run it.
import tasks
import /test/harness {
  confirm_until_canceled, connect, free_ports, max_connections, publish_copies, upload_and_delete,
  with_server,
}
import /test/samples { full_size_footage, highlights_match }

// The cache has room for five of these, and README.md only promises two in this much memory.
const match_count = 6

fn main() {
  ports = free_ports()
  full_size = full_size_footage()

  with_server(
    ports,
    () => publish_copies(ports.publishers, highlights_match(duration_ms: 100), match_count),
  )

  with_server(ports, () => {
    upload_and_delete(ports.publishers, full_size)

    // Every fan's turn needs tags that have left the cache. None of them may be cut off.
    tasks.cancel_when(
      () => {
        _ = tasks.map_index(max_connections * 7 / 8, number => {
          var fan = connect(ports.viewers)
          fan.connection.send("WATCH m{number % match_count} 4294967295\n")
          confirm_until_canceled(edit fan.connection)
        })
      },
      () => {
        for _ in 0..20 {
          _ = tasks.sleep(1s)
          upload_and_delete(ports.publishers, full_size) catch e { panic("an upload failed: {e}") }
        }
      },
    )
  })
}
