// Checks that uploads go through when viewers' cached tags would take the last of the memory. It
// takes about a minute, so the gate leaves it out. README.md says how to run it.
import tasks
import /test/crowds { beside_watching_crowd, full_house }
import /test/harness { free_ports, publish_copies, upload_and_delete, with_server }
import /test/samples { full_size_footage, highlights_match }

// The cache has room for five of these, and README.md only promises two in this much memory.
const match_count = 6

fn main() {
  ports = free_ports()
  full_size = full_size_footage()
  tags = highlights_match(duration_ms: 100)

  with_server(ports, () => publish_copies(ports.publishers, tags, match_count))
  with_server(ports, () => {
    upload_and_delete(ports.publishers, full_size)

    // Every fan's turn needs tags that have left the cache.
    beside_watching_crowd(
      ports.viewers,
      full_house,
      match_count,
      deadline_ms: 4_294_967_295,
      () => {
        for _ in 0..20 {
          _ = tasks.sleep(1s)
          upload_and_delete(ports.publishers, full_size)
        }
      },
    )
  })
}
