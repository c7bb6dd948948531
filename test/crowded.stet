// Checks that a crowd that never lets the viewers' core rest doesn't hold up a newcomer, in 384
// MiB.
import tasks
import ./crowds { beside_watching_crowd }
import ./harness { free_ports, publish_copies, with_server }
import ./pictures { publish_short_match, watch_short_match }
import ./samples { highlights_match }

fn main() {
  ports = free_ports()
  with_server(ports, memory: "384M", () => {
    publish_short_match(ports.publishers)

    // A match of a few thousand segments has its turns on that core.
    publish_copies(ports.publishers, highlights_match(duration_ms: 10, segment_count: 4_000), 1)
    beside_watching_crowd(ports.viewers, 300, 1, () => {
      _ = tasks.sleep(2s)
      watch_short_match(ports.viewers)
    })
  })
}
