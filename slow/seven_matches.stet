// Checks that a crowd on seven matches of 50,000 segments doesn't hold up a newcomer, in 384 MiB.
// It takes about a minute, so the gate leaves it out. README.md says how to run it.
import tasks
import /test/crowds { beside_watching_crowd }
import /test/harness { free_ports, publish_copies, with_server }
import /test/pictures { publish_short_match, watch_short_match }
import /test/samples { highlights_match }

fn main() {
  ports = free_ports()
  with_server(ports, memory: "384M", () => {
    publish_short_match(ports.publishers)
    publish_copies(ports.publishers, highlights_match(duration_ms: 2_000), 7)
    beside_watching_crowd(ports.viewers, 320, 7, () => {
      _ = tasks.sleep(5s)
      watch_short_match(ports.viewers)
    })
  })
}
