// Checks that a crowd on seven of the largest matches doesn't hold up a newcomer, in 384 MiB. It
// takes about a minute, so the gate leaves it out. README.md says how to run it.
import tasks
import /test/harness { beside_crowd, free_ports, publish_largest, with_server }
import /test/pictures { publish_short_match, watch_short_match }

fn main() {
  ports = free_ports()
  with_server(ports, memory: "384M", () => {
    publish_short_match(ports.publishers)
    publish_largest(ports.publishers, 7)
    beside_crowd(ports.viewers, 320, 7, () => {
      _ = tasks.sleep(5s)
      watch_short_match(ports.viewers)
    })
  })
}
