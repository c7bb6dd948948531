// Checks that a crowd that never lets the viewers' core rest doesn't hold up a newcomer, in 384
// MiB.
import tasks
import ./harness {
  as_publisher, beside_crowd, densest_match_tags, free_ports, publish, with_server,
}
import ./pictures { publish_short_match, watch_short_match }

fn main() {
  ports = free_ports()
  with_server(ports, memory: "384M", () => {
    publish_short_match(ports.publishers)

    // A match of a few thousand segments has its turns on that core, and these last 10 ms each.
    tags = List.filled_by(4_000, index => "10{densest_match_tags(index).trim_prefix("100")}")
    as_publisher(ports.publishers, camera => publish(edit camera, "m0", tags, "video"))
    beside_crowd(ports.viewers, 300, 1, () => {
      _ = tasks.sleep(2s)
      watch_short_match(ports.viewers)
    })
  })
}
