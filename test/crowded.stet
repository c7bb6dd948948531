// Checks that a crowd on other matches doesn't hold up a newcomer, in 384 MiB.
import tasks
import ./harness {
  as_publisher, ask, beside_crowd, connect, densest_match_tags, free_ports, Ports, publish,
  publish_largest, start_server, stop_server,
}
import ./pictures { publish_short_match, watch_short_match }

fn main() {
  ports = free_ports()
  server = start_server(ports.viewers, ports.publishers, memory: "384M")
  publish_short_match(ports.publishers)
  arrive_at_busy_core(ports)
  publish_largest(ports.publishers, 7)
  beside_crowd(ports.viewers, 320, 7, () => {
    _ = tasks.sleep(5s)
    watch_short_match(ports.viewers)
  })

  stop_server(server)
}

// A match of a few thousand segments has its turns on the viewers' core, and these are so short
// that the core never rests.
fn arrive_at_busy_core(ports: Ports) {
  tags = List.filled_by(4_000, index => "10{densest_match_tags(index).trim_prefix("100")}")
  as_publisher(ports.publishers, camera => publish(edit camera, "m0", tags, "video"))
  beside_crowd(ports.viewers, 300, 1, () => {
    _ = tasks.sleep(2s)
    began = Clock.monotonic()
    var fan = connect(ports.viewers)
    ask(edit fan.connection, "WATCH h 15000", "JOIN 15000")
    if Clock.monotonic() - began > 1s { panic("a newcomer had to wait for the crowd") }
  })

  as_publisher(ports.publishers, camera => ask(edit camera, "DELETE m0", "OK"))
}
