// Checks that two busy publishers aren't cut off in a store that has a whole match of real footage.
// It writes several gigabytes, so the gate leaves it out. README.md says how to run it.
import tasks
import /test/harness {
  as_publisher, free_ports, keep_uploading, largest_footage, publish, with_server,
}

fn main() {
  ports = free_ports()
  largest = largest_footage()
  with_server(ports, () => {
    as_publisher(ports.publishers, camera => {
      publish(edit camera, "ordinary", List.filled(2_700, "2000 1 - -"), largest[..1_000_000])
    })

    tasks.each_index(2, number => keep_uploading(ports.publishers, "busy-{number}", largest, 20s))
  })
}
