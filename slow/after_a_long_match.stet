// Checks that two busy publishers aren't cut off in a store that has a whole match of real footage.
// It writes several gigabytes, so the gate leaves it out. README.md says how to run it.
import tasks
import /test/harness { as_publisher, free_ports, keep_uploading, publish, with_server }
import /test/samples { full_size_footage }

fn main() {
  ports = free_ports()
  full_size = full_size_footage()
  with_server(ports, () => {
    as_publisher(ports.publishers, camera => {
      publish(edit camera, "ordinary", List.filled(2_700, "2000 1 - -"), full_size[..1_000_000])
    })

    tasks.each_index(2, number => keep_uploading(ports.publishers, "busy-{number}", full_size, 20s))
  })
}
