// Checks that the largest uploads go through in 256 MiB, and that a fan doesn't notice them.
import tasks
import ./harness {
  as_publisher, ask, beside_crowd, Client, connect, free_ports, hang_in_upload, keep_uploading,
  largest_footage, max_connections, Ports, publish, publish_largest, token, upload_and_delete,
  with_server,
}
import ./pictures { publish_short_match, watch_short_match }

fn main() {
  ports = free_ports()
  largest = largest_footage()

  with_server(ports, () => {
    upload_beside_hung(ports, largest)
    publish_short_match(ports.publishers)
    publish_largest(ports.publishers, 2)
    beside_crowd(ports.viewers, 210, 2, () => {
      for _ in 0..20 {
        _ = tasks.sleep(200ms)
        upload_and_delete(ports.publishers, largest)
      }
    })
  })

  for count in [4, max_connections / 8] {
    with_server(ports, () => tasks.each_index(count, number => {
      as_publisher(ports.publishers, camera => {
        publish(edit camera, "together-{count}-{number}", ["2000 1 - -"], largest)
      })
    }))
  }

  with_server(ports, () => {
    _ = tasks.all(
      () => watch_short_match(ports.viewers),
      () => tasks.each_index(2, number => {
        _ = tasks.sleep(1s)
        keep_uploading(ports.publishers, "busy-{number}", largest, 11s)
      }),
    )
  })
}

// Four uploads hang. That holds up no other, even for one of their matches.
fn upload_beside_hung(ports: Ports, largest: [u8]) {
  var hung = List<Client>()
  for number in 0..4 {
    var camera = connect(ports.publishers)
    ask(edit camera.connection, "AUTH {token}", "OK")
    ask(edit camera.connection, "OPEN hung-{number}", "OK 0")
    hang_in_upload(edit camera.connection, "hung-{number} 0 2000 1 - -", largest, 15 << 20)
    hung.push(camera)
  }

  began = Clock.monotonic()
  for (name, size) in [("fifth", largest.size), ("sixth", 1_000_000), ("hung-0", largest.size)] {
    as_publisher(ports.publishers, camera => {
      publish(edit camera, name, ["2000 1 - -"], largest[..size])
    })
  }

  if Clock.monotonic() - began > 30s { panic("the uploads waited for those that hang") }
  hung.clear()
}
