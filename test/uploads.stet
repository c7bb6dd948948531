// Checks that full-size uploads go through in 256 MiB, and that a fan doesn't notice them.
import random
import tasks
import server/listener { Connection }
import ./crowds { beside_watching_crowd, full_house }
import ./harness {
  as_publisher, ask, Client, connect, expect_line, free_ports, hang_in_upload, keep_uploading,
  max_connections, Ports, publish, publish_copies, sign_in, upload, upload_and_delete, with_server,
}
import ./pictures { publish_short_match, watch_short_match }
import ./samples { full_size_footage, highlights_match }

fn main() {
  ports = free_ports()
  full_size = full_size_footage()

  with_server(ports, () => {
    upload_beside_hung(ports, full_size)
    publish_short_match(ports.publishers)
    publish_copies(ports.publishers, highlights_match(duration_ms: 2_000), 2)
    beside_watching_crowd(ports.viewers, 210, 2, () => {
      for _ in 0..20 {
        _ = tasks.sleep(200ms)
        upload_and_delete(ports.publishers, full_size)
      }
    })
  })

  for count in [4, max_connections / 8] {
    with_server(ports, () => tasks.each_index(count, number => {
      as_publisher(ports.publishers, camera => {
        publish(edit camera, "together-{count}-{number}", ["2000 1 - -"], full_size)
      })
    }))
  }

  with_server(ports, () => {
    _ = tasks.all(
      () => watch_short_match(ports.viewers),
      () => tasks.each_index(2, number => {
        _ = tasks.sleep(1s)
        keep_uploading(ports.publishers, "busy-{number}", full_size, 11s)
      }),
    )
  })

  with_server(ports, () => fill_both_ports(ports, full_size))
}

// Four uploads hang. That holds up no other, even for one of their matches.
fn upload_beside_hung(ports: Ports, full_size: [u8]) {
  var hung = List<Client>()
  for number in 0..4 {
    var camera = sign_in(ports.publishers)
    ask(edit camera.connection, "OPEN hung-{number}", "OK 0")
    hang_in_upload(edit camera.connection, "hung-{number} 0 2000 1 - -", full_size, 15 << 20)
    hung.push(camera)
  }

  began = Clock.monotonic()
  for (name, size) in [
    ("fifth", full_size.size),
    ("sixth", 1_000_000),
    ("hung-0", full_size.size),
  ] {
    as_publisher(ports.publishers, camera => {
      publish(edit camera, name, ["2000 1 - -"], full_size[..size])
    })
  }

  if Clock.monotonic() - began > 30s { panic("the uploads waited for those that hang") }
  hung.clear()
}

// Every place is taken, by fans who hold as much memory as they can and publishers who each do
// something different. Every request gets its OK, and the last fan gets a steady picture.
fn fill_both_ports(ports: Ports, full_size: [u8]) {
  watching_count = 20
  var strangers = List<Client>()
  for _ in watching_count + 1..full_house {
    var stranger = connect(ports.viewers)
    stranger.connection.send("RESUME".pad_end(256 << 10))
    strangers.push(stranger)
  }

  beside_watching_crowd(ports.viewers, watching_count, 2, () => {
    _ = tasks.all(
      () => watch_short_match(ports.viewers),
      () => tasks.each_index(max_connections / 8, number => {
        as_publisher(ports.publishers, camera => publish_at_random(edit camera, number, full_size))
      }),
    )
  })

  strangers.clear()
}

type Move = upload | upload_twice | upload_slowly | start_afresh | hang

fn publish_at_random(edit camera: Connection, seed: Int, full_size: [u8]) {
  name = "drawn-{seed}"
  end = Clock.monotonic() + 10s
  var rng = random.new(seed), index = 0
  ask(edit camera, "OPEN {name}", "OK 0")
  while tasks.sleep(Duration.from_ms(rng.below(1_000))) is :woke and Clock.monotonic() < end {
    size = if rng.below(3) == 0 { full_size.size } else { 1 + rng.below(1 << (14 + rng.below(11))) }
    heading = "{name} {index} 2000 1 - -"
    index += 1
    match rng.choice(Move.all) else panic("there are moves") {
      :upload => upload(edit camera, heading, full_size[..size])
      :upload_twice => for _ in 0..2 { upload(edit camera, heading, full_size[..size]) }
      :upload_slowly => {
        sent = rng.below(size)
        hang_in_upload(edit camera, heading, full_size[..size], sent)
        _ = tasks.sleep(2s)
        camera.send(full_size[sent..size])
        expect_line(edit camera, "OK")
      }
      :start_afresh => {
        ask(edit camera, "DELETE {name}", "OK")
        ask(edit camera, "OPEN {name}", "OK 0")
        index = 0
      }
      :hang => {
        hang_in_upload(edit camera, heading, full_size[..size], rng.below(size))
        _ = tasks.sleep(end - Clock.monotonic())
      }
    }
  }
}
