// Checks that damage to one match's saved footage doesn't stop another from being deleted.
import io
import random
import tasks
import ./harness {
  as_publisher, ask, free_ports, Ports, publish, read_line, try_upload, upload, with_server,
}
import ./samples { full_size_footage }

const segment_size = 2 << 20

fn main() {
  ports = free_ports()
  delete_after_damage(ports)
  for seed in 0..6 {
    io.remove_tree("data")
    damage_at_random(ports, seed)
  }
}

fn delete_after_damage(ports: Ports) {
  with_server(ports, () => as_publisher(ports.publishers, camera => {
    ask(edit camera, "OPEN p", "OK 0")
    for index in 0..60 {
      upload(edit camera, "p {index} 2000 1 - -", footage_of(index))
    }

    publish(edit camera, "other", ["2000 1 - -"], "video")
  }))

  (file, at) = damage(footage_of(3)[100_000..])
  with_server(ports, () => {
    as_publisher(ports.publishers, camera => {
      camera.send("DELETE p\n")
      reply = read_line(edit camera)
      if reply != "OK" and reply != "ERR down" { panic("DELETE p got {reply}") }
    })

    delete(ports, ["other", "nosuch"])
    as_publisher(ports.publishers, camera => ask(edit camera, "MATCHES", "OK 0"))
  })

  with_server(ports, () => delete(ports, ["other", "nosuch"]))

  // Once the file is sound again, any DELETE frees what was left.
  flip(file, at)
  with_server(ports, () => {
    delete(ports, ["nosuch"])
    began = Clock.monotonic()
    while (io.list_names("data/store") catch e { panic("{e}") }).has(file) {
      if Clock.monotonic() - began > 30s { panic("the damaged match's space wasn't freed") }
      _ = tasks.sleep(100ms)
    }
  })
}

// Wherever damage falls, even in a block that two matches share, each can be deleted, in any order.
// An upload gets an answer, though the store may refuse it.
fn damage_at_random(ports: Ports, seed: Int) {
  var rng = random.new(seed), names: List<Str> = ["a", "b", "c", "d"]
  var footages = List<List<u8>>()
  with_server(ports, () => as_publisher(ports.publishers, camera => {
    // The server won't start if a block of the store's own rows is damaged, so keep those apart.
    publish(edit camera, "spacer", ["2000 1 - -"], footage_of(-1))
    for name in names {
      ask(edit camera, "OPEN {name}", "OK 0")
      for index in 0..1 + rng.below(3) {
        footage = copy footage_of(rng.below(1 << 30))[..64 + rng.below(32 << (5 * rng.below(4)))]
        upload(edit camera, "{name} {index} 2000 1 - -", footage)
        footages.push(footage)
      }
    }

    // The store keeps its latest writes in its journal, and this pushes them out.
    publish(edit camera, "filler", List.filled(3, "2000 1 - -"), full_size_footage())
  }))

  rng.shuffle(edit footages)
  for footage in footages[..2] { _ = damage(footage[rng.below(32)..]) }

  rng.shuffle(edit names)
  with_server(ports, () => {
    for name in names {
      delete(ports, [name, "nosuch"])
      as_publisher(ports.publishers, camera => {
        ask(edit camera, "OPEN {name}", "OK 0")
        reply = try_upload(edit camera, "{name} 0 2000 1 - -", "video")
        if reply != "OK" and reply != "ERR down" { panic("an upload got {reply}") }
      })
    }
  })
}

fn delete(ports: Ports, names: [Str]) {
  for name in names {
    as_publisher(ports.publishers, camera => ask(edit camera, "DELETE {name}", "OK"))
  }
}

// This is random, since the store would compress a pattern, and then it couldn't be found on disk.
fn footage_of(seed: Int) -> List<u8> {
  var rng = random.new(seed)
  List.filled_by(segment_size, _ => u8(rng.below(256)))
}

// Flips a bit of this footage's first byte in the store's files, and returns where that is.
fn damage(footage: [u8]) -> (Text, Int) {
  for file in io.list_names("data/store").filter(file => file.ends_with(".table")) {
    at = io.read("data/store/{file}").find_bytes(footage[..32]) else continue
    flip(file, at)
    return (file, at)
  }

  panic("the footage isn't in a table's file")
}

fn flip(file: Str, at: Int) {
  var contents = io.read("data/store/{file}")
  contents[at] ^= 1
  io.save("data/store/{file}", contents)
}
