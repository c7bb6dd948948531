// Checks that no crowd on the viewers' port of the built server keeps a publisher from theirs.
import net
import tasks
import ./crowds { confirm_until_canceled, full_house, stall, stalled_crowd, upload_beside }
import ./harness {
  as_publisher, ask, Client, connect, expect_line, free_ports, max_connections, max_matches,
  open_most_matches, Ports, publish, read_line, receive, sign_in, upload, upload_and_delete,
  with_server,
}
import ./samples { full_size_footage, highlights_match }

fn main() {
  ports = free_ports()
  full_size = full_size_footage()

  with_server(ports, () => publish_to_full_house(ports, full_size))

  // A crowd makes each request that it may, on the data that makes it cost the most.
  with_server(ports, () => as_publisher(ports.publishers, camera => {
    publish(edit camera, "highlights", highlights_match(duration_ms: 100), "video")
  }))

  for deadline_ms in [60_000, 4_294_967_295] {
    with_server(ports, () => {
      crowd = overfill_port(ports.viewers, "WATCH highlights {deadline_ms}", "JOIN {deadline_ms}")
      upload_beside(crowd, ports.publishers)
    })
  }

  with_server(ports, () => time_upload_in_busy_crowd(ports, full_size))
  with_server(ports, () => {
    as_publisher(ports.publishers, camera => ask(edit camera, "DELETE highlights", "OK"))
    open_most_matches(ports.publishers)
    request = "MATCHES\n".repeat(20) + "MATCHES"
    upload_beside(overfill_port(ports.viewers, request, "OK {max_matches - 1}"), ports.publishers)
  })
}

// Fans take every place on their own port. Publishers still get theirs, and no fan is cut off.
fn publish_to_full_house(ports: Ports, footage: [u8]) {
  as_publisher(ports.publishers, camera => {
    ask(edit camera, "OPEN m", "OK 0")
    upload(edit camera, "m 0 1000 0 - -", "video")
  })

  var fans = fill_port(ports.viewers, "WATCH m 0", "JOIN 0")
  for edit fan in fans {
    expect_line(edit fan.connection, "LIVE 0")
    receive(edit fan.connection, 0, "video")
  }

  var cameras = List.filled_by(max_connections / 8, _ => sign_in(ports.publishers))
  ask(edit cameras[0].connection, "OPEN m", "OK 1")
  upload(edit cameras[0].connection, "m 1 1000 0 - -", footage)
  for edit fan in fans {
    if not read_line(edit fan.connection).starts_with("SEGMENT 1 ") { panic("a fan was cut off") }
  }

  ask(edit cameras[0].connection, "DELETE m", "OK")
}

// A crowd fills the viewers' port, and more hang around it without a word.
fn overfill_port(port: net.Port, request: Str, reply: Str) -> List<Client> {
  var crowd = fill_port(port, request, reply)
  for _ in 0..max_connections { crowd.push(connect(port)) }
  crowd
}

// Fans of the match of highlights confirm every segment, which asks for more planning than a core
// can do. An upload still has to take about as long as usual, or its match would fall behind.
fn time_upload_in_busy_crowd(ports: Ports, footage: [u8]) {
  usual = time_upload(ports.publishers, footage)
  var crowd = fill_port(ports.viewers, "WATCH highlights 4294967295", "JOIN 4294967295")
  tasks.cancel_when(
    () => tasks.each(edit crowd, (_, edit fan) => confirm_until_canceled(edit fan.connection)),
    () => {
      _ = tasks.sleep(1s)
      crowded = time_upload(ports.publishers, footage) catch e { panic("the upload failed: {e}") }
      if crowded > usual * 10 + 1s { panic("an upload of {usual} took {crowded} in a crowd") }
    },
  )
}

fn time_upload(port: net.Port, footage: [u8]) -> Duration {
  began = Clock.monotonic()
  upload_and_delete(port, footage)
  Clock.monotonic() - began
}

// A full house stalls after `reply`, and the next to come has to be turned away.
fn fill_port(port: net.Port, request: Str, reply: Str) -> List<Client> {
  crowd = stalled_crowd(port, full_house, request, reply)
  _ = stall(connect(port), "{request}\n", "ERR busy")
  crowd
}
