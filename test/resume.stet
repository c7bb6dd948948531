// Checks RESUME on the built server, with the longest histories and a memory limit.
import net
import sockets { Sockets }
import tasks
import server/listener
import ./crowds { full_house, stall, upload_beside }
import ./harness {
  as_publisher, ask, Client, client_on, connect, expect_line, free_ports, publish, read_line,
  receive, resume_request, with_server,
}
import ./samples { every_other_segment, highlights_match, max_segments }

const max_resume_size = 256 << 10

fn main() {
  ports = free_ports()

  with_server(ports, () => {
    _ = tasks.all(
      () => as_publisher(ports.publishers, camera => {
        publish(edit camera, "plain", List.filled(max_segments, "1000 0 - -"), "video")
      }),
      () => as_publisher(ports.publishers, camera => {
        publish(edit camera, "highlights", highlights_match(duration_ms: 100), "video")
      }),
    )

    resume_with_most_skips(ports.viewers)
  })

  // A full house stops reading in the longest plan.
  longest_plan = "PLAN {every_other_segment().trim_prefix("0,")}"
  with_server(ports, () => {
    request = "{resume_request("highlights", 4_294_967_295, "0")}\n"
    var crowd = narrow_crowd(ports.viewers, request, "JOIN 4294967295")
    upload_beside(crowd, ports.publishers, upload_count: 3)
    for edit fan in crowd {
      if fan.connection.read_line(1 << 20) != longest_plan { panic("a fan got the wrong plan") }
    }
  })

  // Another never ends the longest line.
  with_server(ports, () => {
    crowd = narrow_crowd(ports.viewers, "MATCHES\n{"RESUME".pad_end(max_resume_size)}", "OK 2")
    upload_beside(crowd, ports.publishers, upload_count: 3)
  })

  // The last sends the longest line and more behind it, and stops reading in the longest list.
  with_server(ports, () => {
    longest_line = resume_request("plain", 0, every_other_segment()).pad_end(max_resume_size)
    request = "{longest_line}\n{"GOT 49999\n".repeat(6_000)}"
    var crowd = narrow_crowd(ports.viewers, request, "JOIN 0")
    upload_beside(crowd, ports.publishers, upload_count: 3)
    as_publisher(ports.publishers, camera => ask(edit camera, "DELETE plain", "OK"))
    for edit fan in crowd { read_until_missing(edit fan.connection) }
  })
}

fn skipped_line(index: Int) -> Text {
  "SKIPPED {index} {index} {index * 1_000} {(index + 1) * 1_000}"
}

fn resume_with_most_skips(port: net.Port) {
  var client = connect(port)
  edit fan = client.connection
  ask(edit fan, resume_request("plain", 0, every_other_segment()), "JOIN 0")
  for index in 1..49_998 by 2 { expect_line(edit fan, skipped_line(index)) }

  expect_line(edit fan, "LIVE 49999")
  receive(edit fan, 49_999, "video")
  expect_line(edit fan, "END")
}

// A fan whose match is deleted partway through their list gets whole lines, and then the reason.
fn read_until_missing(edit fan: listener.Connection) {
  for index in 1..49_998 by 2 {
    line = read_line(edit fan)
    if line == "ERR missing" { return }
    if line != skipped_line(index) { panic("expected to skip {index}, but got {line}") }
  }

  panic("the server wasn't held up in the list")
}

// A full house comes all at once, and stalls after `reply`.
fn narrow_crowd(port: net.Port, input: Str, reply: Str) -> List<Client> {
  tasks.map_index(full_house, _ => stall(connect_narrowly(port), input, reply))
}

// With the usual buffers, the system would take all of a reply off the server's hands.
fn connect_narrowly(port: net.Port) -> Client {
  :ok(socket) = Sockets.open(:ipv4) else panic("there's no socket")
  :done =
    Sockets.set_option(socket, :receive_buffer, :number(2_048)) else panic("can't set the buffer")
  :done =
    Sockets.set_option(socket, :segment_size, :number(536)) else panic("can't set the packet size")
  :connected = Sockets.connect(socket, "127.0.0.1", port) else panic("can't connect")
  client_on(socket)
}
