// Checks RESUME on the built server, with the longest histories and a memory limit.
import net
import settings
import server/listener
import ./harness {
  as_publisher, ask, every_other_segment, expect_line, max_segments, publish, receive,
  resume_request, start_server, stop_server,
}

fn main() {
  port = settings.port("PORT") else panic("PORT isn't set")
  server = start_server(port)
  as_publisher(port, camera => {
    publish(edit camera, "plain", List.filled(max_segments, "1000 0 - -"), "video")
  })

  resume_with_most_skips(port)
  stop_server(server)
}

fn resume_with_most_skips(port: net.Port) {
  socket = net.connect("127.0.0.1", port)
  var fan = listener.wrap_outgoing(socket.id(), 60s)
  ask(edit fan, resume_request("plain", every_other_segment()), "JOIN 0")
  for index in 1..49_998 by 2 {
    expect_line(edit fan, "SKIPPED {index} {index} {index * 1_000} {(index + 1) * 1_000}")
  }

  expect_line(edit fan, "LIVE 49999")
  receive(edit fan, 49_999, "video")
  expect_line(edit fan, "END")
}
