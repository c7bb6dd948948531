// Checks PAUSE and PLAY on the built server, with full-size footage and a memory limit.
import net
import tasks
import server/listener { Connection }
import ./crowds { full_house }
import ./harness {
  as_publisher, ask, connect, expect_line, free_ports, read_line, receive, resume_request, upload,
  upload_and_delete, with_server,
}
import ./samples { full_size_footage }

fn main() {
  ports = free_ports()
  full_size = full_size_footage()

  with_server(ports, () => {
    as_publisher(ports.publishers, camera => {
      ask(edit camera, "OPEN final", "OK 0")
      upload(edit camera, "final 0 3000 0 - 1-0", "video")
      upload(edit camera, "final 1 1000 0 - -", full_size)
      ask(edit camera, "OPEN live", "OK 0")
    })

    pause_in_download(ports.viewers, full_size)
  })

  // A full house keeps pressing, half of it while held up in a full-size download.
  with_server(ports, () => {
    tasks.cancel_when(
      () => tasks.each_index(full_house, number => {
        request = if number % 2 == 0 { resume_request("final", 0, "0") } else { "WATCH live 0" }
        press_until_canceled(ports.viewers, request)
      }),
      () => {
        _ = tasks.sleep(1s)
        for _ in 0..3 {
          upload_and_delete(ports.publishers, full_size) catch e { panic("an upload failed: {e}") }
        }
      },
    )
  })
}

// The whole pause comes while the fan is reading nothing, and still puts off their score.
fn pause_in_download(port: net.Port, footage: [u8]) {
  var client = connect(port)
  edit fan = client.connection
  ask(edit fan, "WATCH final 60000", "JOIN 60000")
  expect_line(edit fan, "PLAN 0")
  began = Clock.monotonic()
  receive(edit fan, 0, "video")
  expect_line(edit fan, "LIVE 1")

  press(edit fan, "PAUSE\n")
  _ = tasks.sleep(2s)
  press(edit fan, "PLAY\n")
  receive(edit fan, 1, footage)
  expect_line(edit fan, "SCORE 0 1-0")

  // It's due in 5 s, less however much longer the PAUSE took to be heard than the PLAY.
  waited = Clock.monotonic() - began
  if waited < 4_500ms { panic("the score came after {waited}") }
}

fn press(edit fan: Connection, lines: Str) {
  fan.send(lines)
  fan.flush()
}

fn press_until_canceled(port: net.Port, request: Str) {
  var client = connect(port)
  edit fan = client.connection
  presses = "PAUSE\nPLAY\n".repeat(1_000)
  {
    fan.send("{request}\n")
    while read_line(edit fan) != "JOIN 0" {}
    while tasks.sleep(20ms) is :woke { press(edit fan, presses) }
  } catch e {
    if not tasks.is_canceled() { panic("a fan was cut off: {e}") }
  }
}
