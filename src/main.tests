// These tests run the real main on a simulated network, disk and clock.
import server/scenarios { checkpoint, send_sigterm, write_bytes }

with scenarios

fn with_server(scenario: fn()) {
  scenarios.run(main, settings: ["--listen", "127.0.0.1:8090"], scenario)
}

// Sends text on the named connection, which stays open, and returns what arrives within a second.
fn send(connection: Str, text: Str) -> Text {
  write_bytes(connection, text, 1s).bytes().utf8_lossy()
}

test "opening a match twice is harmless" {
  with_server(() => {
    expect send("camera", "OPEN final\nOPEN final\n") == "OK 0\nOK 0\n"
  })
}

test "a bad line closes the connection, and the lines after it aren't run" {
  with_server(() => {
    reply = write_bytes("stranger", "{each("HELLO", "x".repeat(2_000))}\nOPEN final\n", 1s)
    expect reply.bytes() == "ERR bad\n"
    expect reply.is_closed()
  })
}

test "a shutdown doesn't wait for an idle client" {
  with_server(() => {
    expect send("camera", "OPEN final\n") == "OK 0\n"
    since = checkpoint()
    send_sigterm()
    expect since.exit_codes() == [0]
    expect checkpoint().at - since.at < 1000
  })
}
