// These tests run the real main on a simulated network, disk and clock.
import server/scenarios { checkpoint, send_sigterm, write_bytes }

with scenarios

const token = "0123456789abcdef0123456789abcdef"

fn with_server(scenario: fn()) {
  scenarios.run(
    main,
    settings: ["PUBLISHERS=studio:{token}", "--listen", "127.0.0.1:8090"],
    scenario,
  )
}

// Sends text on the named connection, which stays open, and returns what arrives within a second.
fn send(connection: Str, text: Str) -> Text {
  write_bytes(connection, text, 1s).bytes().utf8_lossy()
}

fn sign_in(connection: Str) { expect send(connection, "AUTH {token}\n") == "OK\n" }

test "only a client that has sent the token may publish" {
  with_server(() => {
    sign_in("camera")
    reply = write_bytes("stranger", each("OPEN final\n", "AUTH guess\nOPEN final\n"), 1s)
    expect reply.bytes() == "ERR denied\n"
    expect reply.is_closed()
  })
}

test "opening a match twice is harmless" {
  with_server(() => {
    sign_in("camera")
    expect send("camera", "OPEN final\nOPEN final\n") == "OK 0\nOK 0\n"
  })
}

test "a bad line closes the connection, and the lines after it aren't run" {
  with_server(() => {
    reply = write_bytes("stranger", "{each("HELLO", "x".repeat(2_000))}\nOPEN final\n", 1s)
    expect reply.bytes() == "ERR bad\n"
    expect reply.is_closed()
  })
}

test "a shutdown doesn't wait for an idle client" {
  with_server(() => {
    sign_in("camera")
    since = checkpoint()
    send_sigterm()
    expect since.exit_codes() == [0]
    expect checkpoint().at - since.at < 1000
  })
}
