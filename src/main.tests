// These tests run the real main on a simulated network, disk and clock.
import tasks
import server/scenarios { checkpoint, power_loss, send_sigterm, set_disk_fault, start, write_bytes }
import ./samples { upload }

with scenarios

const token = "0123456789abcdef0123456789abcdef"

fn with_server(scenario: fn()) {
  scenarios.run(
    main,
    settings: ["PUBLISHERS=studio:{token}", "--listen", "127.0.0.1:8090"],
    scenario,
  )
}

// Sends text on the named connection, which stays open, and returns what arrives within a second.
fn send(connection: Str, text: Str) -> Text {
  write_bytes(connection, text, 1s).bytes().utf8_lossy()
}

fn sign_in(connection: Str) { expect send(connection, "AUTH {token}\n") == "OK\n" }

// Opens the match "final" on the connection "camera", and publishes a segment for each of `tags`.
fn open_match(tags: [Str]) {
  sign_in("camera")
  var requests = "OPEN final\n"
  for index, each_tags in tags { requests.add(upload(index, each_tags)) }
  expect send("camera", requests) == "OK 0\n" + "OK\n".repeat(tags.size)
}

// Asks on a new connection how many segments "final" has.
fn reopen_match() -> Text {
  sign_in("editor")
  send("editor", "OPEN final\n")
}

test "only a client that has sent the token may publish" {
  with_server(() => {
    sign_in("camera")
    request = each("OPEN final\n", "END final\n", upload(0, "1 1 - -"), "AUTH guess\nOPEN final\n")
    reply = write_bytes("stranger", request, 1s)
    expect reply.bytes() == "ERR denied\n"
    expect reply.is_closed()
  })
}

test "opening a match or sending a segment twice is harmless" {
  with_server(() => {
    open_match(["2000 1 - -", "2000 1 0 1-0"])
    expect send("camera", upload(0, "2000 1 - -")) == "OK\n"
    expect reopen_match() == "OK 2\n"
  })
}

test "a segment that fails a check isn't published" {
  (request, reason) = each(
    (upload(1, "2000 1 - -").replace("<video", "<vidEo"), "checksum"),
    (upload(1, "2000 1 1 -"), "needs"),
    (upload(1, "2000 1 0,2 -"), "needs"),
    (upload(2, "2000 1 - -"), "gap"),
    (upload(0, "2000 2 - -"), "conflict"),
    (upload(1, "2000 1 - -").replace("final", "friendly"), "missing"),
  )
  with_server(() => {
    open_match(["2000 1 - -"])
    expect send("camera", request) == "ERR {reason}\n"
    expect reopen_match() == "OK 1\n"
  })
}

test "a match that has ended takes no new segments" {
  with_server(() => {
    open_match(["2000 1 - -"])
    expect send("camera", "END final\nEND final\n") == "OK\nOK\n"
    expect send("camera", each("OPEN final\n", upload(1, "2000 1 - -"))) == "ERR ended\n"
  })
}

test "anyone can list the matches, which shows no scores" {
  with_server(() => {
    expect send("fan", "MATCHES\n") == "OK 0\n"
    open_match(["2000 1 - -", "1500 1 - 1-0"])
    expect send("camera", "OPEN derby\nEND derby\n") == "OK 0\nOK\n"
    expect send("fan", "MATCHES\n") == "OK 2\nderby ended 0 0\nfinal live 2 3500\n"
  })
}

test "when two publishers send different segments for one index, only one succeeds" {
  with_server(() => {
    open_match([])
    for i in 0..2 { sign_in("camera-{i}") }
    replies = simulate(only: [], () => {
      tasks.map_index(2, i => send("camera-{i}", upload(0, "2000 {i} - -")))
    })

    expect replies.sorted() == ["ERR conflict\n", "OK\n"]
  })
}

test "a confirmed segment survives a power failure, and one that can't be saved isn't confirmed" {
  with_server(() => {
    open_match(["2000 1 - -"])
    set_disk_fault(:full)
    expect send("camera", upload(1, "2000 1 - -")) == "ERR down\n"
    set_disk_fault(:ok)
    power_loss()
    start([])
    expect reopen_match() == "OK 1\n"
  })
}

test "a bad line closes the connection, and the lines after it aren't run" {
  with_server(() => {
    reply = write_bytes("stranger", "{each("HELLO", "x".repeat(2_000))}\nOPEN final\n", 1s)
    expect reply.bytes() == "ERR bad\n"
    expect reply.is_closed()
  })
}

test "a shutdown doesn't wait for an idle client" {
  with_server(() => {
    sign_in("camera")
    since = checkpoint()
    send_sigterm()
    expect since.exit_codes() == [0]
    expect checkpoint().at - since.at < 1000
  })
}
