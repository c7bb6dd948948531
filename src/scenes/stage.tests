// What the scenes share. A scene runs the real main on a simulated network, disk and clock.
import server/scenarios { connect_to, write_bytes }
import /src/main
import /src/state
import /src/samples { checksum, footage_of, upload }

pub const token = "0123456789abcdef0123456789abcdef"

pub fn with_server(scenario: fn()) {
  scenarios.run(
    main.main,
    settings: ["PUBLISHERS=studio:{token}", "--listen", "127.0.0.1:8090"],
    scenario,
  )
}

// The connections "camera" and "editor" go to the publishers' port, and all others to the viewers'.
pub fn with_two_ports(scenario: fn()) {
  scenarios.run(
    main.main,
    settings: [
      "PUBLISHERS=studio:{token}",
      "--listen",
      "127.0.0.1:8090",
      "--publish",
      "127.0.0.1:9001",
    ],
    () => {
      for connection in ["camera", "editor"] { connect_to(connection, 9001) }
      scenario()
    },
  )
}

// Sends text on the named connection, which stays open, and returns what arrives within a second.
pub fn send(connection: Str, text: Str) -> Text {
  write_bytes(connection, text, 1s).bytes().utf8_lossy()
}

// Sends text as the fan, and returns what arrives next, however long that takes.
pub fn fan_sends(text: Str) -> Text { write_bytes("fan", text, 10m).bytes().utf8_lossy() }

pub fn sign_in(connection: Str) { expect send(connection, "AUTH {token}\n") == "OK\n" }

// Opens the match "final" on the connection "camera", and publishes a segment for each of `tags`.
pub fn open_match(tags: [Str]) {
  sign_in("camera")
  var requests = "OPEN final\n"
  for index, each_tags in tags { requests.add(upload(index, each_tags)) }
  expect write_bytes("camera", requests, 1m).bytes().utf8_lossy()
    == "OK 0\n" + "OK\n".repeat(tags.size)
}

// Asks on a new connection how many segments "final" has.
pub fn reopen_match() -> Text {
  sign_in("editor")
  send("editor", "OPEN final\n")
}

// The request of a fan who sends the checksum of the segment `last`.
pub fn resume(deadline_ms: Int, watched: Str, last: Int) -> Text {
  "RESUME final {deadline_ms} {watched} {checksum(footage_of(last))}\n"
}

// Footage that's saved in two batches.
pub fn large_footage(fill: Str) -> Text { fill.repeat(state.batch_size + 1) }

pub fn send_large(connection: Str, video: Str) -> Text {
  write_bytes(connection, upload(0, "10000 1 - -", video), 10m).bytes().utf8_lossy()
}

pub fn seconds_since(moment: MonotonicTime) -> Int { (Clock.monotonic() - moment).seconds() }
