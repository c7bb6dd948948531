// Checks the built server, for what a simulation can't show: real sockets and time, a real kill, a
// memory limit and the largest sizes. It runs in an empty folder, with the program in PROGRAM and a
// free port in PORT. The next port is free too.
import codec
import exec
import net
import settings
import sha256
import tasks
import server/listener { Connection }

const token = "0123456789abcdef0123456789abcdef"
const max_footage_size = 16 << 20
const max_segments = 50_000
const max_matches = 10_000

const memory_limit = "256M"
const max_connections = 256  // with that much memory
const crowd_size = 250       // on one port, which has to leave room for a publisher

fn main() {
  port = settings.port("PORT") else panic("PORT isn't set")
  publishers_port = net.Port.of(port.number() + 1) else panic("PORT is the last one")
  largest = List.filled_by(max_footage_size, i => u8(i % 251))

  first_server = start_server(port)
  as_publisher(port, camera => publish(edit camera, "largest", ["100 1 - 1-0"], largest))

  // Publishers who work together share their waits for the disk.
  _ = tasks.all(
    () => as_publisher(port, camera => {
      publish(edit camera, "longest", List.filled_by(max_segments, longest_match_tags), "video")
    }),
    () => as_publisher(port, camera => {
      publish(edit camera, "densest", List.filled_by(max_segments, densest_match_tags), "video")
    }),
  )

  _ = exec.stop(first_server, :kill, 10s)

  var server = start_server(port)
  _ = tasks.map_index(10, _ => {
    lines = watch(port, "largest", 0, largest)
    if lines != ["JOIN 0", "LIVE 0", "SCORE 0 1-0", "END"] { panic("the largest gave {lines}") }
  })

  // The two goals and their fouls take 400 ms, and the last segment 100 ms more.
  _ = tasks.map_index(100, _ => {
    began = Clock.monotonic()
    lines = watch(port, "longest", 0, "video").filter(line => not line.starts_with("LATE "))
    if lines.sorted() != longest_match_lines.sorted() { panic("the longest gave {lines}") }
    if Clock.monotonic() - began < 500ms { panic("the segments weren't paced") }
  })

  // A crowd makes each request that needs no token, on the data that makes it cost the most.
  upload_in_crowd(port, largest, "WATCH densest 60000", "JOIN 60000")
  upload_in_crowd(port, largest, "WATCH densest 4294967295", "JOIN 4294967295")

  stop_server(server)
  server = start_server(port, publishers_port)
  publish_to_full_house(port, publishers_port, largest)
  upload_beside_crowd(port, publishers_port, largest, "WATCH densest 60000", "JOIN 60000")
  upload_beside_crowd(port, publishers_port, largest, "WATCH densest 4294967295", "JOIN 4294967295")
  upload_beside_busy_crowd(port, publishers_port, largest)

  stop_server(server)
  server = start_server(port)
  as_publisher(port, camera => {
    for name in ["largest", "longest", "densest"] { ask(edit camera, "DELETE {name}", "OK") }
    ask(edit camera, "MATCHES", "OK 0")
  })

  // This leaves room for one more match.
  _ = tasks.map_index(20, first => as_publisher(port, camera => {
    for number in first..max_matches - 1 by 20 {
      ask(edit camera, "OPEN {number.zero_pad(64)}", "OK 0")
    }
  }))

  listings = "MATCHES\n".repeat(20) + "MATCHES"
  upload_in_crowd(port, largest, listings, "OK {max_matches - 1}")

  stop_server(server)
  server = start_server(port, publishers_port)
  upload_beside_crowd(port, publishers_port, largest, listings, "OK {max_matches - 1}")
  stop_server(server)
}

// Fans take every place on their own port. Publishers still get theirs, and no fan is cut off.
fn publish_to_full_house(port: net.Port, publishers_port: net.Port, footage: [u8]) {
  as_publisher(publishers_port, camera => {
    ask(edit camera, "OPEN m", "OK 0")
    upload(edit camera, "m 0 1000 0 - -", "video")
  })

  var fans = fill_port(port, "WATCH m 0", "JOIN 0")
  for edit fan in fans {
    if read_line(edit fan.connection) != "LIVE 0" { panic("a fan isn't live") }
    receive(edit fan.connection, 0, "video")
  }

  var cameras = List<Client>()
  for _ in 0..max_connections / 8 {
    var camera = connect(publishers_port)
    ask(edit camera.connection, "AUTH {token}", "OK")
    cameras.push(camera)
  }

  ask(edit cameras[0].connection, "OPEN m", "OK 1")
  upload(edit cameras[0].connection, "m 1 1000 0 - -", footage)
  for edit fan in fans {
    if not read_line(edit fan.connection).starts_with("SEGMENT 1 ") { panic("a fan was cut off") }
  }

  ask(edit cameras[0].connection, "DELETE m", "OK")
}

// A crowd fills the viewers' port, and more hang around it without a word.
fn upload_beside_crowd(
  port: net.Port,
  publishers_port: net.Port,
  footage: [u8],
  request: Str,
  reply: Str,
) {
  var crowd = fill_port(port, request, reply)
  for _ in 0..max_connections { crowd.push(connect(port)) }
  upload_and_delete(publishers_port, footage)
  crowd.clear()
}

// Fans of the densest match confirm every segment, which asks for more planning than a core can do.
// An upload still has to take about as long as usual, or its match would fall behind.
fn upload_beside_busy_crowd(port: net.Port, publishers_port: net.Port, footage: [u8]) {
  usual = time_upload(publishers_port, footage)
  var crowd = fill_port(port, "WATCH densest 4294967295", "JOIN 4294967295")
  tasks.cancel_when(
    () => tasks.each(edit crowd, (_, edit fan) => confirm_until_canceled(edit fan.connection)),
    () => {
      _ = tasks.sleep(1s)
      crowded = time_upload(publishers_port, footage) catch e { panic("the upload failed: {e}") }
      if crowded > usual * 10 + 1s { panic("an upload of {usual} took {crowded} in a crowd") }
    },
  )
}

fn time_upload(port: net.Port, footage: [u8]) -> Duration {
  began = Clock.monotonic()
  upload_and_delete(port, footage)
  Clock.monotonic() - began
}

fn confirm_until_canceled(edit fan: Connection) {
  {
    loop {
      if fan.read_line(1 << 20).utf8_lossy().words().list() is ["SEGMENT", index, ..] {
        _ = fan.read_exact("video".size)
        fan.send("GOT {index}\n")
      }
    }
  } catch e {
    if not tasks.is_canceled() { panic("a fan was cut off: {e}") }
  }
}

// Clients send `request` until one is turned away. The rest stop reading after `reply`.
fn fill_port(port: net.Port, request: Str, reply: Str) -> List<Client> {
  var crowd = List<Client>()
  loop {
    var stranger = connect(port)
    stranger.connection.send("{request}\n")
    line = read_line(edit stranger.connection)
    if line == "ERR busy" { break }
    if line != reply { panic("expected {reply}, but got {line}") }
    crowd.push(stranger)
  }

  if crowd.size != max_connections * 7 / 8 { panic("{crowd.size} viewers were let in") }
  crowd
}

// A crowd sends `request`, and stops reading after `reply`. None of them may be turned away, and a
// publisher must still be able to upload the footage.
fn upload_in_crowd(port: net.Port, footage: [u8], request: Str, reply: Str) {
  var crowd = List<net.Conn>()
  for _ in 0..crowd_size {
    socket = net.connect("127.0.0.1", port)
    var stranger = listener.wrap_outgoing(socket.id(), 60s)
    ask(edit stranger, request, reply)
    crowd.push(socket)
  }

  upload_and_delete(port, footage)
  crowd.clear()
}

fn upload_and_delete(port: net.Port, footage: [u8]) {
  as_publisher(port, camera => {
    publish(edit camera, "crowded", ["100 1 - -"], footage)
    ask(edit camera, "DELETE crowded", "OK")
  })
}

fn longest_match_tags(index: Int) -> Text {
  match index {
    20_000 => "100 0 19990 1-0"
    40_000 => "100 0 39999 1-1"
    else => "100 {index % 9} - -"
  }
}

// Every other segment is a highlight with the most needs, which also makes the longest PLAN.
fn densest_match_tags(index: Int) -> Text {
  if index % 2 == 1 { return "100 0 - -" }
  needs = List.filled_by(min(32, index / 2), back => "{index - 2 * (back + 1)}")
  "100 1 {if needs.is_empty() { "-" } else { needs.join(",") }} -"
}

const longest_match_lines: List<Text> = [
  "PLAN 19990,20000,39999-40000",
  "SCORE 20000 1-0",
  "SKIPPED 0 19989 0 1999000",
  "SKIPPED 19991 19999 1999100 2000000",
  "SKIPPED 20001 39998 2000100 3999900",
  "SKIPPED 40001 49998 4000100 4999900",
  "LIVE 49999",
  "SCORE 40000 1-1",
  "END",
]

fn start_server(port: net.Port, publishers_port: net.Port? = none) -> exec.Child {
  program = Env.get("PROGRAM") else panic("PROGRAM isn't set")
  var arguments: List<Text> = ["--listen", "127.0.0.1:{port}"]
  if publishers_port is some(other) { arguments.append(["--publish", "127.0.0.1:{other}"]) }
  command = exec.any_program(program, arguments)
  publishers = exec.Variable { name: "PUBLISHERS", value: "studio:{token}" }
  memory = exec.Variable { name: "STET_MEMORY", value: memory_limit }
  how = exec.Start { output: :pipe, error: :inherit, env: [publishers, memory] }
  :started(server) = exec.start(command, how) else panic("the server didn't start")
  var output = Exec.stream(server, :output) else panic("the server has no output")
  var printed = List<u8>()
  while printed.count(byte => byte == '\n') < arguments.size / 2 {
    printed.extend(output.next() else panic("the server didn't listen"))
  }

  server
}

fn stop_server(take server: exec.Child) {
  if exec.stop(server, :term, 10s) is not :exited(0) { panic("the server didn't stop cleanly") }
}

// The connection is open for as long as its socket is kept.
data Client { socket: net.Conn, connection: Connection }

fn connect(port: net.Port) -> Client {
  socket = net.connect("127.0.0.1", port)
  connection = listener.wrap_outgoing(socket.id(), 60s)
  Client { socket, connection }
}

fn read_line(edit connection: Connection) -> Text { connection.read_line(1_024).utf8_lossy() }

fn ask(edit connection: Connection, request: Str, expected: Str) {
  connection.send("{request}\n")
  reply = read_line(edit connection)
  if reply != expected { panic("expected {expected}, but got {reply}") }
}

fn as_publisher(port: net.Port, work: fn(edit Connection) fails listener.EndReason) {
  socket = net.connect("127.0.0.1", port)
  var camera = listener.wrap_outgoing(socket.id(), 60s)
  ask(edit camera, "AUTH {token}", "OK")
  work(edit camera)
}

// Publishes a whole match, in which every segment has the same footage.
fn publish(edit camera: Connection, name: Str, tags: [Text], footage: [u8]) {
  ask(edit camera, "OPEN {name}", "OK 0")
  for index, each_tags in tags { upload(edit camera, "{name} {index} {each_tags}", footage) }
  ask(edit camera, "END {name}", "OK")
}

// `heading` is the match, the index and the tags.
fn upload(edit camera: Connection, heading: Str, footage: [u8]) {
  checksum = codec.hex(sha256.sha256(footage))
  camera.send(concat(["SEGMENT {heading} {footage.size} {checksum}\n", footage]))
  if read_line(edit camera) != "OK" { panic("segment {heading} was refused") }
}

fn receive(edit fan: Connection, index: Int, footage: [u8]) {
  line = read_line(edit fan)
  if not line.starts_with("SEGMENT {index} ") { panic("expected segment {index}, but got {line}") }
  if fan.read_exact(footage.size) != footage { panic("segment {index} isn't what was sent") }
  fan.send("GOT {index}\n")
  fan.flush()
}

// Watches to the end, checks each segment's footage, and returns the other lines.
fn watch(port: net.Port, name: Str, deadline_ms: Int, footage: [u8]) -> List<Text> {
  socket = net.connect("127.0.0.1", port)
  var fan = listener.wrap_outgoing(socket.id(), 60s), lines = List<Text>()
  fan.send("WATCH {name} {deadline_ms}\n")
  while lines.last() != "END" {
    line = read_line(edit fan)
    if line.words().list() is ["SEGMENT", index, ..] {
      if fan.read_exact(footage.size) != footage { panic("segment {index} isn't what was sent") }
      fan.send("GOT {index}\n")
    } else {
      lines.push(line)
    }
  }

  lines
}
