// What the scripts share, to start the built server and talk to it. A script runs in an empty
// folder, with the program in PROGRAM and the first of a few free ports in PORT.
import codec
import error
import exec
import net
import sha256
import tasks
import server/listener { Connection }

pub const token = "0123456789abcdef0123456789abcdef"
const max_footage_size = 16 << 20
pub const max_segments = 50_000
pub const max_matches = 10_000

const memory_limit = "256M"
pub const max_connections = 256  // with that much memory

pub data Ports { viewers: net.Port, publishers: net.Port }

// The connection is open for as long as its socket is kept.
pub data Client { socket: net.Conn, connection: Connection }

pub fn largest_footage() -> List<u8> { List.filled_by(max_footage_size, i => u8(i % 251)) }

// Every other segment is a highlight with the most needs, which also makes the longest PLAN.
pub fn densest_match_tags(index: Int) -> Text {
  if index % 2 == 1 { return "100 0 - -" }
  needs = List.filled_by(min(32, index / 2), back => "{index - 2 * (back + 1)}")
  "100 1 {if needs.is_empty() { "-" } else { needs.join(",") }} -"
}

// The history that makes the longest list of skips.
pub fn every_other_segment() -> Text { List.filled_by(max_segments / 2, i => "{2 * i}").join(",") }

// Resumes a match whose footage is "video".
pub fn resume_request(name: Str, deadline_ms: Int, watched: Str) -> Text {
  "RESUME {name} {deadline_ms} {watched} {codec.hex(sha256.sha256("video"))}"
}

pub fn start_server(port: net.Port, publishers_port: net.Port? = none) -> exec.Child {
  program = Env.get("PROGRAM") else panic("PROGRAM isn't set")
  var arguments: List<Text> = ["--listen", "127.0.0.1:{port}"]
  if publishers_port is some(other) { arguments.append(["--publish", "127.0.0.1:{other}"]) }
  command = exec.any_program(program, arguments)
  publishers = exec.Variable { name: "PUBLISHERS", value: "studio:{token}" }
  memory = exec.Variable { name: "STET_MEMORY", value: memory_limit }
  how = exec.Start { output: :pipe, error: :inherit, env: [publishers, memory] }
  :started(server) = exec.start(command, how) else panic("the server didn't start")
  var output = Exec.stream(server, :output) else panic("the server has no output")
  var printed = List<u8>()
  while printed.count(byte => byte == '\n') < arguments.size / 2 {
    printed.extend(output.next() else panic("the server didn't listen"))
  }

  server
}

pub fn stop_server(take server: exec.Child) {
  if exec.stop(server, :term, 10s) is not :exited(0) { panic("the server didn't stop cleanly") }
}

// Each crowd gets a new process, so that the last one doesn't still hold places. The data stays.
pub fn with_server(ports: Ports, work: fn() fails listener.EndReason | error.Error) {
  server = start_server(ports.viewers, ports.publishers)
  work()
  stop_server(server)
}

pub fn read_line(edit connection: Connection) -> Text { connection.read_line(1_024).utf8_lossy() }

pub fn ask(edit connection: Connection, request: Str, expected: Str) {
  connection.send("{request}\n")
  expect_line(edit connection, expected)
}

pub fn expect_line(edit connection: Connection, expected: Str) {
  reply = read_line(edit connection)
  if reply != expected { panic("expected {expected}, but got {reply}") }
}

pub fn as_publisher(port: net.Port, work: fn(edit Connection) fails listener.EndReason) {
  socket = net.connect("127.0.0.1", port)
  var camera = listener.wrap_outgoing(socket.id(), 60s)
  ask(edit camera, "AUTH {token}", "OK")
  work(edit camera)
}

// Publishes a whole match, in which every segment has the same footage.
pub fn publish(edit camera: Connection, name: Str, tags: [Text], footage: [u8]) {
  ask(edit camera, "OPEN {name}", "OK 0")
  for index, each_tags in tags { upload(edit camera, "{name} {index} {each_tags}", footage) }
  ask(edit camera, "END {name}", "OK")
}

// `heading` is the match, the index and the tags.
pub fn upload(edit camera: Connection, heading: Str, footage: [u8]) {
  checksum = codec.hex(sha256.sha256(footage))
  camera.send(concat(["SEGMENT {heading} {footage.size} {checksum}\n", footage]))
  if read_line(edit camera) != "OK" { panic("segment {heading} was refused") }
}

pub fn upload_and_delete(port: net.Port, footage: [u8]) {
  as_publisher(port, camera => {
    publish(edit camera, "crowded", ["100 1 - -"], footage)
    ask(edit camera, "DELETE crowded", "OK")
  })
}

// This leaves room for one more match, if the server had none.
pub fn open_most_matches(port: net.Port) {
  _ = tasks.map_index(20, first => as_publisher(port, camera => {
    for number in first..max_matches - 1 by 20 {
      ask(edit camera, "OPEN {number.zero_pad(64)}", "OK 0")
    }
  }))
}

// Confirms each segment of a match whose footage is "video".
pub fn confirm_until_canceled(edit fan: Connection) {
  {
    loop {
      if fan.read_line(1 << 20).utf8_lossy().words().list() is ["SEGMENT", index, ..] {
        _ = fan.read_exact("video".size)
        fan.send("GOT {index}\n")
      }
    }
  } catch e {
    if not tasks.is_canceled() { panic("a fan was cut off: {e}") }
  }
}

pub fn receive(edit fan: Connection, index: Int, footage: [u8]) {
  line = read_line(edit fan)
  if not line.starts_with("SEGMENT {index} ") { panic("expected segment {index}, but got {line}") }
  if fan.read_exact(footage.size) != footage { panic("segment {index} isn't what was sent") }
  fan.send("GOT {index}\n")
  fan.flush()
}
