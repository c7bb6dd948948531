// What the scripts share, to start the built server and talk to it. A script runs in an empty
// folder, with the program in PROGRAM and the first of a few free ports in PORT.
import codec
import error
import exec
import net
import settings
import sha256
import tasks
import server/listener { Connection }

const token = "0123456789abcdef0123456789abcdef"
pub const max_matches = 10_000

const default_memory = "256M"
pub const max_connections = 256  // with that much memory

// If these are the same, the server has no port for publishers alone.
pub data Ports { viewers: net.Port, publishers: net.Port }

pub fn free_ports() -> Ports {
  viewers = settings.port("PORT") else panic("PORT isn't set")
  Ports {
    viewers,
    publishers: net.Port.of(viewers.number() + 1) else panic("PORT is the last one"),
  }
}

// The connection is open for as long as its socket is kept.
pub data Client { socket: net.Conn, connection: Connection }

pub fn connect(port: net.Port) -> Client { client_on(net.connect("127.0.0.1", port)) }

pub fn client_on(take socket: net.Conn) -> Client {
  connection = listener.wrap_outgoing(socket.id(), 60s)
  Client { socket, connection }
}

// Resumes a match whose footage is "video".
pub fn resume_request(name: Str, deadline_ms: Int, watched: Str) -> Text {
  "RESUME {name} {deadline_ms} {watched} {codec.hex(sha256.sha256("video"))}"
}

// Use `with_server`, unless the script has to send the process a signal.
pub fn start_server(ports: Ports, memory: Str? = default_memory) -> exec.Child {
  program = Env.get("PROGRAM") else panic("PROGRAM isn't set")
  var arguments: List<Text> = ["--listen", "127.0.0.1:{ports.viewers}"]
  if ports.publishers != ports.viewers {
    arguments.append(["--publish", "127.0.0.1:{ports.publishers}"])
  }

  command = exec.any_program(program, arguments)
  var env: List<exec.Variable> = [exec.Variable { name: "PUBLISHERS", value: "studio:{token}" }]
  if memory is some(limit) {
    env.push(exec.Variable { name: "STET_MEMORY", value: limit })
  }

  how = exec.Start { output: :pipe, error: :inherit, env }
  :started(server) = exec.start(command, how) else panic("the server didn't start")
  var output = Exec.stream(server, :output) else panic("the server has no output")
  var printed = List<u8>()
  while printed.count(byte => byte == '\n') < arguments.size / 2 {
    printed.extend(output.next() else panic("the server didn't listen"))
  }

  server
}

pub fn stop_server(take server: exec.Child) {
  if exec.stop(server, :term, 10s) is not :exited(0) { panic("the server didn't stop cleanly") }
}

// Each crowd gets a new process, so that the last one doesn't still hold places. The data stays.
pub fn with_server(
  ports: Ports,
  memory: Str? = default_memory,
  work: fn() fails listener.EndReason | error.Error,
) {
  server = start_server(ports, memory)
  work()
  stop_server(server)
}

pub fn read_line(edit connection: Connection) -> Text { connection.read_line(1_024).utf8_lossy() }

pub fn ask(edit connection: Connection, request: Str, expected: Str) {
  connection.send("{request}\n")
  expect_line(edit connection, expected)
}

pub fn expect_line(edit connection: Connection, expected: Str) {
  reply = read_line(edit connection)
  if reply != expected { panic("expected {expected}, but got {reply}") }
}

pub fn sign_in(port: net.Port) -> Client {
  var camera = connect(port)
  ask(edit camera.connection, "AUTH {token}", "OK")
  camera
}

pub fn as_publisher(port: net.Port, work: fn(edit Connection) fails listener.EndReason) {
  var camera = sign_in(port)
  work(edit camera.connection)
}

// Publishes a whole match, in which every segment has the same footage.
pub fn publish(edit camera: Connection, name: Str, tags: [Text], footage: [u8]) {
  ask(edit camera, "OPEN {name}", "OK 0")
  for index, each_tags in tags { upload(edit camera, "{name} {index} {each_tags}", footage) }
  ask(edit camera, "END {name}", "OK")
}

// Publishes that many copies of a match, as "m0", "m1" and so on. Publishers who work together
// share their waits for the disk.
pub fn publish_copies(port: net.Port, tags: [Text], count: Size, first: Size = 0) {
  tasks.each_index(count, number => {
    as_publisher(port, camera => publish(edit camera, "m{first + number}", tags, "video"))
  })
}

// `heading` is the match, the index and the tags.
pub fn upload(edit camera: Connection, heading: Str, footage: [u8]) {
  if try_upload(edit camera, heading, footage) != "OK" { panic("segment {heading} was refused") }
}

// Returns the reply.
pub fn try_upload(edit camera: Connection, heading: Str, footage: [u8]) -> Text {
  camera.send(concat([upload_line(heading, footage), footage]))
  read_line(edit camera)
}

fn upload_line(heading: Str, footage: [u8]) -> Text {
  "SEGMENT {heading} {footage.size} {codec.hex(sha256.sha256(footage))}\n"
}

// Sends each upload as soon as the last is answered, for that long, and then deletes them.
pub fn keep_uploading(port: net.Port, name: Str, footage: [u8], time: Duration) {
  end = Clock.monotonic() + time
  as_publisher(port, camera => {
    ask(edit camera, "OPEN {name}", "OK 0")
    var index = 0
    while Clock.monotonic() < end {
      upload(edit camera, "{name} {index} 2000 1 - -", footage)
      index += 1
    }

    ask(edit camera, "DELETE {name}", "OK")
  })
}

// Sends only the first `sent` bytes of an upload, as over a link that has died.
pub fn hang_in_upload(edit camera: Connection, heading: Str, footage: [u8], sent: Size) {
  camera.send(upload_line(heading, footage))
  camera.send(footage[..sent])
  camera.flush()
}

pub fn upload_and_delete(port: net.Port, footage: [u8]) {
  as_publisher(port, camera => {
    publish(edit camera, "crowded", ["100 1 - -"], footage)
    ask(edit camera, "DELETE crowded", "OK")
  })
}

// This leaves room for one more match, if the server had none.
pub fn open_most_matches(port: net.Port) {
  _ = tasks.map_index(20, first => as_publisher(port, camera => {
    for number in first..max_matches - 1 by 20 {
      ask(edit camera, "OPEN {number.zero_pad(64)}", "OK 0")
    }
  }))
}

pub fn receive(edit fan: Connection, index: Int, footage: [u8]) {
  line = read_line(edit fan)
  if not line.starts_with("SEGMENT {index} ") { panic("expected segment {index}, but got {line}") }
  if fan.read_exact(footage.size) != footage { panic("segment {index} isn't what was sent") }
  fan.send("GOT {index}\n")
  fan.flush()
}
