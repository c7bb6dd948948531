// Handles one connection: it reads each request, and decides whether the client may make it.
import error
import io
import net
import tasks
import server/auth_throttle
import server/config
import server/listener
import server/saved_state
import ./publishing
import ./refusal { Refusal }
import ./request { max_line_size, max_resume_size, Request }
import ./state { database }
import ./watching

const publisher_idle_timeout = 1h   // A publisher may be silent through half-time.
const matches_part_size = 16 << 10  // The reply to MATCHES is sent about this much at a time.

// Who a port is for.
pub type Clients = everyone | viewers | publishers

const common_options: listener.Options = listener.Options {
  request_read_timeout: 60s,
  shutdown_timeout: 4s,
  queues_new_callers: false,  // or a crowd that keeps the core busy would keep newcomers waiting
  // a chunk of footage, and a history and plan of the longest match
  memory_per_connection: 512 << 10,
}

// With two ports, the publishers get an eighth of the connections that one port would have.
pub fn options(clients: Clients) -> listener.Options {
  total = common_options.effective_max_connections()
  reserved = total.ceil_div(8)
  match clients {
    :everyone => common_options
    :viewers => listener.Options { ..common_options, max_connections: total - reserved }
    :publishers => listener.Options { ..common_options, max_connections: reserved }
  }
}

// Any refusal closes the connection, so that what the client sent after it is never run.
pub fn handle_connection(
  edit connection: listener.Connection,
  clients: Clients,
  publishers: config.Tokens,
) {
  // Nothing is written for a client until they have sent one of the publishers' tokens.
  claim before saved_state.Database.change {
    auth_throttle.verify_token_text(tokens: publishers) returned :valid(_)
  }

  // The viewers' port writes nothing. Nor does it check tokens, since wrong ones there would use up
  // the tries of a publisher at the same address.
  claim if clients is :viewers {
    saved_state.Database.change never called and auth_throttle.verify_token_text never called
  }

  claim if clients is :publishers { watching.run never called }

  serve_requests(edit connection, clients, publishers) catch e {
    match e {
      listener.EndReason(reason) => fail reason
      Refusal(reason) => connection.send("ERR {reason.name}\n")
      error.Error(_) | io.Error(_) | tasks.StopReport(_) => {
        Log.line("the store failed: {e}")
        connection.send("ERR down\n")
      }
    }
  }
}

fn serve_requests(
  edit connection: listener.Connection,
  clients: Clients,
  publishers: config.Tokens,
) {
  var is_publisher = false
  loop {
    connection.mark_idle()  // A shutdown doesn't wait for a connection that is between requests.
    match read_request(edit connection) {
      :auth(token) => {
        if clients is :viewers { fail Refusal.denied }
        check_token(connection.socket, token, publishers)
        is_publisher = true
        connection.idle_timeout = publisher_idle_timeout
        connection.send("OK\n")
      }
      :matches => send_matches(edit connection)
      :watch(name, deadline_ms, history) => {
        if clients is :publishers { fail Refusal.denied }
        return watching.run(edit connection, name, deadline_ms, history)
      }
      :publish(command) => {
        if not is_publisher { fail Refusal.denied }
        publishing.run(edit connection, command)
        connection.flush()  // or the reply would wait for every upload that is queued behind it
      }
    }
  }
}

// A long RESUME is read `max_line_size` at a time. Otherwise the connection's buffer would grow to
// twice its size, and keep whatever the client sent next for as long as they stayed.
fn read_request(edit connection: listener.Connection) -> Request {
  var line = List<u8>()
  loop {
    rest = connection.read_line(max_line_size) catch :too_long {
      line.extend(connection.read_exact(max_line_size))
      if line.size >= max_resume_size or not request.is_resume(line) { fail Refusal.bad }
      continue
    }

    return request.parse(line + rest) else fail Refusal.bad
  }
}

fn check_token(socket: net.Conn, token: Str, publishers: config.Tokens) {
  match auth_throttle.verify_token_text(socket, token, publishers) {
    :valid(_) => {}
    :invalid => fail Refusal.denied
    :try_later => fail Refusal.busy
  }
}

// The list goes in parts, so that a client that stops reading holds only one of them in memory.
fn send_matches(edit connection: listener.Connection) {
  matches = database.state().all_matches()
  var part = "OK {matches.size()}\n"
  for row in matches.all() {
    found = row.value()
    part.add("{row.key()} {found.status.name} {found.segment_count} {found.length_ms}\n")
    if part.size >= matches_part_size {
      connection.send(part)
      part.clear()
    }
  }

  connection.send(part)
}

// The listener calls this whenever a connection ends, unless handle_connection returned normally.
pub fn send_goodbye(socket: net.Conn, reason: listener.EndReason) {
  match reason {
    :full => _ = Net.write(socket, "ERR busy\n")
    :too_long => _ = Net.write(socket, "ERR bad\n")
    :draining | :idle | :stopped(_) | :closed | :aborted => {}
  }
}
