// Handles one connection. A write gets its reply only once it's safely on disk.
import error
import net
import server/listener
import server/rules
import ./refusal { Refusal }
import ./request { max_line_size }
import ./state { database }

pub const options: listener.Options = listener.Options {
  idle_timeout: 30m,  // A publisher may be silent through half-time.
  request_read_timeout: 60s,
  shutdown_timeout: 4s,
}

// Any refusal closes the connection, so that what the client sent after it is never run.
pub fn handle_connection(edit connection: listener.Connection) {
  serve_requests(edit connection) catch e {
    match e {
      listener.EndReason(reason) => fail reason
      Refusal(reason) => connection.send("ERR {reason.name}\n")
      error.Error(failure) => {
        Log.line("the store failed: {failure}")
        connection.send("ERR down\n")
      }
    }
  }
}

fn serve_requests(edit connection: listener.Connection) {
  loop {
    connection.mark_idle()  // A shutdown doesn't wait for a connection that is between requests.
    match request.parse(connection.read_line(max_line_size)) else fail Refusal.bad {
      :open(name) => {
        next_index = database.change(rules.no_caller(), (state, _) => state.open(name))
        connection.send("OK {next_index}\n")
      }
    }
  }
}

// The listener calls this whenever a connection ends, unless handle_connection returned normally.
pub fn send_goodbye(socket: net.Conn, reason: listener.EndReason) {
  match reason {
    :full => _ = Net.write(socket, "ERR busy\n")
    :too_long => _ = Net.write(socket, "ERR bad\n")
    :draining | :idle | :stopped(_) | :closed | :aborted => {}
  }
}
