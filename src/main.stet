// PUBLISHERS=NAME:TOKEN,… catchup --listen HOST:PORT
//
// Paces late viewers through a match's recorded segments until they are live. README.md describes
// the protocol.

import cli
import net
import system
import tasks
import server/config
import server/listener
import server/saved_state
import server/saved_state_disk
import ./state { database }
import ./talk
import ./timelines { Timelines }

data Options is cli.Cli {
  listen: net.Address,  // where publishers and viewers connect
}

fn serve(address: net.Address, publishers: config.Tokens) {
  has_listened = listener.serve(
    address.host,
    address.port,
    talk.options,
    port => Console.line("listening on {address.line_with_port(port)}"),
    connection => talk.handle_connection(edit connection, publishers),
    talk.send_goodbye,
  )
  if not has_listened { tasks.quit(1) }
}

// The exit code is 2 for a bad setting, 3 if the data is in use, 4 if it's damaged, and 1 for any
// other failure.
fn main() {
  system.private_file_modes()  // so that this machine's other users can't read what it saves
  options = cli.read<Options>("catchup")
  publishers = config.tokens_from_env("PUBLISHERS")
  with saved_state.Store = saved_state_disk.open(database), Timelines = timelines.Cache.new() {
    database.upkeep().run(() => serve(options.listen, publishers))
  }
}
