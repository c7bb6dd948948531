// PUBLISHERS=NAME:TOKEN,… catchup --listen HOST:PORT [--publish HOST:PORT]
//
// Paces late viewers through a match's recorded segments until they are live. README.md describes
// the protocol.

import cli
import cores
import net
import runtime
import system
import tasks
import server/config
import server/listener
import server/saved_state
import server/saved_state_disk
import ./attention { Attention }
import ./state { database }
import ./talk { Clients }
import ./timelines { Timelines }

data Options is cli.Cli {
  listen: net.Address,           // where viewers connect, and publishers if they have no port
  publish: net.Address? = none,  // where publishers connect, and viewers can't
}

fn serve(options: Options, publishers: config.Tokens) {
  // If publishers have a port, any other is for viewers alone.
  claim before serve_port(address, clients, _) {
    if options.publish is some(own) { identical(address, own) or clients is :viewers }
  }

  publish = options.publish else return serve_port(options.listen, :everyone, publishers)
  if publish.port == options.listen.port { check_apart(publish, options.listen) }

  // Viewers can ask for any amount of planning, so they get a core of their own. Publishers stay on
  // the first, with the store's upkeep.
  cores.each(2, core => {
    if core == 0 {
      serve_port(publish, :publishers, publishers)
    } else {
      serve_port(options.listen, :viewers, publishers)
    }
  })
}

// Fails if these are one address, which listeners on two cores would share without complaint.
fn check_apart(first: net.Address, second: net.Address) {
  _ = (net.listen(first.host, first.port), net.listen(second.host, second.port))
}

fn serve_port(address: net.Address, clients: Clients, publishers: config.Tokens) {
  claim if clients is :viewers { saved_state.Database.change never called }
  claim never uses Timelines.put except [timelines.latest]

  // allow(per-core-state): It measures this core alone.
  has_listened = with Attention = attention.Pulse.new() {
    listener.serve(
      address.host,
      address.port,
      talk.options(clients),
      port => match clients {
        :publishers => Console.line("publishing on {address.line_with_port(port)}")
        :everyone | :viewers => Console.line("listening on {address.line_with_port(port)}")
      },
      connection => talk.handle_connection(edit connection, clients, publishers),
      talk.send_goodbye,
      background: () => if clients is not :publishers { attention.keep_pulse() },
    )
  }

  if not has_listened { tasks.quit(1) }
}

// The exit code is 2 for a bad setting, 3 if the data is in use, 4 if it's damaged, and 1 for any
// other failure.
fn main() {
  system.private_file_modes()  // so that this machine's other users can't read what it saves
  options = cli.read<Options>("catchup")
  publishers = config.tokens_from_env("PUBLISHERS")
  cache = timelines.Cache.new(runtime.read(:memory_limit))
  with saved_state.Store = saved_state_disk.open(database), Timelines = cache {
    database.upkeep().run(() => serve(options, publishers))
  }
}
