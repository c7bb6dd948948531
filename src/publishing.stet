// Carries out a publisher's commands. Each gets its reply only once it's safely on disk.
import server/listener
import server/rules
import server/saved_state
import ./footage
import ./request { Command }
import ./state { database, part_size, State }
import ./timelines

pub fn run(edit connection: listener.Connection, command: Command) {
  // A DELETE goes on until a sweep finds nothing left.
  claim if succeeds and command is :delete(_) {
    last saved_state.Database<State>.change<Bool> returned false
  }

  match command {
    :open(name) => {
      next_index = database.change(rules.no_caller(), (state, _) => state.open(name))
      connection.send("OK {next_index}\n")
    }
    :segment(name, index, tags) => {
      upload = footage.verify(tags, connection.read_exact(tags.size))
      pause = timelines.make_room(tags.size)
      for count in 0..tags.size.ceil_div(part_size) - 1 {
        database.change(
          rules.no_caller(),
          (state, _) => state.save_part(name, index, upload, count),
        )
      }

      database.change(rules.no_caller(), (state, _) => state.publish(name, index, upload))
      _ = take pause
      connection.send("OK\n")
    }
    :end(name) => {
      database.change(rules.no_caller(), (state, _) => state.end(name))
      connection.send("OK\n")
    }
    :delete(name) => {
      database.change(rules.no_caller(), (state, _) => state.delete(name))
      while database.change(rules.no_caller(), (state, _) => state.sweep()) {}
      connection.send("OK\n")
    }
  }
}
