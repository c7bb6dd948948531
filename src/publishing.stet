// Carries out a publisher's commands. Each gets its reply only once it's safely on disk.
import runtime
import server/listener
import server/rules
import server/saved_state
import server/slots
import ./footage
import ./request { Command }
import ./segment { FootageSize, Index }
import ./spool
import ./state { database, MatchName, part_size, State }
import ./timelines

// Uploads that are being saved share an eighth of the memory limit, or this much if there's none.
const default_upload_memory = 256 << 20

// Saving a part takes about this many more copies of it.
const copies_to_save = 5

pub fn run(edit connection: listener.Connection, command: Command) {
  // A DELETE goes on until a sweep finds nothing left.
  claim if succeeds and command is :delete(_) {
    last saved_state.Database<State>.change<Bool> returned false
  }

  // A publisher has no hold on the tags that viewers' turns go by.
  claim never uses timelines.Timelines

  match command {
    :open(name) => {
      next_index = database.change(rules.no_caller(), (state, _) => state.open(name))
      connection.send("OK {next_index}\n")
    }
    :segment(name, index, tags) => {
      arrived = spool.receive(edit connection, tags.size)
      alone_with(name, () => with_memory_for(tags.size, () => {
        save(name, index, footage.verify(tags, arrived.bytes()))
      }))

      connection.send("OK\n")
    }
    :end(name) => {
      database.change(rules.no_caller(), (state, _) => state.end(name))
      connection.send("OK\n")
    }
    :delete(name) => {
      alone_with(name, () => database.change(rules.no_caller(), (state, _) => state.delete(name)))
      while database.change(rules.no_caller(), (state, _) => state.sweep()) {}
      connection.send("OK\n")
    }
  }
}

fn save(name: MatchName, index: Index, upload: footage.Checked) {
  for count in 0..upload.segment.size.ceil_div(part_size) - 1 {
    database.change(rules.no_caller(), (state, _) => state.save_part(name, index, upload, count))
  }

  database.change(rules.no_caller(), (state, _) => state.publish(name, index, upload))
}

// A match's uploads and deletions take turns. Otherwise one could undo the parts that an upload has
// saved, which would then have to write them all again in one change.
fn alone_with<E>(name: MatchName, work: fn() fails E) fails E | listener.EndReason {
  slots.run_when_free("match {name}", () => 1, forever, work) else fail listener.EndReason.aborted
}

// Waits until there's memory to save an upload. It has all arrived, so its minute isn't running.
fn with_memory_for<E>(size: FootageSize, work: fn() fails E) fails E | listener.EndReason {
  needed = size + copies_to_save * min(size, part_size)
  available = runtime.read(:memory_limit).map(limit => limit / 8) else default_upload_memory
  slots.run_when_free_by_size("uploads", needed, available, forever, work)
    else fail listener.EndReason.aborted
}
