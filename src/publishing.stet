// Carries out a publisher's commands. Each gets its reply only once it's safely on disk.
//
// An upload arrives in spool.stet, waits for its match and for memory, and is checked whole by
// footage.stet. state.stet then saves it as *chunks* of 64 KiB, in *batches* of 2 MiB.
import runtime
import tasks
import server/listener
import server/rules
import server/saved_state
import server/slots
import ./footage
import ./request { Command }
import ./segment { FootageSize, Index }
import ./spool
import ./state { batch_size, database, MatchId, MatchName, State }
import ./timelines

// Uploads that are being saved share an eighth of the memory limit, or this much if there's none.
const default_upload_memory = 256 << 20

// Saving a batch takes about this many more copies of it.
const copies_to_save = 5

pub fn run(edit connection: listener.Connection, command: Command) {
  claim if succeeds and command is :delete(_) { sweep_all returned _ }

  // A publisher has no hold on the tags that viewers' turns go by.
  claim never uses timelines.Timelines

  // The store stops a task that meets a damaged row, and the publisher still has to be answered.
  claim never uses saved_state.Database.change except [write]

  match command {
    :open(name) => {
      next_index = write((state, _) => state.open(name))
      connection.send("OK {next_index}\n")
    }
    :segment(name, index, tags) => {
      arrived = spool.receive(edit connection, tags.size)
      alone_with(name, () => with_memory_for(tags.size, () => {
        save(name, index, footage.verify(tags, arrived.bytes()))
      }))

      connection.send("OK\n")
    }
    :end(name) => {
      write((state, _) => state.end(name))
      connection.send("OK\n")
    }
    :delete(name) => {
      sweep_all(alone_with(name, () => write((state, _) => state.delete(name))))
      connection.send("OK\n")
    }
  }
}

// Makes a change, and fails with a `tasks.StopReport` if that's stopped.
fn write<T: Copy + Owned, E: Copy + Owned>(change: saved_state.Edit<State, T, E>) -> T {
  tasks.isolated(() => database.change(rules.no_caller(), change))
}

// Frees what it can of every deleted match, and leaves the rest to the next DELETE. It only fails
// if the store can't write for the one that has just been deleted.
fn sweep_all(deleted: MatchId?) {
  for id in database.state().unswept_ids() {
    sweep(id) catch e {
      is_damage = e is tasks.StopReport(report) and report.code == tasks.damaged_row_code
      if id == deleted and not is_damage { fail e }
      Log.line("can't free all of a deleted match's footage: {e}")
    }
  }
}

fn sweep(id: MatchId) {
  // It goes on until a sweep finds nothing left.
  claim if succeeds { last write<Bool> returned false }

  while write((state, _) => state.sweep(id)) {}
}

// The last batch is left to `publish`, which writes whatever is missing as it adds the segment. So
// an upload that fits in one batch takes just one change.
fn save(name: MatchName, index: Index, upload: footage.Checked) {
  batch_count = upload.segment.size.ceil_div(batch_size)
  for batch_number in 0..batch_count - 1 {
    write((state, _) => state.save_batch(name, index, upload, batch_number))
  }

  write((state, _) => state.publish(name, index, upload))
}

// A match's uploads and deletions take turns. Otherwise one could undo the batches that an upload
// has saved, which would then have to write them all again in one change.
fn alone_with<R, E>(name: MatchName, work: fn() -> R fails E) -> R fails E | listener.EndReason {
  slots.run_when_free("match {name}", () => 1, forever, work) else fail listener.EndReason.aborted
}

// Waits until there's memory to save an upload. It has all arrived, so its minute isn't running.
fn with_memory_for<E>(size: FootageSize, work: fn() fails E) fails E | listener.EndReason {
  needed = size + copies_to_save * min(size, batch_size)
  available = runtime.read(:memory_limit).map(limit => limit / 8) else default_upload_memory
  slots.run_when_free_by_size("uploads", needed, available, forever, work)
    else fail listener.EndReason.aborted
}
