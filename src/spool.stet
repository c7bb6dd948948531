// Takes in an upload as it arrives. A large one goes to a file, so that it holds no memory, and
// holds up no other publisher, however slowly it comes or long it waits to be saved.
import file_changes
import io
import server/listener
import ./segment { FootageSize }

// The most of an upload that its connection holds in memory.
const max_in_memory = 64 << 10

pub type Spooled = in_memory(List<u8>) | in_file(io.File)

pub fn receive(edit connection: listener.Connection, size: FootageSize) -> Spooled {
  if size <= max_in_memory { return :in_memory(connection.read_exact(size)) }

  var left: Int = size
  {
    file = file_changes.create_unnamed(store_folder())
    while left > 0 {
      arrived = connection.read_some(min(left, max_in_memory))
      left -= arrived.size
      file.add(arrived)
    }

    :in_file(file)
  } catch io.Error(failure) {
    // A publisher who is still sending would be reset, and not get the reason.
    while left > 0 { left -= connection.read_some(min(left, max_in_memory)).size }
    fail failure
  }
}

// This has to agree with `saved_state_disk.open`, which doesn't say which folder it chose. That's
// the one that is sure to exist, and that package.stet and README.md allow for.
fn store_folder() -> Path { "{Env.get("DATA") else "data"}" }

pub fn Spooled.bytes(self) -> List<u8> {
  match self {
    :in_memory(bytes) => bytes
    :in_file(file) => file.read_all()
  }
}
