// Takes in an upload as it arrives. A large one goes to a file, so that it holds no memory, and
// holds up no other publisher, however slowly it comes or long it waits to be saved.
import file_changes
import io
import server/listener
import ./segment { FootageSize }

// The most of an upload that its connection holds in memory.
const piece_size = 64 << 10

pub type Spooled = in_memory(List<u8>) | in_file(io.File)

pub fn receive(edit connection: listener.Connection, size: FootageSize) -> Spooled {
  if size <= piece_size { return :in_memory(connection.read_exact(size)) }

  var left: Int = size
  {
    file = file_changes.create_unnamed("{Env.get("DATA") else "data"}")
    while left > 0 {
      piece = connection.read_some(min(left, piece_size))
      left -= piece.size
      file.add(piece)
    }

    :in_file(file)
  } catch io.Error(failure) {
    // A publisher who is still sending would be reset, and not get the reason.
    while left > 0 { left -= connection.read_some(min(left, piece_size)).size }
    fail failure
  }
}

pub fn Spooled.bytes(self) -> List<u8> {
  match self {
    :in_memory(bytes) => bytes
    :in_file(file) => file.read_all()
  }
}
