// Splits a viewer's input into lines as it arrives, and holds those that the stream isn't ready
// for. Waiting for the rest of a line would hold up the stream.
import ./request { max_line_size }

// A viewer owes one GOT at most, so a second line is as bad as any more would be.
const max_waiting = 2

pub type Lines {
  partial: List<u8> = [],         // what has arrived of the next line
  waiting: List<List<u8>?> = [],  // with none for one that was too long
}

pub fn Lines.new() -> Lines { Lines {} }

// Returns the line that this byte ends, if it ends one.
pub fn Lines.add(edit self, byte: u8) -> List<u8>? {
  if byte == '\n' { return replace(edit @partial, []) }
  if @partial.size < max_line_size {
    @partial.push(byte)
  } else {
    @partial.clear()
    @hold(none)
  }

  none
}

pub fn Lines.hold(edit self, take line: List<u8>?) {
  if @waiting.size < max_waiting { @waiting.push(line) }
}

pub fn Lines.has_waiting(self) -> Bool { not @waiting.is_empty() }

pub fn Lines.take_waiting(edit self) -> List<List<u8>?> { replace(edit @waiting, []) }
