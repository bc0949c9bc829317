// Recovers the line that begins each email in the mailbox, which the mbox reader drops. It may be a
// line of text that the reader mistook, with a figure on it.

// Keeps the reader's input for long enough to recover each separator line. `kept` begins at the
// offset `start`, and the next message at `next`.
pub type Recorder { kept: List<u8> = [], start: Size = 0, next: Size = 0 }

pub fn Recorder.new() -> Recorder { Recorder {} }

// Returns the chunk, to pass on to the reader.
pub fn Recorder.record(edit self, take chunk: List<u8>) -> List<u8> {
  @kept.remove_range(0, @next - @start)
  @start = @next
  @kept.extend(chunk)
  chunk
}

// Returns the separator of the next message, which ends at the offset `end`.
pub fn Recorder.take_separator(edit self, end: Size) -> Text {
  separator = @kept[@next - @start..].trim_start().cut('\n').0.utf8_lossy()
  @next = end
  separator
}
