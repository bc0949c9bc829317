// Makes up for the mbox reader's two mistakes about the line that separates emails. It may miss
// one, or take a line of text for one.

// Keeps the reader's input for long enough to recover each separator line, which the reader drops.
// `kept` begins at the offset `start`, and the next message at `next`.
pub type Recorder { kept: List<u8> = [], start: Size = 0, next: Size = 0 }

pub fn Recorder.new() -> Recorder { Recorder {} }

// Returns the chunk, to pass on to the reader.
pub fn Recorder.record(edit self, take chunk: List<u8>) -> List<u8> {
  @kept.remove_range(0, @next - @start)
  @start = @next
  @kept.extend(chunk)
  chunk
}

// Returns the separator of the next message, which ends at the offset `end`.
pub fn Recorder.take_separator(edit self, end: Size) -> Text {
  separator = @kept[@next - @start..].trim_start().cut('\n').0.utf8_lossy()
  @next = end
  separator
}

fn is_time(word: Str) -> Bool {
  word.has(':') and word.bytes.all(b => b.is_digit() or b == ':')
}

fn is_year(word: Str) -> Bool { word.size == 4 and word.bytes.all(b => b.is_digit()) }

fn ends_with_separator(line: Str) -> Bool {
  (before, some(rest)) = line.cut_text("From ") else return false
  words = rest.words().list()
  (words.any(is_time) and words.any(is_year)) or (before.is_empty() and words.size == 1)
}

fn is_header_line(line: Str) -> Bool {
  (name, value) = line.cut(':')
  is_folded = line.get(0) is some(' ' | '\t') and not line.is_blank()
  is_folded or (value is not none and not name.has(' '))
}

// Whether the text has a separator line, and straight after it a header with a From field. The
// reader misses one if a Content-Length field covers it, if it has no date, or if two files were
// joined and the first had no line ending. Which lines are whose is then a guess.
pub fn has_another_email(text: Str) -> Bool {
  var is_in_header = false
  for line in text.lines() {
    if is_in_header and line.first_bytes(5).equals_no_case_ascii("from:") { return true }
    is_in_header = ends_with_separator(line) or (is_in_header and is_header_line(line))
  }

  false
}
