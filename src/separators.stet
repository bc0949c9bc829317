// Makes up for the mbox reader's two mistakes about the line that separates emails. It may miss
// one, or take a line of text for one.
import extra/mbox

// Keeps the reader's input for long enough to recover each separator line, which the reader drops.
// `kept` begins at the offset `start`, and the next message at `next`.
pub type Recorder { kept: List<u8> = [], start: Size = 0, next: Size = 0 }

pub fn Recorder.new() -> Recorder { Recorder {} }

// Returns the chunk, to pass on to the reader.
pub fn Recorder.record(edit self, take chunk: List<u8>) -> List<u8> {
  @kept.remove_range(0, @next - @start)
  @start = @next
  @kept.extend(chunk)
  chunk
}

// Returns the separator of the next message, which ends at the offset `end`.
pub fn Recorder.take_separator(edit self, end: Size) -> Text {
  separator = @kept[@next - @start..].trim_start().cut('\n').0.utf8_lossy()
  @next = end
  separator
}

fn is_time(word: Str) -> Bool {
  word.has(':') and word.bytes.all(b => b.is_digit() or b == ':')
}

fn is_year(word: Str) -> Bool { word.size == 4 and word.bytes.all(b => b.is_digit()) }

fn has_date(words: [Str]) -> Bool { words.any(is_time) and words.any(is_year) }

// What follows "From ". A `loose_date` is a time and a year, in any order and among any words.
pub type Form = proper_date | loose_date | no_date | nothing

// Returns none unless the reader would take `line` for a separator, at the start of a line.
pub fn form_of(line: Str) -> Form? {
  messages = mbox.parse("From \n\n{line}\n") catch _ { panic("it begins with a separator") }
  message = try messages.get(1)
  if message.received_at is not none { return :proper_date }
  words = line.words().list()
  if has_date(words) { :loose_date } else if words.size > 1 { :no_date } else { :nothing }
}

// A separator that the reader missed. `before` is the start of its line, and `end` the offset of
// the header below it.
pub data Missed { before: Text, form: Form, end: Int }

pub fn Missed.is_mid_word(self) -> Bool {
  @before.bytes.last() is some(byte) and (byte.is_letter() or byte.is_digit())
}

// Whether its line has nothing before it but the > that a mailbox escapes it with.
pub fn Missed.begins_line(self) -> Bool { @before.trim_chars(">").is_empty() }

fn separator_in(line: Str, end: Int) -> Missed? {
  // If the first email was cut in a line with "From " in it, the separator is the last.
  last = try line.bytes.find_last_bytes("From ")
  if form_of(line[last..]) is some(form) { return Missed { before: line[..last], form, end } }

  // Some programs write separators that the reader doesn't know, such as "From root".
  (before, rest) = line.cut_text("From ")
  words = (try rest).words().list()
  if has_date(words) { return Missed { before, form: :loose_date, end } }
  if before.is_empty() and words.size == 1 { Missed { before, form: :no_date, end } } else { none }
}

fn is_folded(line: [u8]) -> Bool {
  line.get(0) is some(' ' | '\t') and not line.trim().is_empty()
}

fn is_field(line: [u8]) -> Bool {
  (name, value) = line.cut(':')
  value is not none and not name.has(' ') and not is_folded(line)
}

// Returns each separator that has a header straight after it. The reader misses one if a
// Content-Length field covers it, if it has no date, or if what came before had no line ending.
pub fn find_missed(text: [u8]) -> List<Missed> {
  if not text.contains("From ") { return [] }

  // Those that are `waiting` have had only fields below them, and no From field yet.
  var found = List<Missed>(), waiting = List<Missed>(), end = 0
  for line in text.split('\n') {
    if line.first_items(5).equals_no_case_ascii("from:") { found += replace(edit waiting, []) }
    if not is_field(line) and not is_folded(line) { waiting.clear() }

    end += line.size + 1
    if end > text.size or not line.contains("From ") { continue }
    missed = separator_in(line.utf8_lossy(), end) else continue
    if not is_field(text[end..].cut('\n').0) { continue }

    // This one can't be prose, so it counts even if its email has no sender.
    is_certain = missed.form == :proper_date and missed.is_mid_word()
    if is_certain { found.push(missed) } else { waiting.push(missed) }
  }

  found
}

pub fn has_another_email(text: [u8]) -> Bool { not find_missed(text).is_empty() }
