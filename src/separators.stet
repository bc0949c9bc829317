// Notices an email that the mbox reader took for the rest of the one before it. That happens if a
// Content-Length field covers it, if its separator has no date, or if two files were joined and the
// first had no line ending. Which lines are whose is then a guess.

fn is_time(word: Str) -> Bool {
  word.has(':') and word.bytes.all(b => b.is_digit() or b == ':')
}

fn is_year(word: Str) -> Bool { word.size == 4 and word.bytes.all(b => b.is_digit()) }

fn ends_with_separator(line: Str) -> Bool {
  (before, some(rest)) = line.cut_text("From ") else return false
  words = rest.words().list()
  (words.any(is_time) and words.any(is_year)) or (before.is_empty() and words.size == 1)
}

fn is_header_line(line: Str) -> Bool {
  (name, value) = line.cut(':')
  is_folded = line.get(0) is some(' ' | '\t') and not line.is_blank()
  is_folded or (value is not none and not name.has(' '))
}

// Whether the text has a separator line, and straight after it a header with a From field.
pub fn has_another_email(text: Str) -> Bool {
  var is_in_header = false
  for line in text.lines() {
    if is_in_header and line.first_bytes(5).equals_no_case_ascii("from:") { return true }
    is_in_header = ends_with_separator(line) or (is_in_header and is_header_line(line))
  }

  false
}
