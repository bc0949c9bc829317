// Finds where a reply or a forward begins to repeat an earlier email with no > before its lines.

// How far below From a mail program may put Sent or Subject, with other fields and wrapping.
const max_header_lines = 6

// How many lines "On Monday, Ann wrote:" may be wrapped over.
const max_intro_lines = 3

// Whether the line is a header field called `name`. Bold type comes as *From:* in plain text.
fn is_field(line: Str, name: Str) -> Bool {
  (label, some(_)) = line.cut(':') else return false
  label.trim_chars(ascii_set("* ")).equals_no_case_ascii(name)
}

fn is_title(line: Str) -> Bool {
  line.trim_chars(ascii_set("- :")).lower_ascii() is "original message" | "forwarded message"
    | "begin forwarded message"
}

// From alone isn't enough, since surveyors also write "From: gridline A" and "To: gridline C".
fn starts_header(line: Str, below: [Str]) -> Bool {
  if not is_field(line, "from") { return false }
  if line.has('@') or (below.first() is some(next) and is_field(next, "date")) { return true }

  for other in below.first_items(max_header_lines) {
    if is_field(other, "from") { return false }
    if is_field(other, "sent") or is_field(other, "subject") { return true }
  }

  false
}

// Looks for "On Monday, Ann wrote:". If > follows it, that marks the quote, and the sender may
// write more below.
fn starts_unmarked_quote(line: Str, below: [Str]) -> Bool {
  if not line.starts_with("On ") { return false }

  var last = line
  for next in below.first_items(max_intro_lines) {
    if next.starts_with(">") { return false }
    if last.ends_with("wrote:") { return true }
    last = next
  }

  false
}

// `below` has the lines after `line`. All are trimmed, and the blank ones are left out.
pub fn starts_earlier_email(line: Str, below: [Str]) -> Bool {
  is_title(line) or starts_header(line, below) or starts_unmarked_quote(line, below)
}
