// Finds joints, which are where two emails have run together because the mbox reader missed the
// second one's separator. It misses one that follows a cut in the middle of a line, that has no
// date, or that a Content-Length field covers. A joint may be anywhere in the stored bytes.
import extra/mbox
import extra/mime { Part }
import ./parts { Contents }

fn is_time(word: Str) -> Bool {
  word.has(':') and word.bytes.all(b => b.is_digit() or b == ':')
}

fn is_year(word: Str) -> Bool { word.size == 4 and word.bytes.all(b => b.is_digit()) }

fn has_date(words: [Str]) -> Bool { words.any(is_time) and words.any(is_year) }

// What follows "From ". A `loose_date` is a time and a year, in any order and among any words.
type Form = proper_date | loose_date | no_date | nothing

// Returns none unless the reader would take `line` for a separator, at the start of a line.
fn form_of(line: Str) -> Form? {
  // The reader has no call that judges one line, and a copy of its rules could drift from them. So
  // it's given an empty email and then the line, to see whether it begins a second email there.
  messages = mbox.parse("From \n\n{line}\n") catch _ { panic("it begins with a separator") }
  message = try messages.get(1)
  if message.received_at is not none { return :proper_date }
  words = line.words().list()
  if has_date(words) { :loose_date } else if words.size > 1 { :no_date } else { :nothing }
}

// A separator in the middle of an email, with a header below it. `before` is the start of its line,
// and `end` the offset of that header. In a field or an attachment, it may turn out to be harmless.
data Joint { before: Text, form: Form, end: Int }

fn Joint.is_mid_word(self) -> Bool {
  @before.bytes.last() is some(byte) and (byte.is_letter() or byte.is_digit())
}

// Whether its line has nothing before it but the > that a mailbox escapes it with.
fn Joint.begins_line(self) -> Bool { @before.trim_chars(">").is_empty() }

fn joint_in(line: Str, end: Int) -> Joint? {
  // If the first email was cut in a line with "From " in it, the separator is the last.
  last = try line.bytes.find_last_bytes("From ")
  if form_of(line[last..]) is some(form) { return Joint { before: line[..last], form, end } }

  // Some programs write separators that the reader doesn't know, such as "From root".
  (before, rest) = line.cut_text("From ")
  words = (try rest).words().list()
  if has_date(words) { return Joint { before, form: :loose_date, end } }
  if before.is_empty() and words.size == 1 { Joint { before, form: :no_date, end } } else { none }
}

fn is_folded(line: [u8]) -> Bool {
  line.get(0) is some(' ' | '\t') and not line.trim().is_empty()
}

fn is_header_field(line: [u8]) -> Bool {
  (name, value) = line.cut(':')
  value is not none and not name.has(' ') and not is_folded(line)
}

// Returns each separator that has a header straight after it.
fn find(text: [u8]) -> List<Joint> {
  if not text.contains("From ") { return [] }

  // Those that are `waiting` have had only fields below them, and no From field yet.
  var found = List<Joint>(), waiting = List<Joint>(), end = 0
  for line in text.split('\n') {
    if line.first_items(5).equals_no_case_ascii("from:") { found += replace(edit waiting, []) }
    if not is_header_field(line) and not is_folded(line) { waiting.clear() }

    end += line.size + 1
    if end > text.size or not line.contains("From ") { continue }
    joint = joint_in(line.utf8_lossy(), end) else continue
    if not is_header_field(text[end..].cut('\n').0) { continue }

    // This one can't be prose, so it counts even if its email has no sender.
    is_certain = joint.form == :proper_date and joint.is_mid_word()
    if is_certain { found.push(joint) } else { waiting.push(joint) }
  }

  found
}

// Any field may have a From field below it, so one like "Subject: From 10:30 on 4 Jan 2027" has to
// be told from a joint. `usual_form` is that of the separator that began the email.
fn may_be_own_words(joint: Joint, usual_form: Form?, sender_count: Size) -> Bool {
  // Postfix keeps a separator that it was sent in this field.
  if joint.before == "X-Mailbox-Line: " { return true }

  joint.form is :loose_date | :no_date
    and joint.form != usual_form
    and not joint.is_mid_word()
    and sender_count == 1
}

// Whether there's a joint in the message's header, or in the `separator` above it.
pub fn is_in_header(separator: Str, message: [u8]) -> Bool {
  headers = mime.Headers.parse(message)
  found = find(concat([separator.trim_prefix("From "), "\n", headers.raw]))
  if found.is_empty() { return false }

  usual_form = form_of(separator)
  sender_count = headers.get_all("from").size
  not found.all(joint => may_be_own_words(joint, usual_form, sender_count))
}

fn declares_boundary(text: [u8], boundary: [u8]) -> Bool {
  lowered = text.utf8_lossy().lower_ascii()
  lowered.split_text("boundary=").list()[1..].any(rest => {
    value = if rest.strip_prefix("\"") is some(quoted) {
      quoted.cut('"').0
    } else {
      rest[..rest.bytes.find_in(ascii_set("; \t\r\n")) else rest.size]
    }

    boundary.equals_no_case_ascii(value)
  })
}

// An email that's properly attached may have a separator too. But after a joint, the boundary that
// seems to end the attachment is really the second email's, so that email declares it. (If it has
// none or another, the first email is never closed, and the MIME reader says so.)
fn is_in_attachment(attachment: Part, message: Part) -> Bool {
  inside = find(attachment.body)
  first = inside.first() else return false
  line_below = message.body[attachment.end - message.body_start..].trim_start().cut('\n').0
  match line_below.trim_end().strip_prefix("--") {
    some(boundary) => declares_boundary(attachment.body[first.end..], boundary)
    none => inside.any(joint => not joint.begins_line())  // The file is the whole email.
  }
}

fn is_in_stored_body(message: Part, attachments: [Part]) -> Bool {
  offsets = find(message.body).map(joint => message.body_start + joint.end)
  if offsets.is_empty() { return false }
  offsets.any(at => not attachments.any(file => file.body_start <= at < file.end))
    or attachments.any(file => is_in_attachment(file, message))
}

// Whether there's a joint in the body as it's stored, or in the text that was decoded from it.
pub fn is_in_body(message: Part, contents: Contents) -> Bool {
  is_in_stored_body(message, contents.attachments)
    or not find(contents.text).is_empty()
    or not find(contents.other_text).is_empty()
}

// This is for an email that's known to be damaged, where `is_in_body` won't do. A joint often shows
// first as other damage, such as a multipart that's never closed. Then the parts can't be trusted
// or decoded, so this reads just the stored bytes, and lets off no attachment.
pub fn may_be_in_damaged_body(message: Part) -> Bool { not find(message.body).is_empty() }
