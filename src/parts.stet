// Decodes an email's own text, and tells it from its attachments. The MIME reader takes some files
// for text, as a mail program would show them: one that comes first, and whatever is in an attached
// multipart.
import html
import extra/mime { Part }

// `text` is the plain text, and `other_text` is whatever else isn't attached. `has_html_only` means
// that some of the email's text has no plain version.
pub data Contents { text: Text, other_text: Text, has_html_only: Bool, attachments: List<Part> }

// A name counts even if it can't be decoded or isn't safe to use, which `file_name` leaves out.
fn has_name(part: Part, field: Str, parameter: Str) -> Bool {
  part.headers.params(field).any(((key, value)) => key.cut('*').0 == parameter and value != "")
}

fn is_attached(part: Part) -> Bool {
  disposition = part.headers.get("content-disposition") else []
  disposition.cut(';').0.trim().equals_no_case_ascii("attachment")
    or has_name(part, "content-disposition", "filename")
    or has_name(part, "content-type", "name")
}

// The reader never takes a file of any other kind for text.
fn may_pass_for_text(part: Part) -> Bool {
  is_attached(part)
    and (part.is_multipart or part.headers.content_type() is "text/plain" | "text/html")
}

fn text_files(part: Part) -> List<Part> {
  from part

  if may_pass_for_text(part) { return [part] }
  if part.is_multipart { part.parts.flat_map(inner => text_files(inner)) } else { [] }
}

// Returns none if that leaves nothing, since the reader takes an empty multipart for a file.
fn without_text_files(part: Part) -> Part? {
  from part

  if may_pass_for_text(part) { return none }
  if not part.is_multipart or part.parts.is_empty() { return part }
  kept = part.parts.filter_map(inner => without_text_files(inner))
  if kept.is_empty() { none } else { Part { ..part, parts: kept } }
}

fn is_plain_text(part: Part) -> Bool { part.headers.content_type() == "text/plain" }

// The decoding is strict, because a digit that's lost would make another valid quantity.
fn plain_text(body: [Part]) -> Text {
  var text = ""
  for part in body {
    if not is_plain_text(part) { continue }
    text += part.text_strict()
    text += "\n"
  }

  text
}

// Any tag but those that only style a run of text is taken to part two words.
fn without_tags(page: Str) -> Text {
  var text = ""
  for token in html.tokenizer(page) {
    match token {
      :text(run) => text += run
      :start(html.Tag { name, .. }) | :end(name) => if name is not "a" | "b" | "i" | "u" | "em"
          | "strong" | "span" | "font" | "sup" {
        text += " "
      }
      :comment(_) => {}
    }
  }

  text
}

// Returns the text in `part` that's neither in `covered` nor inside one of them: other versions of
// the email's text, and whatever comes before a multipart's first part or after its last.
fn text_besides(covered: [Part], part: Part) -> Text {
  if not part.is_multipart {
    if covered.any(other => part.start <= other.start < part.end) { return "" }
    text = part.text_lossy()
    return if part.headers.content_type() == "text/html" { without_tags(text) } else { text }
  }

  if covered.any(other => other.start == part.start) { return "" }

  var text = "", done = 0
  for inner in part.parts {
    text += part.body[done..inner.start - part.body_start].utf8_lossy()
    text += "\n{text_besides(covered, inner)}\n"
    done = inner.end - part.body_start
  }

  text + part.body[done..].utf8_lossy()
}

// `rest` is the message as if `files` had never been attached. Just leaving them out of its text
// wouldn't do, since one may have been chosen in place of the sender's own version.
pub type Split { message: read Part, files: List<Part>, rest: Part? }

pub fn Split.new(message: Part) -> Split {
  Split { message, files: text_files(message), rest: without_text_files(message) }
}

// Returns them in order. The reader also counts text whose name is empty, but that's in `body`.
fn Split.attachments(self, body: [Part]) -> List<Part> {
  from self

  others = @rest?.attachments() else []
  files = @files + others.filter(file => not body.any(part => part.start == file.start))
  files.sorted_by(file => file.start)
}

// Fails if the plain text can't be decoded.
pub fn Split.contents(self) -> Contents {
  body = @rest?.body_parts("text/plain") else []
  attachments = @attachments(body)
  Contents {
    text: plain_text(body),
    other_text: text_besides(body + attachments, @message),
    has_html_only: not body.all(is_plain_text),
    attachments,
  }
}
