// Tells an email's own text from its attachments. The MIME reader takes some files for text, as a
// mail program would show them: one that comes first, and whatever is in an attached multipart.
import extra/mime { Part }

// A name counts even if it can't be decoded or isn't safe to use, which `file_name` leaves out.
fn has_name(part: Part, field: Str, parameter: Str) -> Bool {
  part.headers.params(field).any(((key, value)) => key.cut('*').0 == parameter and value != "")
}

fn is_attached(part: Part) -> Bool {
  disposition = part.headers.get("content-disposition") else []
  disposition.cut(';').0.trim().equals_no_case_ascii("attachment")
    or has_name(part, "content-disposition", "filename")
    or has_name(part, "content-type", "name")
}

// The reader never takes a file of any other kind for text.
fn may_pass_for_text(part: Part) -> Bool {
  is_attached(part)
    and (part.is_multipart or part.headers.content_type() is "text/plain" | "text/html")
}

fn text_files(part: Part) -> List<Part> {
  from part

  if may_pass_for_text(part) { return [part] }
  if part.is_multipart { part.parts.flat_map(inner => text_files(inner)) } else { [] }
}

// Returns none if that leaves nothing, since the reader takes an empty multipart for a file.
fn without_text_files(part: Part) -> Part? {
  from part

  if may_pass_for_text(part) { return none }
  if not part.is_multipart or part.parts.is_empty() { return part }
  kept = part.parts.filter_map(inner => without_text_files(inner))
  if kept.is_empty() { none } else { Part { ..part, parts: kept } }
}

// `rest` is the message as if `files` had never been attached. Just leaving them out of its text
// wouldn't do, since one may have been chosen in place of the sender's own version.
pub type Contents { files: List<Part>, rest: Part? }

pub fn Contents.new(message: Part) -> Contents {
  Contents { files: text_files(message), rest: without_text_files(message) }
}

pub fn Contents.body(self) -> List<Part> { @rest?.body_parts("text/plain") else [] }

// Returns them in order. The reader also counts text whose name is empty, but that's in `body`.
pub fn Contents.attachments(self, body: [Part]) -> List<Part> {
  others = @rest?.attachments() else []
  files = @files + others.filter(file => not body.any(part => part.start == file.start))
  files.sorted_by(file => file.start)
}
