// Tells whether a mail program has set an email aside, though it's still in the mailbox.
import extra/mbox
import extra/mime

pub table Mark | description: Str {
  deleted      | "deleted"
  spam         | "spam"
  draft        | "a draft"
}

// Gmail encodes the field if a label isn't ASCII.
fn read_labels(headers: mime.Headers) -> List<Text> {
  fields = headers.get_all("x-gmail-labels").map(mime.decode_header_text).join(",")
  fields.split(',').map(label => label.trim().lower_ascii())
}

// Returns the first mark that fits.
pub fn read(flags: mbox.Flags, headers: mime.Headers) -> Mark? {
  labels = read_labels(headers)
  if flags.standard.has(:deleted) or labels.has("trash") or labels.has("bin") { return :deleted }
  if labels.has("spam") { return :spam }
  if flags.standard.has(:draft) or labels.has("draft") or labels.has("drafts") { return :draft }
  none
}
