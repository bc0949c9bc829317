// Reduces a message in the mailbox to what the bill needs from it.
import sha256
import time
import zone
import extra/mbox
import extra/mime
import ./item_lines { ItemLine, Reading }
import ./joints
import ./marks { Mark }
import ./parts { Contents }

// Why some or all of an email wasn't read.
pub type Flaw =
  | damaged(detail: Text)
  | html_only
  | attachment(name: Text)
  | outside_text(Reading)
  | no_sender
  | marked(Mark)

// Two copies of one email are equal but for `mark`, whatever mail programs have added to their
// headers. The `identity` and `sent` fields are here to tell a copy from a new email with the same
// lines. So that they can tell a copy too, `lines` are kept even if the email is refused.
pub data Email {
  identity: List<u8>,  // its Message-ID, and then a hash of its body if that isn't enough
  sent: Text,
  surveyor: Text,
  lines: List<ItemLine>,
  flaws: List<Flaw>,
  lacks_sender: Bool = false,
  mark: Mark? = none,
}

const unknown_sender = "unknown sender"
const run_together = "another email begins inside it"

// The day on the sender's own calendar.
pub fn Email.date(self) -> time.Date? { zone.parse_email_date(@sent)?.local_time().date }

// Returns why none of its lines may be used, or none if they may.
pub fn Email.refusal(self) -> Flaw? {
  if @mark is some(mark) { :marked(mark) } else if @lacks_sender { :no_sender } else { none }
}

// Whether it has nothing to apply, and nothing to list.
pub fn Email.is_empty(self) -> Bool {
  @lines.is_empty() and @flaws.is_empty() and @refusal() is none
}

// Returns none unless the email is from exactly one address, since a conflict has to name someone.
fn read_surveyor(headers: mime.Headers) -> Text? {
  [field] = headers.get_all("from") else return none
  senders = mime.parse_mailboxes_strict(field) catch _ { return none }
  [sender] = senders else return none
  if sender.address.is_empty() { none } else { sender.address }
}

fn is_picture_or_signature(kind: Str) -> Bool {
  kind.starts_with("image/")
    or kind is "application/pgp-signature" | "application/pkcs7-signature"
      | "application/x-pkcs7-signature"
}

// Attachments aren't read. Photos, logos and signatures beside item lines are usual, so they pass
// without comment. Any other kind of file may hold more figures, and so may any that comes alone.
fn may_hold_figures(attachment: mime.Part, has_item_lines: Bool) -> Bool {
  not has_item_lines or not is_picture_or_signature(attachment.headers.content_type())
}

// Returns the message's item lines, and the parts that were passed over but might have more.
// `line_above` came just before the message.
fn read_body(message: mime.Part, line_above: Str) -> (List<ItemLine>, List<Flaw>) {
  split = parts.Split.new(message)
  Contents { text, other_text, has_html_only, attachments } = split.contents() catch e {
    fail Flaw.damaged("{e}")
  }

  if joints.is_in_body(message, attachments, [text, other_text]) { fail Flaw.damaged(run_together) }

  lines = item_lines.find(text)
  var flaws = List<Flaw>()
  if has_html_only { flaws.push(:html_only) }

  has_item_lines = lines.any(line => not line.is_quoted)
  for attachment in attachments {
    if may_hold_figures(attachment, has_item_lines) {
      flaws.push(:attachment(attachment.headers.file_name() else attachment.headers.content_type()))
    }
  }

  subject = message.headers.get_text("subject") else ""
  for reading in item_lines.find_only_in([line_above, subject, other_text], text, lines) {
    flaws.push(:outside_text(reading))
  }

  (lines, flaws)
}

// Stands in for a missing Message-ID. Two emails that couldn't be read in full may differ in just
// the parts that weren't, and then both have to be listed. Line endings and spacing don't count.
fn fingerprint(text: [u8]) -> List<u8> {
  copy sha256.sha256(text.filter(byte => not byte.is_space()))[..]
}

// `separator` is the line that began the message in the mailbox.
pub fn read(take stored: mbox.Message, separator: Str) -> Email {
  // Every line of an mbox file has an ending. What's left of one without may be another valid line.
  is_cut_short = stored.bytes.last() is some(byte) and byte != '\n'
  is_folder_data = stored.is_folder_data()

  // This comes first, since the joint may be in a field that's taken out with the flags.
  has_joint_in_header = joints.is_in_header(separator, stored.bytes)
  flags = stored.take_flags()
  (message, problems) = mime.parse(stored.bytes, mime.Limits {})
  surveyor = read_surveyor(message.headers)

  // A separator with no proper date may be a line of the last email's text, with a figure on it.
  // What follows then seldom has a From field. It's listed whole, and that line counts as its own.
  stray_line = if stored.received_at is none { separator } else { "" }
  may_be_fragment = message.headers.get("from") is none and not is_folder_data
  (own_line, line_above) = if may_be_fragment { (stray_line, "") } else { ("", stray_line) }

  (lines, flaws) = if is_cut_short {
    ([], [Flaw.damaged("the mailbox ends in the middle of a line")])
  } else if problems.first() is some(problem) {
    ([], [Flaw.damaged("{problem}")])
  } else if has_joint_in_header {
    ([], [Flaw.damaged(run_together)])
  } else {
    read_body(message, line_above) catch flaw { ([], [flaw]) }
  }

  // An email with no item lines loses nothing by a mark or a bad address, so neither is recorded.
  mark = if lines.is_empty() { none } else { marks.read(flags, message.headers) }
  is_damaged = flaws is [:damaged(_)]
  lacks_sender = surveyor is none and not is_damaged and (may_be_fragment or not lines.is_empty())

  // If emails have run together, the first one's ID says nothing about the second.
  has_joint = is_damaged and (has_joint_in_header or joints.may_be_in_damaged_body(message))
  var identity = message.headers.get("message-id") else []
  if has_joint or (identity.is_empty() and (lacks_sender or not flaws.is_empty())) {
    identity += fingerprint(concat([own_line, message.body]))
  }

  Email {
    identity,
    sent: message.headers.get_text("date") else "",
    surveyor: surveyor else unknown_sender,
    lines,
    flaws,
    lacks_sender,
    mark,
  }
}
