// Reduces a message in the mailbox to what the bill needs from it.
import sha256
import time
import zone
import extra/mbox
import extra/mime { Part }
import ./item_lines { ItemLine, Reading }
import ./joints
import ./marks { Mark }
import ./parts { Contents }

// Why some or all of an email wasn't read.
pub type Flaw =
  | damaged(detail: Text)
  | html_only
  | attachment(name: Text)
  | outside_text(Reading)
  | no_sender
  | marked(Mark)

// Two copies of one email are equal but for `mark`, whatever mail programs have added to their
// headers. The `identity` and `sent` fields are here to tell a copy from a new email with the same
// lines. So that they can tell a copy too, `lines` are kept even if the email is refused.
pub data Email {
  identity: List<u8>,  // its Message-ID, and then a hash of its body if that isn't enough
  sent: Text,
  surveyor: Text,
  lines: List<ItemLine>,
  flaws: List<Flaw>,
  lacks_sender: Bool = false,
  mark: Mark? = none,
}

const unknown_sender = "unknown sender"
const cut_short = "the mailbox ends in the middle of a line"
const run_together = "another email begins inside it"

// The day on the sender's own calendar.
pub fn Email.date(self) -> time.Date? { zone.parse_email_date(@sent)?.local_time().date }

// Returns why none of its lines may be used, or none if they may.
pub fn Email.refusal(self) -> Flaw? {
  if @mark is some(mark) { :marked(mark) } else if @lacks_sender { :no_sender } else { none }
}

// Whether it has nothing to apply, and nothing to list.
pub fn Email.is_empty(self) -> Bool {
  @lines.is_empty() and @flaws.is_empty() and @refusal() is none
}

// Returns none unless the email is from exactly one address, since a conflict has to name someone.
fn read_surveyor(headers: mime.Headers) -> Text? {
  [field] = headers.get_all("from") else return none
  senders = mime.parse_mailboxes_strict(field) catch _ { return none }
  [sender] = senders else return none
  if sender.address.is_empty() { none } else { sender.address }
}

fn read_sent(headers: mime.Headers) -> Text { headers.get_text("date") else "" }

fn is_picture_or_signature(kind: Str) -> Bool {
  kind.starts_with("image/")
    or kind is "application/pgp-signature" | "application/pkcs7-signature"
      | "application/x-pkcs7-signature"
}

// Attachments aren't read. Photos, logos and signatures beside item lines are usual, so they pass
// without comment. Any other kind of file may hold more figures, and so may any that comes alone.
fn may_hold_figures(attachment: Part, has_item_lines: Bool) -> Bool {
  not has_item_lines or not is_picture_or_signature(attachment.headers.content_type())
}

fn unread_parts(contents: Contents, lines: [ItemLine]) -> List<Flaw> {
  var flaws = List<Flaw>()
  if contents.has_html_only { flaws.push(:html_only) }

  has_item_lines = lines.any(line => not line.is_quoted)
  for attachment in contents.attachments {
    if may_hold_figures(attachment, has_item_lines) {
      flaws.push(:attachment(attachment.headers.file_name() else attachment.headers.content_type()))
    }
  }

  flaws
}

// What the way that a message is stored tells about it. A separator with no proper date is kept as
// `stray_line`, since it may be a line of the last email's text, with a figure on it.
type Envelope {
  stray_line: Str,
  is_folder_data: Bool,
  is_cut_short: Bool,
  has_joint_in_header: Bool,
  flags: mbox.Flags,
}

// Takes the mailbox's own fields out of the message's header.
fn take_envelope(edit stored: mbox.Message, separator: Str) -> Envelope {
  from separator

  Envelope {
    stray_line: if stored.received_at is none { separator } else { "" },
    is_folder_data: stored.is_folder_data(),
    // Each line of a mailbox has an ending. What's left of one without may be another valid line.
    is_cut_short: stored.bytes.last() is some(byte) and byte != '\n',
    has_joint_in_header: joints.is_in_header(separator, stored.bytes),
    flags: stored.take_flags(),  // This comes last, since a joint may be in a field that it takes.
  }
}

// Whether it may be just the rest of the last email's text, which seldom has a From field. Then
// it's listed whole, and any stray line counts as its own.
fn may_be_fragment(message: Part, envelope: Envelope) -> Bool {
  message.headers.get("from") is none and not envelope.is_folder_data
}

fn figures_outside_text(
  message: Part,
  envelope: Envelope,
  contents: Contents,
  lines: [ItemLine],
) -> List<Flaw> {
  stray_line = if may_be_fragment(message, envelope) { "" } else { envelope.stray_line }
  subject = message.headers.get_text("subject") else ""
  item_lines.find_only_in([stray_line, subject, contents.other_text], contents.text, lines)
    .map(reading => Flaw.outside_text(reading))
}

// Line endings and spacing don't count.
fn body_hash(message: Part, envelope: Envelope) -> List<u8> {
  stray_line = if may_be_fragment(message, envelope) { envelope.stray_line } else { "" }
  text = concat([stray_line, message.body])
  copy sha256.sha256(text.filter(byte => not byte.is_space()))[..]
}

// How much of an email its lines and its Message-ID account for.
type Extent = wholly_read | partly_read | may_have_joint

// Two emails that weren't read in full may differ in just the parts that weren't, and then both
// have to be listed. A Message-ID tells them apart, but says nothing of an email after a joint.
fn identify(message: Part, envelope: Envelope, extent: Extent) -> List<u8> {
  message_id = message.headers.get("message-id") else []
  needs_hash = match extent {
    :wholly_read => false
    :partly_read => message_id.is_empty()
    :may_have_joint => true
  }

  if needs_hash { message_id + body_hash(message, envelope) } else { message_id }
}

fn intact_email(message: Part, envelope: Envelope, contents: Contents) -> Email {
  lines = item_lines.find(contents.text)
  flaws = unread_parts(contents, lines) + figures_outside_text(message, envelope, contents, lines)
  surveyor = read_surveyor(message.headers)

  // An email with no item lines loses nothing by a mark or a bad address, so neither is recorded.
  mark = if lines.is_empty() { none } else { marks.read(envelope.flags, message.headers) }
  lacks_sender = surveyor is none and (not lines.is_empty() or may_be_fragment(message, envelope))
  extent: Extent = if lacks_sender or not flaws.is_empty() { :partly_read } else { :wholly_read }
  Email {
    identity: identify(message, envelope, extent),
    sent: read_sent(message.headers),
    surveyor: surveyor else unknown_sender,
    lines,
    flaws,
    lacks_sender,
    mark,
  }
}

// Why none of an email can be read.
type Damage { detail: Text }

// It's listed just once, whatever its mark or its sender.
fn damaged_email(message: Part, envelope: Envelope, damage: Damage) -> Email {
  may_have_joint = envelope.has_joint_in_header or joints.may_be_in_damaged_body(message)
  Email {
    identity: identify(
      message,
      envelope,
      if may_have_joint { :may_have_joint } else { :partly_read },
    ),
    sent: read_sent(message.headers),
    surveyor: read_surveyor(message.headers) else unknown_sender,
    lines: [],
    flaws: [:damaged(damage.detail)],
  }
}

// All damage is found here, and the first that's found is the one that's reported.
fn read_unless_damaged(
  message: Part,
  problems: [mime.RecoverableError],
  envelope: Envelope,
) -> Email {
  if envelope.is_cut_short { fail Damage { detail: cut_short } }
  if problems.first() is some(problem) { fail Damage { detail: "{problem}" } }
  if envelope.has_joint_in_header { fail Damage { detail: run_together } }

  split = parts.Split.new(message)
  contents = split.contents() catch e { fail Damage { detail: "{e}" } }
  if joints.is_in_body(message, contents) { fail Damage { detail: run_together } }
  intact_email(message, envelope, contents)
}

// `separator` is the line that began the message in the mailbox.
pub fn read(take stored: mbox.Message, separator: Str) -> Email {
  envelope = take_envelope(edit stored, separator)
  (message, problems) = mime.parse(stored.bytes, mime.Limits {})
  read_unless_damaged(message, problems, envelope) catch damage {
    damaged_email(message, envelope, damage)
  }
}
