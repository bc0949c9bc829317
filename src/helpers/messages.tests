// Writes emails as they're stored in a mailbox, and reads one back.
import extra/mbox
import ../emails { Email }
import ../item_lines

pub const separator = "From ann Mon Jan  4 09:00:00 2027\n"

// The message in which a mail program keeps its own data.
pub const folder_data = "{separator}X-IMAP: 1799000000 0000000003\n\nInternal data.\n\n"

// An email that was sent on that day of January. `fields` go at the end of its header.
pub fn mail(sender: Str, day: Int, text: Str, fields: Str = "") -> Text {
  header = "From: {sender}@site.example\nDate: {day} Jan 2027 09:00:00 +0000\n"
  "{separator}{header}Message-ID: <{day}@site.example>\nSubject: Measurements\n{fields}\n{text}\n\n"
}

pub const item_line = "A-1 2.5 m rev 1 base 0"
pub const from_ann = "From: Ann Lee <ann@site.example>\n"
pub const plain_part = "Content-Type: text/plain\n\n{item_line}"
pub const html_part = "Content-Type: text/html\n\n<p>{item_line}</p>"

pub fn multipart(kind: Str, parts: [Str]) -> Text {
  body = parts.map(part => "--b\n{part}\n").join("")
  "{from_ann}Content-Type: multipart/{kind}; boundary=b\n\n{body}--b--\n"
}

// The contents are a whole email, so that they suit any kind.
pub fn attached(kind: Str, name: Str) -> Text {
  contents = "From: bob\n\nB-1 1 m rev 1 base 0"
  "Content-Type: {kind}\nContent-Disposition: attachment; filename={name}\n\n{contents}"
}

// Ends the last line, as it would be in a mailbox.
pub fn email_of(message: Str) -> Email {
  emails.read(mbox.Message { bytes: concat([message.trim_suffix("\n"), "\n"]) }, "From x")
}

pub fn expect_only_the_item_line(email: Email) {
  expect email.lines == item_lines.find(item_line) and email.lines.size == 1
  expect email.flaws.is_empty() and email.refusal() is none
}

pub fn gmail_labels(list: Str) -> Text { "X-Gmail-Labels: {list}\n" }

// The field for a `mail` whose text is several parts.
pub const in_parts = "Content-Type: multipart/mixed; boundary=b\n"
