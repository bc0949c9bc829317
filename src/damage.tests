// Damages a mailbox file. Whatever is then lost, nothing may be made up or go missing in silence.
import codec
import extra/mbox
import server/scenarios { CommandResult }
import ./emails
import ./helpers/tool { bill_for }

type Format = plain | base64 | multipart

// How an email is parted from the one before it.
type Joint = whole | no_line_ending | no_date | covered_by_length

data Email { format: Format, joint: Joint, has_address: Bool, has_more_fields: Bool }
type Mailbox = List<Email> where 1 <= it.size <= 4

// Each email has a sender and an item of its own, which are named after its position.
fn item_line(at: Int) -> Text { "A-{at} 7 nr rev 1 base 0" }

fn Email.header(self, at: Int) -> Text {
  more = if @has_more_fields { "Received: by x\n\tfor qs\nMessage-ID: <{at}@x>\n" } else { "" }
  "{more}From: s{at}{if @has_address { "@x" } else { "" }}\n" + match @format {
    :plain => ""
    :base64 => "Content-Transfer-Encoding: base64\n"
    :multipart => "Content-Type: multipart/mixed; boundary=b{at}\n"
  }
}

fn Email.body(self, at: Int) -> Text {
  text = "{item_line(at)}\nThanks\n"
  match @format {
    :plain => text
    :base64 => "{codec.base64(text)}\n"
    :multipart => "--b{at}\n\n{text}--b{at}--\n"
  }
}

// It's written from the end, because a Content-Length may cover all that follows.
fn mbox_file(mailbox: Mailbox) -> Text {
  var rest = "", joint = Joint.whole
  for at, email in reverse mailbox {
    body = if joint == :no_line_ending {
      email.body(at).trim_end() + rest
    } else {
      email.body(at) + rest
    }

    length = if joint == :covered_by_length { "Content-Length: {body.size}\n" } else { "" }
    joint = if at == 0 { :whole } else { email.joint }
    date = if joint == :no_date { "" } else { " Mon Jan  4 09:00:00 2027" }
    rest = "From s{at}{date}\n{email.header(at)}{length}\n{body}"
  }

  rest
}

// Returns how many of the mailbox's items are in the bill.
fn expect_true_figures(outcome: CommandResult, mailbox: Mailbox) -> Int {
  rows = outcome.stdout.lines().map(line => line.words().list().join(" "))
  var count = 0
  for at in 0..mailbox.size {
    for row in rows.filter(row => row.starts_with("A-{at} 7 nr rev 1,")) {
      expect row.starts_with("A-{at} 7 nr rev 1, from s{at}")
      count += 1
    }
  }

  count
}

test "however emails run together, each figure is its sender's, or there's a warning" (
  mailbox: Mailbox,
) with scenarios {
  outcome = bill_for(mbox_file(mailbox))
  count = expect_true_figures(outcome, mailbox)
  expect outcome.exit_code == if count == mailbox.size { 0 } else { 1 }
  if mailbox[1..].all(email => email.joint == :whole) { expect count == mailbox.size }

  // A quoted line isn't listed if it's been seen before, so that's no warning to rely on.
  expect not outcome.stdout.contains("quoted or forwarded")
}

test "if a mailbox is cut in the middle of an email's line, just that email is left out" (
  mailbox: Mailbox,
  place: u16,
) with scenarios {
  file = mbox_file(mailbox.map(email => Email { ..email, joint: :whole }))
  kept = file.first_bytes(Int(place) % file.size)

  // A cut at the end of a line may leave a sound mailbox, and so may one in a separator.
  last_line = kept.cut_last('\n').1 else kept
  if last_line.starts_with("From ") or "From ".starts_with(last_line) { return }

  outcome = bill_for(kept)
  expect outcome.exit_code == 1
  expect expect_true_figures(outcome, mailbox) == kept.count("From s") - 1
}

// Each kind of separator that the mbox reader knows.
table Separator | line: Str {
  dated         | "From s@x Mon Jan  4 09:00:00 2027"
  zoned         | "From 17@xxx Mon Jan 04 09:00:00 +0000 2027"
  oddly_dated   | "From s@x Mon, 4 Jan 2027 09:00:00 +0000"
  address       | "From s@x"
  dash          | "From -"
  bare          | "From "
}

// What comes with an email's item line, or in place of it.
type Extra = nothing | encoding | page | photo | text_file | email | uuencoded | only_photo

const photo = "Content-Type: image/png\nContent-Transfer-Encoding: base64\n\nAAEC+/8D\nBAU=\n"

// The boundary is always the same, as it is when an email is delivered again. The mailbox's own
// fields are there too, since those are taken out before the rest is read.
fn delivered(separator: Separator, extra: Extra, at: Int) -> Text {
  text = "Good morning.\n{item_line(at)}\n"
  mixed = "Content-Type: multipart/mixed; boundary=\"b\"\n\n--b\n\n{text}--b\n"
  header = "Received: by x\n\tfor qs\nStatus: RO\nFrom: s{at}@x\nMessage-ID: <{at}@x>\nX-UID: 12\n"
  "{separator.line}\n{header}" + match extra {
    :nothing => "\n{text}> Thanks\n"
    :encoding => "Content-Transfer-Encoding: base64\n\n{codec.base64(text)}\n"
    :page => "{mixed}Content-Type: text/html\n\n<p class=\"a\">Hello<!-- all --></p>\n--b--\n"
    :photo => "{mixed}{photo}--b--\n"
    :text_file => "{mixed}Content-Type: text/plain; name=a\n\nSome notes\n> and more\n--b--\n"
    :email => "{mixed}Content-Type: message/rfc822\n\n>{separator.line}\nFrom: a\n\n> Hi\n--b--\n"
    :uuencoded => "\n{text}begin 644 a\n#86)C\n`\nend\n"
    :only_photo => photo
  }
}

// Reads a mailbox that the reader takes for one email.
fn only_email(file: Str) -> emails.Email {
  [message] = mbox.parse(file) else panic("there's no other separator at the start of a line")
  emails.read(message, file.cut('\n').0)
}

test "wherever a line is cut, an email that's added there is damaged along with the first" (
  separator: Separator,
  first: Extra,
  second: Extra,
  has_cr: Bool,
) {
  ending = if has_cr { "\r\n" } else { "\n" }
  whole = delivered(separator, first, 0).replace("\n", ending)
  added = delivered(separator, second, 1).replace("\n", ending)
  expect only_email(whole).flaws is not [:damaged(_)]

  above = delivered(separator, :nothing, 2).replace("\n", ending)
  for size in 1..whole.size {
    if whole[size - 1] == '\n' { continue }
    joined = whole[..size] + added

    // If the reader doesn't know what's left of the separator, they join the email above too.
    email = only_email(if mbox.parse(above + joined).size == 1 { above + joined } else { joined })
    expect email.lines.is_empty() and email.flaws is [:damaged(_)]
  }
}

test "an email that's cut twice, with other mail added each time, is listed twice" (
  separator: Separator,
  first: Extra,
  second: Extra,
) with scenarios {
  kept = delivered(separator, first, 0).first_bytes(each(110, 190)).trim_end()
  file = kept + delivered(separator, :nothing, 1) + kept + delivered(separator, second, 2)
  outcome = bill_for(file)
  expect outcome.stdout.lines().first() == "Bill of quantities: 0 items, 0 conflicts, 2 not used"
  expect bill_for(file.repeat(2)) == outcome
}

test "an email with no From field isn't taken for the rest of one that was cut" {
  kept = delivered(:dated, :nothing, 0).cut_text(each("ssage-ID", "orning")).0
  added = delivered(:dated, :nothing, 1).replace("From: s1@x\n", "")
  expect only_email(kept + added).flaws is [:damaged(_)]
}

test "a field that only reads like a separator does no damage" {
  field = each(
    "Subject: From 10:30 on 4 Jan 2027",
    "Subject: “From 10:30 on 4 Jan 2027 onward”",
    "Subject: Figures From ann@x",
    "Subject: From - and to",
    "Subject: Figures From \n the east end",
    "Received: From mx by x; 4 Jan 2027 09:00:00 +0000",
    "X-Mailbox-Line: {Separator.dated.line}",
  )

  separator = each(Separator.dated, :bare)
  email = only_email("{separator.line}\n{field}\nFrom: s@x\n\n{item_line(0)}\n")
  expect email.lines.size == 1 and email.flaws.is_empty()
}

test "whatever an attached email has in it, it's just an attachment" (
  separator: Separator,
  inner: Extra,
) {
  // Its boundary differs, as it has to, but begins in the same way.
  whole = delivered(separator, inner, 1).replace("--b", "--b2").replace("\"b\"", "b2")
  contents = each(whole, whole + delivered(separator, :nothing, 2), "From: a\n\nCut sh{whole}")
  kind = each("message/rfc822", "application/mbox", "text/plain")
  part = "Content-Type: {kind}; name=old\n\n{contents}".replace("\nFrom ", "\n>From ")
  text = "\n{item_line(0)}\n"
  parts = each("--b\n{text}--b\n{part}", "--b\n{part}--b\n{text}")
  header = "{separator.line}\nFrom: s@x\n"
  email = only_email("{header}Content-Type: multipart/mixed; boundary=b\n\n{parts}--b--\n")
  expect email.lines.size == 1 and email.flaws == [:attachment("old")]
  if contents.starts_with("From ") {
    expect only_email(header + part).flaws == [:attachment("old")]
  }
}
