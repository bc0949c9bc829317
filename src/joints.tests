// Emails that have run together are listed and change no figure, and sound ones aren't taken for
// them.
import codec
import server/scenarios
import ./emails
import ./helpers/drawn_mail { Mailbox, expect_true_figures, mbox_file, numbered_line }
import ./helpers/messages {
  email_of, expect_only_the_item_line, from_ann, in_parts, item_line, mail, multipart, plain_part,
  separator,
}
import ./helpers/samples { first_line }
import ./helpers/tool { bill_for, printed, valuation_for }
import ./item_lines

test "an email whose Content-Length covers the next one doesn't get its figures" with scenarios {
  body = "Hello.\n\n{separator}From: bob\n\nB-1 1 nr rev 1 base 0\n"
  outcome = bill_for("{separator}From: ann\nContent-Length: {body.size}\n\n{body}")
  expect outcome.stdout == """
    Bill of quantities: 0 items, 0 conflicts, 1 not used

    Not used
      The whole email, from ann (email 1)
        Reason: it can't be read: another email begins inside it.

    """
  expect outcome.exit_code == 1
}

// `rows` end with the last row's amounts.
fn expect_damage(mailbox: Str, rows: Str, until: Int, damaged_count: Int) {
  counts = "{damaged_count} not used"
  note = "since email 0; until email {until}; {counts}; 0 with no rate; undisputed only"
  expected = printed("{rows},{note}", "{counts}, 0 with no rate")
  expect valuation_for("--undisputed", mailbox) == expected
}

const in_base64 = "Content-Transfer-Encoding: base64\n"
const doors_in_base64 = "Sk9JTi0xMDAgMTQgbnIgcmV2IDEgYmFzZSAwCg=="

test "emails that run together in a header aren't used, and a later copy is" with scenarios {
  pads = mail("cy", 6, "CONC-020 4 m3 rev 1 base 0")
  mailbox = "{separator}From: ann@site.example\nContent-Transfer-Encoding: 7bit\nSubject: First mea"
    + mail("bob", 5, doors_in_base64, in_base64)
    + "{separator}Date: 5 Jan 2027 09:00:00 +0000\nReceived: from mx.si"
    + pads.repeat(2)

  rows = """
    CONC-020,"Pads, grid A",m3,150.00,0.000,4.000,0.00,600.00,600.00,
    Total CONC,,,,,,0.00,600.00,600.00,
    Total,,,,,,0.00,600.00,600.00
    """

  expect_damage(mailbox, rows, until: 3, damaged_count: 2)
}

test "an email that's cut in a photo and delivered again isn't used" with scenarios {
  parts = """
    --b
    Content-Type: text/plain

    CONC-010 13 m3 rev 2 base 1
    --b
    Content-Type: image/jpeg
    {in_base64}
    AAECAwQFBgcICQoLDA0ODxAREhMUFRYXGBkaGxwdHh8gISIjJCUmJygpKissLS4vMDEyMzQ1Njc4
    OTo7PD0+P0BBQkNERUZHSElKS0xNTk9QUVJTVFVWV1hZWltcXV5fYGFiY2RlZmdoaWprbG1ub3Bx
    cnN0dXZ3eHl6e3x9fn+AgYKDhIWGh4iJiouMjY6PkJGSk5SVlpeYmZqbnJ2en6ChoqOkpaanqKmq
    --b--
    """

  whole = mail("bob", 5, parts, in_parts)
  mailbox = mail("ann", 4, "CONC-010 12.5 m3 rev 1 base 0") + whole.cut_text("uMjY6").0 + whole
  rows = """
    CONC-010,Slab,m3,142.50,0.000,12.500,0.00,1781.25,1781.25,
    Total CONC,,,,,,0.00,1781.25,1781.25,
    Total,,,,,,0.00,1781.25,1781.25
    """

  expect_damage(mailbox, rows, until: 2, damaged_count: 1)
}

test "emails that run together aren't used if their separators are just From" with scenarios {
  mailbox = "From \nFrom: ann@site.example\n\nMorning. Figu"
    + "From \nFrom: bob@site.example\n{in_base64}\n{doors_in_base64}\n"
  expect_damage(mailbox, "Total,,,,,,0.00,0.00,0.00", until: 1, damaged_count: 1)
}

test "emails that have run together are a copy only if both are the same again" with scenarios {
  kept = mail("bob", 5, "Morning. Figu").trim_end()
  doors = mail("cy", 6, "JOIN-100 14 nr rev 1 base 0")
  pads = mail("di", 7, "CONC-020 4 m3 rev 1 base 0")
  outcome = bill_for(mail("ann", 4, first_line) + kept + doors + kept + pads + kept + doors)
  expect outcome.stdout == """
    Bill of quantities: 1 item, 0 conflicts, 2 not used

    Trade CONC
      CONC-010  12.500  m3  rev 1, from ann@site.example (email 1, 2027-01-04)
      Total     12.500  m3

    Not used
      The whole email, from bob@site.example (email 2, 2027-01-05)
        Reason: it can't be read: another email begins inside it.
      The whole email, from bob@site.example (email 3, 2027-01-05)
        Reason: it can't be read: another email begins inside it.

    """
  expect outcome.exit_code == 1
}

test "prose that begins with From, or an attached email, doesn't make an email damaged" {
  prose = each("From 09:00 on 4 Jan 2027 we measured\n", "From Monday\n\n", "From the east end\n")
  expect_only_the_item_line(email_of("{from_ann}\n{prose}{item_line}\nFrom: gridline A\n"))

  inner = "Content-Type: message/rfc822\n\nFrom bob Mon Jan  4 09:00:00 2027\nFrom: bob\n\nHello"
  email = email_of(multipart("mixed", [plain_part, inner]))
  expect email.lines == item_lines.find(item_line)
    and email.flaws == [:attachment("message/rfc822")]
}

test "however emails run together, each figure is its sender's, or there's a warning" (
  mailbox: Mailbox,
) with scenarios {
  outcome = bill_for(mbox_file(mailbox))
  count = expect_true_figures(outcome, mailbox)
  expect outcome.exit_code == if count == mailbox.size { 0 } else { 1 }
  if mailbox[1..].all(email => email.start == :whole) { expect count == mailbox.size }

  // A quoted line isn't listed if it's been seen before, so that's no warning to rely on.
  expect not outcome.stdout.contains("quoted or forwarded")
}

// Each kind of separator that the mbox reader knows.
table Separator | line: Str {
  dated         | "From s@x Mon Jan  4 09:00:00 2027"
  zoned         | "From 17@xxx Mon Jan 04 09:00:00 +0000 2027"
  oddly_dated   | "From s@x Mon, 4 Jan 2027 09:00:00 +0000"
  address       | "From s@x"
  dash          | "From -"
  bare          | "From "
}

// What comes with an email's item line, or in place of it.
type Extra = nothing | encoding | page | photo | text_file | email | uuencoded | only_photo

const photo = "Content-Type: image/png\nContent-Transfer-Encoding: base64\n\nAAEC+/8D\nBAU=\n"

// The boundary is always the same, as it is when an email is delivered again. The mailbox's own
// fields are there too, since those are taken out before the rest is read.
fn delivered(style: Separator, extra: Extra, at: Int) -> Text {
  text = "Good morning.\n{numbered_line(at)}\n"
  mixed = "Content-Type: multipart/mixed; boundary=\"b\"\n\n--b\n\n{text}--b\n"
  header = "Received: by x\n\tfor qs\nStatus: RO\nFrom: s{at}@x\nMessage-ID: <{at}@x>\nX-UID: 12\n"
  "{style.line}\n{header}" + match extra {
    :nothing => "\n{text}> Thanks\n"
    :encoding => "Content-Transfer-Encoding: base64\n\n{codec.base64(text)}\n"
    :page => "{mixed}Content-Type: text/html\n\n<p class=\"a\">Hello<!-- all --></p>\n--b--\n"
    :photo => "{mixed}{photo}--b--\n"
    :text_file => "{mixed}Content-Type: text/plain; name=a\n\nSome notes\n> and more\n--b--\n"
    :email => "{mixed}Content-Type: message/rfc822\n\n>{style.line}\nFrom: a\n\n> Hi\n--b--\n"
    :uuencoded => "\n{text}begin 644 a\n#86)C\n`\nend\n"
    :only_photo => photo
  }
}

// Reads a mailbox that the reader takes for one email.
fn only_email(file: Str) -> emails.Email {
  [message] = mbox.parse(file) else panic("there's no other separator at the start of a line")
  emails.read(message, file.cut('\n').0)
}

test "wherever a line is cut, an email that's added there is damaged along with the first" (
  style: Separator,
  first: Extra,
  second: Extra,
  has_cr: Bool,
) {
  ending = if has_cr { "\r\n" } else { "\n" }
  whole = delivered(style, first, 0).replace("\n", ending)
  added = delivered(style, second, 1).replace("\n", ending)
  expect only_email(whole).flaws is not [:damaged(_)]

  above = delivered(style, :nothing, 2).replace("\n", ending)
  for size in 1..whole.size {
    if whole[size - 1] == '\n' { continue }
    joined = whole[..size] + added

    // If the reader doesn't know what's left of the separator, they join the email above too.
    email = only_email(if mbox.parse(above + joined).size == 1 { above + joined } else { joined })
    expect email.lines.is_empty() and email.flaws is [:damaged(_)]
  }
}

test "an email that's cut twice, with other mail added each time, is listed twice" (
  style: Separator,
  first: Extra,
  second: Extra,
) with scenarios {
  kept = delivered(style, first, 0).first_bytes(each(110, 190)).trim_end()
  file = kept + delivered(style, :nothing, 1) + kept + delivered(style, second, 2)
  outcome = bill_for(file)
  expect outcome.stdout.lines().first() == "Bill of quantities: 0 items, 0 conflicts, 2 not used"
  expect bill_for(file.repeat(2)) == outcome
}

test "an email with no From field isn't taken for the rest of one that was cut" {
  kept = delivered(:dated, :nothing, 0).cut_text(each("ssage-ID", "orning")).0
  added = delivered(:dated, :nothing, 1).replace("From: s1@x\n", "")
  expect only_email(kept + added).flaws is [:damaged(_)]
}

test "a field that only reads like a separator does no damage" {
  field = each(
    "Subject: From 10:30 on 4 Jan 2027",
    "Subject: “From 10:30 on 4 Jan 2027 onward”",
    "Subject: Figures From ann@x",
    "Subject: From - and to",
    "Subject: Figures From \n the east end",
    "Received: From mx by x; 4 Jan 2027 09:00:00 +0000",
    "X-Mailbox-Line: {Separator.dated.line}",
  )

  style = each(Separator.dated, :bare)
  email = only_email("{style.line}\n{field}\nFrom: s@x\n\n{numbered_line(0)}\n")
  expect email.lines.size == 1 and email.flaws.is_empty()
}

test "whatever an attached email has in it, it's just an attachment" (
  style: Separator,
  inner: Extra,
) {
  // Its boundary differs, as it has to, but begins in the same way.
  whole = delivered(style, inner, 1).replace("--b", "--b2").replace("\"b\"", "b2")
  contents = each(whole, whole + delivered(style, :nothing, 2), "From: a\n\nCut sh{whole}")
  kind = each("message/rfc822", "application/mbox", "text/plain")
  part = "Content-Type: {kind}; name=old\n\n{contents}".replace("\nFrom ", "\n>From ")
  text = "\n{numbered_line(0)}\n"
  parts = each("--b\n{text}--b\n{part}", "--b\n{part}--b\n{text}")
  header = "{style.line}\nFrom: s@x\n"
  email = only_email("{header}Content-Type: multipart/mixed; boundary=b\n\n{parts}--b--\n")
  expect email.lines.size == 1 and email.flaws == [:attachment("old")]
  if contents.starts_with("From ") {
    expect only_email(header + part).flaws == [:attachment("old")]
  }
}
