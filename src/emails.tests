import codec

const item_line = "A-1 2.5 m rev 1 base 0"
const from_ann = "From: Ann Lee <ann@site.example>\n"
const plain_part = "Content-Type: text/plain\n\n{item_line}"
const html_part = "Content-Type: text/html\n\n<p>{item_line}</p>"

fn email_of(message: Str) -> Email { read(mbox.Message { bytes: copy message.bytes }) }

fn multipart(kind: Str, parts: [Str]) -> Text {
  body = parts.map(part => "--b\n{part}\n").join("")
  "{from_ann}Content-Type: multipart/{kind}; boundary=b\n\n{body}--b--\n"
}

// The contents are a whole email, so that they suit any kind.
fn attached(kind: Str, name: Str) -> Text {
  contents = "From: bob\n\nB-1 1 m rev 1 base 0"
  "Content-Type: {kind}\nContent-Disposition: attachment; filename={name}\n\n{contents}"
}

fn expect_only_the_item_line(email: Email) {
  expect email.lines == item_lines.find(item_line) and email.lines.size == 1
  expect email.flaws.is_empty()
}

test "an email gives its surveyor, its day and its item lines" {
  email = email_of("{from_ann}Date: Tue, 5 Jan 2027 23:30:00 -0500\n\nHello,\n{item_line}\n")
  expect email.surveyor == "ann@site.example"
  expect email.date() == time.Date.of(2027, 1, 5)
  expect_only_the_item_line(email)
}

test "an email needs no date" {
  email = email_of("{from_ann}{each("", "Date: soon\n")}\n{item_line}\n")
  expect email.date() is none
  expect_only_the_item_line(email)
}

test "encoded text is decoded" {
  expect_only_the_item_line(
    email_of(
      from_ann + each(
        "Content-Transfer-Encoding: base64\n\n{codec.base64(item_line)}\n",
        "Content-Type: text/plain; charset=iso-8859-1\nContent-Transfer-Encoding: quoted-printable\n\nA-1=A02.=\n5 m rev 1 base 0\n",
      )
    )
  )
}

test "text that's sent as both plain and HTML is read once" {
  expect_only_the_item_line(email_of(multipart("alternative", [plain_part, html_part])))
}

test "HTML alone is a flaw" {
  email = email_of("{from_ann}{html_part}")
  expect email.lines.is_empty() and email.flaws == [:html_only]
}

test "a photo or a signature beside item lines is no flaw" {
  kind = each("image/png", "IMAGE/JPEG", "application/pgp-signature", "application/pkcs7-signature")
  expect_only_the_item_line(email_of(multipart("mixed", [plain_part, attached(kind, "a")])))
}

test "any other attachment beside item lines is a flaw" {
  kind = each(
    "text/csv",
    "text/plain",
    "message/rfc822",
    "application/vnd.ms-excel",
    "application/vnd.openxmlformats-officedocument.spreadsheetml.sheet",
    "application/pdf",
    "application/zip",
    "application/ms-tnef",
    "application/octet-stream",
    "unheard/of",
  )

  email = email_of(multipart("mixed", [plain_part, attached(kind, "more")]))
  expect email.lines == item_lines.find(item_line) and email.flaws == [:attachment("more")]
}

test "even a photo is a flaw in an email with no item lines of its own" {
  text = each("\nSee the file.", "\n> {item_line}")
  email = email_of(multipart("mixed", [text, attached(each("application/pdf", "image/png"), "a")]))
  expect email.lines.all(line => line.is_quoted) and email.flaws == [:attachment("a")]
}

test "a file is a flaw if it's uuencoded in the text, or is inside the HTML version" {
  sheet =
    "Content-Type: application/vnd.ms-excel\nContent-Disposition: inline; filename=rest.xls\n\nx"
  rich_version =
    "Content-Type: multipart/mixed; boundary=c\n\n--c\n{html_part}\n--c\n{sheet}\n--c--"
  email = email_of(
    each(
      "{from_ann}\n{item_line}\n\nbegin 644 rest.xls\n#86)C\n`\nend\n",
      multipart("alternative", [plain_part, rich_version]),
    )
  )

  expect email.lines == item_lines.find(item_line) and email.flaws == [:attachment("rest.xls")]
}

test "none of a damaged email is used" {
  email = email_of(
    each(
      multipart("mixed", [plain_part]).replace("--b--\n", ""),
      "{from_ann}Content-Transfer-Encoding: base64\n\n{codec.base64(item_line)}\nQ\n",
      "{from_ann}Content-Type: text/plain; charset=unheard-of\n\n{item_line}\n",
    )
  )

  expect email.lines.is_empty() and email.flaws is [:damaged(_)]
}

test "item lines need exactly one sender" {
  from =
    each("", "From:\n", "From: <>\n", "From: a@x, b@x\n", "From: a@x\nFrom: b@x\n", "From: <a@x\n")
  email = email_of("{from}Subject: Figures\n\n{item_line}\n")
  expect email.lines.is_empty() and email.flaws == [:no_sender]
  expect email_of("{from}Subject: Lunch\n\nAt one?\n").flaws.is_empty()
}

test "a deleted email isn't used" {
  email = email_of("{from_ann}{each("X-Status: D", "X-Mozilla-Status: 0009")}\n\n{item_line}\n")
  expect email.lines.is_empty() and email.flaws == [:deleted]
}

test "a copy of an email equals it, and a new email with the same lines doesn't" {
  original = "{from_ann}Message-ID: <1@x>\nDate: 5 Jan 2027 09:00 +0000\n\n{item_line}\n"
  expect email_of("Received: by x\nStatus: RO\n{original}".replace("\n", "\r\n"))
    == email_of(original)
  expect email_of(original.replace("<1@x>", "<2@x>")) != email_of(original)
  expect email_of(original.replace("09:00", "09:01")) != email_of(original)
}
