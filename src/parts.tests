// Which parts of an email are read, and which are listed as attachments or as HTML.
import server/scenarios { CommandResult }
import ./helpers/messages {
  attached, email_of, expect_only_the_item_line, from_ann, html_part, in_parts, item_line, mail,
  multipart, plain_part, separator,
}
import ./helpers/samples { first_line, second_figure }
import ./helpers/tool { bill_for }
import ./helpers/values { figure }
import ./item_lines { ItemLine }

test "text that's sent as both plain and HTML is read once" {
  expect_only_the_item_line(email_of(multipart("alternative", [plain_part, html_part])))
}

test "HTML alone is a flaw" {
  email = email_of("{from_ann}{html_part}")
  expect email.lines.is_empty() and email.flaws == [:html_only]
}

test "a photo or a signature beside item lines is no flaw" {
  kind = each("image/png", "IMAGE/JPEG", "application/pgp-signature", "application/pkcs7-signature")
  expect_only_the_item_line(email_of(multipart("mixed", [plain_part, attached(kind, "a")])))
}

test "an attachment beside item lines is a flaw, unless it's a picture or a signature" {
  kind = each(
    "text/csv",
    "text/plain",
    "message/rfc822",
    "application/vnd.ms-excel",
    "application/vnd.openxmlformats-officedocument.spreadsheetml.sheet",
    "application/pdf",
    "application/zip",
    "application/ms-tnef",
    "application/octet-stream",
    "unheard/of",
  )

  email = email_of(multipart("mixed", [plain_part, attached(kind, "more")]))
  expect email.lines == item_lines.find(item_line) and email.flaws == [:attachment("more")]
}

test "a photo is a flaw in an email with no item lines of its own" {
  text = each("\nSee the file.", "\n> {item_line}")
  email = email_of(multipart("mixed", [text, attached(each("application/pdf", "image/png"), "a")]))
  expect email.lines.all(line => line.is_quoted) and email.flaws == [:attachment("a")]
}

test "a file is a flaw if it's uuencoded in the text, or is inside the HTML version" {
  sheet =
    "Content-Type: application/vnd.ms-excel\nContent-Disposition: inline; filename=rest.xls\n\nx"
  rich_version =
    "Content-Type: multipart/mixed; boundary=c\n\n--c\n{html_part}\n--c\n{sheet}\n--c--"
  email = email_of(
    each(
      "{from_ann}\n{item_line}\n\nbegin 644 rest.xls\n#86)C\n`\nend\n",
      multipart("alternative", [plain_part, rich_version]),
    )
  )

  expect email.lines == item_lines.find(item_line) and email.flaws == [:attachment("rest.xls")]
}

type Grouping = mixed | alternative | related | signed | digest

// `listed` is the file's name in the report, which has its type if the name can't be shown.
table Naming | ending: Str                                         | listed: Str? {
  by_type    | "; name=trial"                                      | "trial"
  as_inline  | "\nContent-Disposition: inline; FileName=\"trial\"" | "trial"
  as_file    | "\nContent-Disposition: attachment; filename=trial" | "trial"
  encoded    | "\nContent-Disposition: inline; filename*=utf-8''t%C3%A9" | "té"
  unreadable | "; name*=unheard-of''trial"                         | none
  unsafe     | "; name=\"..\""                                     | none
  nameless   | "\nContent-Disposition: attachment"                 | none
}

table File | kind: Str         | parameters: Str        | body: Str {
  text     | "text/plain"      | ""                     | "B-1 2 m3 rev 1 base 0"
  garbled  | "text/plain"      | "; charset=unheard-of" | "B-1 2 m3 rev 1 base 0"
  page     | "text/html"       | ""                     | "<p>B-1 2 m3 rev 1 base 0</p>"
  folder   | "multipart/mixed" | "; boundary=f"         | "--f\n\nB-1 2 m3 rev 1 base 0\n--f--"
}

fn File.written(self, naming: Naming) -> Text {
  "Content-Type: {@kind}{@parameters}{naming.ending}\n\n{@body}"
}

test "wherever a file is attached, it's listed, and the email's own lines are all that's read" (
  grouping: Grouping,
  file: File,
  naming: Naming,
) {
  part = file.written(naming)
  nested = "Content-Type: multipart/{grouping.name}; boundary=c\n\n--c\n{part}\n--c--"
  (message, text) = each(
    (from_ann + part, ""),
    (multipart(grouping.name, [part]), ""),
    (multipart(grouping.name, [part, plain_part]), item_line),
    (multipart(grouping.name, [plain_part, part]), item_line),
    (multipart("mixed", [nested, plain_part]), item_line),
    (multipart("alternative", [plain_part, nested]), item_line),
  )

  email = email_of(message)
  expect email.lines == item_lines.find(text)
  expect email.flaws == [:attachment(naming.listed else file.kind)]
}

test "an empty name isn't a file name" {
  expect_only_the_item_line(
    email_of("{from_ann}Content-Type: text/plain; name=\"\"\n\n{item_line}")
  )
}

table Content | kind: Str {
  plain       | "text/plain"
  page        | "text/html"
  rich        | "text/enriched"
  sheet       | "application/vnd.ms-excel"
}

type Piece = open(Grouping) | close | leaf(Content, is_named: Bool)
type Pieces = List<Piece> where it.size <= 12

// Writes nested parts. The leaf at each position measures the item A-position, and may have that
// position as its file name.
fn nested_message(outermost: Grouping, pieces: Pieces) -> Text {
  var message = "{from_ann}Content-Type: multipart/{outermost.name}; boundary=top\n\n"
  var boundaries: List<Text> = ["top"]
  for at, piece in pieces {
    boundary = copy boundaries[boundaries.size - 1]
    match piece {
      :open(grouping) => {
        message += "--{boundary}\nContent-Type: multipart/{grouping.name}; boundary=b{at}b\n\n"
        message += "--b{at}b\nContent-Type: text/plain\n\n\n"
        boundaries.push("b{at}b")
      }
      :close => if boundaries.size > 1 {
        message += "--{boundary}--\n"
        _ = boundaries.pop()
      }
      :leaf(content, is_named) => {
        name = if is_named { "; name={at}" } else { "" }
        message += "--{boundary}\nContent-Type: {content.kind}{name}\n\nA-{at} 1 m rev 1 base 0\n"
      }
    }
  }

  for _, boundary in reverse boundaries { message += "--{boundary}--\n" }
  message
}

test "however the parts are nested, each one's measurement is read or flagged" (
  outermost: Grouping,
  pieces: Pieces,
) {
  email = email_of(nested_message(outermost, pieces))
  for at, piece in pieces {
    :leaf(content, is_named) = piece else continue
    measurement = figure("A-{at}", 1000, unit: :m).measurement
    expect email.lines.has(ItemLine { reading: :valid(measurement), is_quoted: false })
      or email.flaws.has(:outside_text(:valid(measurement)))
      or email.flaws.has(:attachment(if is_named { "{at}" } else { content.kind }))
      or (content == :page and email.flaws.has(:html_only))
  }
}

test "however the parts are nested, no named one is read, and each is listed" (
  outermost: Grouping,
  pieces: Pieces,
) {
  email = email_of(nested_message(outermost, pieces))
  for at, piece in pieces {
    if piece is not :leaf(_, true) { continue }
    measurement = figure("A-{at}", 1000, unit: :m).measurement
    expect not email.lines.any(line => line.reading == :valid(measurement))
    expect email.flaws.count(flaw => flaw == :attachment("{at}")) == 1
  }
}

test "nested parts with a line left out don't crash the reader" (
  outermost: Grouping,
  pieces: Pieces,
  has_cr: Bool,
) {
  lines = nested_message(outermost, pieces).lines().map(line => Text(line))
  for at in 1..lines.size {
    email = email_of((lines[..at] + lines[at + 1..]).join(if has_cr { "\r\n" } else { "\n" }))
    expect email.surveyor == "ann@site.example"
  }
}

test "a spreadsheet beside an item line is listed, and gives 1" with scenarios {
  message = """
    From: ann
    Content-Type: multipart/mixed; boundary=b

    --b

    A-1 3 nr rev 1 base 0
    --b
    Content-Type: application/vnd.ms-excel
    Content-Disposition: attachment; filename=rest.xls

    The other figures
    --b--

    """

  expect bill_for(separator + message) == CommandResult {
    exit_code: 1,
    stdout: """
      Bill of quantities: 1 item, 0 conflicts, 1 not used

      Trade A
        A-1    3  nr  rev 1, from ann (email 1)
        Total  3  nr

      Not used
        The attachment rest.xls, from ann (email 1)
          Reason: attachments aren't read.

      """,
    stderr: "boq: some figures may be missing: see \"Not used\" at the end of the bill\n",
  }
}

const trial_is_listed = """
  Not used
    The attachment trial.txt, from bob@site.example (email 2, 2027-01-05)
      Reason: attachments aren't read.
  """

test "a file that's attached above the text is listed, and the text is billed" with scenarios {
  parts = """
    --b
    Content-Type: text/plain; name="trial.txt"
    Content-Disposition: inline; filename="trial.txt"

    CONC-010 130 m3 rev 2 base 1
    --b
    Content-Type: text/plain

    That file is only my trial run.
    CONC-010 13 m3 rev 2 base 1
    --b--
    """

  outcome = bill_for(mail("ann", 4, first_line) + mail("bob", 5, parts, in_parts))
  expect outcome.stdout == """
    Bill of quantities: 1 item, 0 conflicts, 1 not used

    {second_figure.replace("email 3, 2027-01-06", "email 2, 2027-01-05")}

    {trial_is_listed}

    """
  expect outcome.exit_code == 1
}

test "a part that comes alone is billed only if it has no file name" with scenarios {
  named = "Content-Type: text/plain; name=\"trial.txt\"\n\nCONC-010 130 m3 rev 2 base 1"
  unnamed = "Content-Type: text/plain\nContent-Disposition: inline\n\nCONC-020 4 m3 rev 1 base 0"
  input = mail("ann", 4, first_line)
    + mail("bob", 5, "--b\n{named}\n--b--", in_parts)
    + mail("cy", 6, "--b\n{unnamed}\n--b--", in_parts)
  outcome = bill_for(input)
  expect outcome.stdout == """
    Bill of quantities: 2 items, 0 conflicts, 1 not used

    Trade CONC
      CONC-010  12.500  m3  rev 1, from ann@site.example (email 1, 2027-01-04)
      CONC-020   4.000  m3  rev 1, from cy@site.example (email 3, 2027-01-06)
      Total     16.500  m3

    {trial_is_listed}

    """
  expect outcome.exit_code == 1
}

test "HTML, a subject's figure and a photo with no item lines are listed, and give 1"
    with scenarios {
  photo = "Content-Type: image/png; name=slab.png\nContent-Transfer-Encoding: base64\n\nAAECAwQF"
  input = mail("ann", 4, "--b\n\n{first_line}\n--b\n{photo}\n--b--", in_parts)
    + mail("bob", 5, "<p>CONC-010 13 m3 rev 2 base 1</p>", "Content-Type: text/html\n")
    + mail("cy", 6, "Thanks").replace("Measurements", "CONC-020 4 m3 rev 1 base 0")
    + mail("di", 7, "--b\n\nSee the photo.\n--b\n{photo}\n--b--", in_parts)
  outcome = bill_for(input)
  expect outcome.stdout == """
    Bill of quantities: 1 item, 0 conflicts, 3 not used

    Trade CONC
      CONC-010  12.500  m3  rev 1, from ann@site.example (email 1, 2027-01-04)
      Total     12.500  m3

    Not used
      Text in HTML, from bob@site.example (email 2, 2027-01-05)
        Reason: only plain text is read.
      CONC-020 4.000 m3 rev 1 base 0, from cy@site.example (email 3, 2027-01-06)
        Reason: it isn't in the email's plain text.
      The attachment slab.png, from di@site.example (email 4, 2027-01-07)
        Reason: attachments aren't read.

    """
  expect outcome.exit_code == 1
}
