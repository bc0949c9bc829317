// Tells the lines that a reply or a forward repeats from the sender's own. Which of them are then
// listed is in ledgers.tests.
import server/scenarios { CommandResult }
import ./helpers/messages { email_of, item_line, mail, multipart, separator }
import ./helpers/samples {
  first_figure, first_line, sample, sample_reading, site_bill, site_mailbox,
}
import ./helpers/tool { bill_for, printed, valuation_for }
import ./helpers/values { Attempt }
import ./item_lines

fn quoted_flags(text: Str) -> List<Bool> { item_lines.find(text).map(line => line.is_quoted) }

test "a line after > is quoted, and the next one isn't" {
  found = item_lines.find("{each(">", "> ", " > > ")}{sample}\n{sample}")
  expect found.map(line => line.is_quoted) == [true, false]
  expect found.all(line => line.reading == sample_reading)
}

test "everything below the start of an earlier email is quoted" {
  start = each(
    "-----Original Message-----",
    "---------- Forwarded message ---------",
    "Begin forwarded message:",
    "From: Ann\nSent: Monday",
    "From: Ann\nDate: Monday",
  )

  expect quoted_flags("{sample}\n{start}\n\n{sample}") == [false, true]
}

table Field | label: Str | value: Str {
  to        | "To"       | "The QS"
  cc        | "Cc"       | "Cy Okoro"
  date      | "Date"     | "04/01/2027 09:00"
  sent      | "Sent"     | "Monday 09:00"
}

// How a mail program sets out the header of the email that's answered. Subject comes last.
data Heading {
  before_from: List<Field>,
  after_from: List<Field>,
  has_address: Bool,
  is_bold: Bool,
  is_wrapped: Bool,
  is_double_spaced: Bool,
} where before_from.size <= 2 and after_from.size <= 3

fn Heading.written(self) -> Text {
  stars = if @is_bold { "*" } else { "" }
  sender = "Ann{if @is_wrapped { "\n" } else { " " }}Lee{if @has_address { " <a@x>" } else { "" }}"
  var lines = @before_from.map(field => "{stars}{field.label}:{stars} {field.value}")
  lines.push("{stars}From:{stars} {sender}")
  lines += @after_from.map(field => "{stars}{field.label}:{stars} {field.value}")
  lines.push("{stars}Subject:{stars} Figures")
  lines.join(if @is_double_spaced { "\n\n" } else { "\n" })
}

test "however an earlier email is headed, only the lines above it are the sender's" (
  heading: Heading,
) {
  expect quoted_flags("{sample}\n{heading.written()}\n\n{sample}") == [false, true]

  // With > before it, it's plain where the earlier email ends.
  marked = "{heading.written()}\n\n{sample}".lines().map(line => "> {line}\n").join("")
  expect quoted_flags("{sample}\n{marked}{sample}") == [false, true, false]
}

test "what someone wrote is quoted to the end, unless > marks it" {
  intro = "On 4 Jan 2027, Ann{each(" ", "\n")}<a@x>{each(" ", "\n")}wrote:{each("\n", "  \n \n")}"
  expect quoted_flags("{sample}\n{intro}{each("", "    ")}{sample}\n{sample}")
    == [false, true, true]
  expect quoted_flags("{sample}\n{intro}> {sample}\n{sample}") == [false, true, false]
  expect quoted_flags("On site today.\n> {intro.replace("\n", "\n> ")}\n{sample}") == [false]
}

table Sender | text: Str                               | has_address: Bool {
  named      | "Ann Lee <ann@site.example>"            | true
  bare       | "ann@site.example"                      | true
  linked     | "\"Lee, Ann\" [mailto:ann+qs@3m.co.uk]" | true
  accented   | "Zoé <zoé@bâtiment.example>"            | true
  name_only  | "Ann Lee"                               | false
  handle     | "@ann"                                  | false
  place      | "Ann @ level 2"                         | false
  spacing    | "Ann (T12@200)"                         | false
}

// What comes before and after the sender, on a line that names who wrote the earlier email.
table Byline | before: Str                 | after: Str              | is_heading: Bool {
  short      | ""                          | " wrote:"               | true
  no_colon   | "At 09:00 on 4 Jan, "       | " wrote"                | true
  spaced     | "  "                        | "\u{a0}wrote\u{a0}: "   | true
  dashed     | "---- On Mon, 04 Jan 2027 " | " wrote ----"           | true
  ruled      | "— "                        | " wrote: —"             | true
  arrows     | ">>> "                      | " 04/01/2027 09:00 >>>" | true
  tight      | ">>>"                       | ">>>"                   | true
  sentence   | ""                          | " wrote to me:"         | false
  other_verb | "The sheet that "           | " rewrote:"             | false
  quoted     | "> "                        | " wrote:"               | false
  deep_quote | ">>> "                      | " wrote:"               | false
  pointer    | "Send it to "               | " >>>"                  | false
}

test "a byline with an address heads an earlier email, unless > marks where that ends" (
  sender: Sender,
  byline: Byline,
) {
  above = "{sample}\n{byline.before}{sender.text}{byline.after}{each("\n", "\n \n")}"
  is_heading = sender.has_address and byline.is_heading
  expect quoted_flags("{above}{sample}\n{sample}") == [false, is_heading, is_heading]
  expect quoted_flags("{above}> {sample}\n{sample}") == [false, true, false]
}

test "prose that begins with From: doesn't start an earlier email" {
  expect quoted_flags("From: gridline A\nTo: gridline C\n{each("", "Date: 4 Jan\n")}{sample}")
    == [false]
}

// A sender's own words, which begin as a heading does.
table Lead  | text: Str {
  on_site   | "On site today I measured:"
  gridlines | "From: gridline A\nTo: gridline C"
  at_level  | "From: gridline A @ level 2"
  bars      | "From: gridline A, T12@200"
}

// What may come below the sender's figure. `is_heading` is whether it's one with no line above it.
table Trailer | text: Str                        | is_heading: Bool {
  thanks      | "Thanks"                         | false
  verb        | "That isn't what Ann wrote:"     | false
  subject     | "Subject: the slab"              | false
  sent        | "Sent: by hand"                  | false
  intro       | "On Mon, 4 Jan 2027, Ann wrote:" | true
  byline      | "Ann <ann@site.example> wrote:"  | true
  header      | "From: Ann\nSent: Monday"        | true
  titled      | "From: Ann\nSubject: {sample}"   | true
}

test "no heading runs across a figure, however that's written" (
  lead: Lead,
  attempt: Attempt,
  trailer: Trailer,
) {
  own = each(attempt.words, "A1 12.5 m3 rev 2 base 1", attempt.words.replace("A-1", "A-1\n"))
  above = lead.text + each("\n", " ") + own
  flags = quoted_flags("{above}\n\n{trailer.text}\n{sample}")
  expect flags.first() == false and flags.last() == trailer.is_heading
}

test "a line that gives a figure isn't a heading, though it ends as one does" (attempt: Attempt) {
  line = each(
    "{attempt.words}, not what ann@site.example wrote:",
    "On site {attempt.words}, as Ann wrote:",
  )
  expect quoted_flags("{line}\n{sample}") == [false, false]
}

test "a heading may name an item" {
  heading = each("On Monday, about A-1 rev 1, Ann wrote:", "About A-1 rev 1, ann@x wrote:")
  expect quoted_flags("{heading}\n{sample}").last() == true
}

test "a reply that repeats a figure with no > before it causes no conflict" with scenarios {
  heading = each(
    "*From:* Ann Lee\n*Sent:* 04 January 2027 09:00\n*Subject:* First measure",
    "On Monday, 4 January 2027, Ann Lee <ann@site.example> wrote:",
  )

  reply = "{separator}From: di\n\nThanks.\n\n{heading}\n\nCONC-020 4.25 m3 rev 1 base 0\n"
  expect bill_for(site_mailbox + reply) == CommandResult { stdout: site_bill }
}

test "under each kind of heading, only a line that no earlier email has is listed" with scenarios {
  second_line = "CONC-010 13 m3 rev 2 base 1"
  input = mail("ann", 4, first_line)
    + mail("bob", 5, "{second_line}\n\n-----Original Message-----\n{first_line}")
    + mail("cy", 6, """
      On Tue, 5 Jan 2027, Bob
      wrote:
      > {second_line}

      CONC-010 13.5 m3 rev 3 base 2
      """)
    + mail("di", 7, """
      See below.

      *From:* Ed Shaw
      *Sent:* 06 January 2027 09:00

      {first_line}
      JOIN-100 14 nr rev 1 base 0
      """)

  outcome = bill_for(input)
  expect outcome.stdout == """
    Bill of quantities: 1 item, 0 conflicts, 1 not used

    Trade CONC
      CONC-010  13.500  m3  rev 3, from cy@site.example (email 3, 2027-01-06)
                            was 13.000 m3 at rev 2, from bob@site.example (email 2, 2027-01-05)
                            was 12.500 m3 at rev 1, from ann@site.example (email 1, 2027-01-04)
      Total     13.500  m3

    Not used
      JOIN-100 14 nr rev 1 base 0, from di@site.example (email 4, 2027-01-07)
        Reason: it's quoted or forwarded, and no earlier email has it.

    """
  expect outcome.exit_code == 1
}

test "a surveyor's own line is used below words that only begin like a heading" with scenarios {
  second_line = "CONC-010 13 m3 rev 2 base 1"
  input = mail("bob", 4, second_line)
    + mail("ann", 5, "{first_line}\nCONC-020 4 m3 rev 1 base 0")
    + mail("bob", 6, "From: gridline A @ level 2\nTo: gridline C\n{second_line}")
    + mail("cy", 7, """
      On site today I measured:
      CONC-020 4.5 m3 rev 2 base 1

      On Tue, 5 Jan 2027, Ann wrote:
      CONC-020 4 m3 rev 1 base 0
      """)

  expect bill_for(input) == CommandResult {
    stdout: """
      Bill of quantities: 2 items, 1 conflict, 0 not used

      Trade CONC
        CONC-010  13.000  m3  rev 2, from bob@site.example (email 3, 2027-01-06)
                              was 12.500 m3 at rev 1, from ann@site.example (email 2, 2027-01-05)
        CONC-020   4.500  m3  rev 2, from cy@site.example (email 4, 2027-01-07)
                              was 4.000 m3 at rev 1, from ann@site.example (email 2, 2027-01-05)
        Total     17.500  m3

      Conflicts
        CONC-010 13.000 m3 rev 2 base 1, from bob@site.example (email 1, 2027-01-04)
          The item had no figure yet, so only base 0 would have matched.
          The figure now is 13.000 m3 at rev 2, from bob@site.example (email 3, 2027-01-06).

      """,
  }
}

test "a figure that's repeated under a heading with an address holds nothing back" with scenarios {
  mailbox = mail("ann", 4, """
      CONC-010 12.5 m3 rev 1 base 0
      CONC-020 4 m3 rev 1 base 0
      CONC-030 800 kg rev 1 base 0
      JOIN-100 14 nr rev 1 base 0
      """)
    + mail("bob", 5, """
      CONC-010 13 m3 rev 2 base 1

      ---- On Mon, 04 Jan 2027 09:00:00 +0000 Ann Lee <ann@site.example> wrote ----
      CONC-010 12.5 m3 rev 1 base 0
      """)
    + mail("cy", 6, """
      CONC-020 4.5 m3 rev 2 base 1

      Ann Lee <ann@site.example> wrote:
      CONC-020 4 m3 rev 1 base 0
      """)
    + mail("di", 6, """
      CONC-030 860 kg rev 2 base 1

      >>> Ann Lee <ann@site.example> 04/01/2027 09:00 >>>
      CONC-030 800 kg rev 1 base 0
      """)
    + mail("ed", 7, """
      Ann Lee <ann@site.example> wrote:
      > JOIN-100 14 nr rev 1 base 0

      JOIN-100 16 nr rev 2 base 1
      """)

  rows = """
    CONC-010,Slab,m3,142.50,0.000,13.000,0.00,1852.50,1852.50,
    CONC-020,"Pads, grid A",m3,150.00,0.000,4.500,0.00,675.00,675.00,
    CONC-030,Rebar,kg,1.15,0.000,860.000,0.00,989.00,989.00,
    Total CONC,,,,,,0.00,3516.50,3516.50,
    JOIN-100,Door,nr,310.00,0,16,0.00,4960.00,4960.00,
    Total JOIN,,,,,,0.00,4960.00,4960.00,
    Total,,,,,,0.00,8476.50,8476.50,since email 0; until email 5; 0 not used; 0 with no rate; undisputed only
    """

  expect valuation_for("--undisputed", mailbox) == printed(rows)
}

table Invisible    | text: Str {
  byte_order_mark  | "\u{feff}"
  zero_width_space | "\u{200b}"
  direction_mark   | "\u{200e}"
  soft_hyphen      | "\u{ad}"
}

test "an invisible character before a quoted figure makes no difference to an email" (
  attempt: Attempt,
  invisible: Invisible,
) {
  // The character goes at each ~. The subject has a figure too, so the whole text is searched.
  marks = each("~> ", ">~ ", "> ~", ">~> ~", ">> ~ ~")
  figure = each(attempt.words, attempt.words.replace(" ", "\n{marks}"))
  text = "Content-Type: text/plain\n\n{item_line}\n{marks}{figure}\n{marks}"
  page = "Content-Type: text/html\n\n<p>{item_line}</p>~<p>{attempt.words}</p>"
  message = "Message-ID: <1@x>\nSubject: {item_line}\n{multipart("alternative", [text, page])}"
  expect email_of(message.replace("~", invisible.text)) == email_of(message.replace("~", ""))
}

test "a quote of an earlier line isn't listed for having U+FEFF before it" with scenarios {
  encoded = "Content-Type: text/plain; charset=utf-8\nContent-Transfer-Encoding: quoted-printable\n"
  heading = "On 4 Jan 2027, at 09:00, Ann Lee <ann@site.example> wrote:"
  input = mail("ann", 4, first_line)
    + mail("bob", 5, "Agreed.\n\n> {heading}\n>\n> =EF=BB=BF{first_line}", encoded)
    + mail("cy", 6, "Me too.\n\n> Agreed.\n>\n>> =EF=BB=BF{first_line}", encoded)
  expect bill_for(input) == CommandResult {
    stdout: "Bill of quantities: 1 item, 0 conflicts, 0 not used\n\n{first_figure}\n",
  }
}
