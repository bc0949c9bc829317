import ./helpers/values { Attempt, code, figure }
import ./quantities { Quantity, Unit }

const sample = "CONC-010 12.5 m3 rev 2 base 1"
const sample_reading = Reading.valid(figure("CONC-010", 12_500, revision: 2, base: 1).measurement)

fn mistake_in(line: Str) -> Mistake? {
  if read_line(line) is some(:mistyped(_, mistake)) { mistake } else { none }
}

test "an item line is read in any case, and with any spaces" {
  text = each(sample, "\tconc-010\u{a0}12.500  M³ REV 2 Base 1 \r\n", "\u{feff}{sample}")
  expect find(text) == [ItemLine { reading: sample_reading, is_quoted: false }]
}

test "any measurement reads back the same" (
  quantity: Quantity,
  unit: Unit,
  revision: Revision,
  base: Revision,
) {
  line = "A-1 {quantities.format(quantity, unit)} {unit.name} rev {revision} base {base}"
  expect read_measurement(line) == Measurement { code: code("A-1"), quantity, unit, revision, base }
}

test "prose is passed over" {
  expect find(
    each(
      "",
      "Morning all,",
      "CONC-010 was under water, so I'll do it on Friday.",
      "CONC-010 base slab is next",
      "Re-measured 3 walls against drawing rev 4",
      "Thanks for CONC-010",
      "The pour was about 40 m3.",
      "CONC-010 is next.\nThe pour was about 40 m3.\nSee drawing rev 4.",
      "Thanks for CONC-010\n4 walls are left",
    )
  ).is_empty()
}

test "each mistake is named" {
  expect mistake_in("CONC010 12.5 m3 rev 2 base 1") == :bad_code
  expect mistake_in("A-1 12.5 yd rev 2 base 1") == :unknown_unit
  expect mistake_in("A-1 {each("1,250", "-3", "ten")} m rev 2 base 1") == :bad_quantity
  expect mistake_in("A-1 2.5 nr rev 2 base 1") == :too_precise
  expect mistake_in("A-1 9223372036854775808 nr rev 2 base 1") == :quantity_too_large
  expect mistake_in("A-1 1 m {each("rev B base 1", "rev 2 base -1")}") == :bad_revision
  expect mistake_in("A-1 1 m rev 9223372036854775808 base 1") == :revision_too_large
}

test "a near miss isn't taken for prose" {
  expect mistake_in(
    each(
      "CONC-010 12.5 m3",
      "CONC-010 12.5m3 rev 2 base 1",
      "CONC-010: 12.5 m3, rev 2",
      "CONC-010,12.5,m3,2,1",
      "CONC-010 is 12.5 m3 now, rev 2",
      "CONC-010 12.5 m3 base 1 rev 2",
      "CONC 010 12.5 m3 rev=2 base=1",
      "Please note CONC-010 is now 12.5 m3.",
      "CONC010 12.5 m3 rev2 base1",
      "1. CONC-010 12.5m3 r2 b1",
      "- {sample}",
      "{sample} (approx)",
    )
  ) == :wrong_form
}

table Gap   | text: Str {
  space     | " "
  line      | "\n"
  paragraph | "\r\n \r\n\t"
}

test "wherever its lines break, a figure is found, and a quote of it reads the same" (
  attempt: Attempt,
  gaps: [Gap; 7],
) {
  var text = ""
  for at, word in attempt.words.words().list() { text += "{word}{gaps[at].text}" }

  found = find("Hello,\n{text}\nThanks")
  expect not found.is_empty() and found.all(line => not line.is_quoted)

  quote = text.lines().map(line => "> {line}\n").join("")
  expect find("Thanks\n{quote}") == found.map(line => ItemLine { ..line, is_quoted: true })
}

test "a line after > is quoted, and the next one isn't" {
  found = find("{each(">", "> ", " > > ")}{sample}\n{sample}")
  expect found.map(line => line.is_quoted) == [true, false]
  expect found.all(line => line.reading == sample_reading)
}

test "everything below the start of an earlier email is quoted" {
  start = each(
    "-----Original Message-----",
    "---------- Forwarded message ---------",
    "Begin forwarded message:",
    "From: Ann\nSent: Monday",
    "From: Ann\nDate: Monday",
  )

  expect find("{sample}\n{start}\n\n{sample}").map(line => line.is_quoted) == [false, true]
}

table Field | label: Str | value: Str {
  to        | "To"       | "The QS"
  cc        | "Cc"       | "Cy Okoro"
  date      | "Date"     | "04/01/2027 09:00"
  sent      | "Sent"     | "Monday 09:00"
}

// How a mail program sets out the header of the email that's answered. Subject comes last.
data Heading {
  before_from: List<Field>,
  after_from: List<Field>,
  has_address: Bool,
  is_bold: Bool,
  is_wrapped: Bool,
  is_double_spaced: Bool,
} where before_from.size <= 2 and after_from.size <= 3

fn Heading.written(self) -> Text {
  stars = if @is_bold { "*" } else { "" }
  sender = "Ann{if @is_wrapped { "\n" } else { " " }}Lee{if @has_address { " <a@x>" } else { "" }}"
  var lines = @before_from.map(field => "{stars}{field.label}:{stars} {field.value}")
  lines.push("{stars}From:{stars} {sender}")
  lines += @after_from.map(field => "{stars}{field.label}:{stars} {field.value}")
  lines.push("{stars}Subject:{stars} Figures")
  lines.join(if @is_double_spaced { "\n\n" } else { "\n" })
}

fn quoted_flags(text: Str) -> List<Bool> { find(text).map(line => line.is_quoted) }

test "however an earlier email is headed, only the lines above it are the sender's" (
  heading: Heading,
) {
  expect quoted_flags("{sample}\n{heading.written()}\n\n{sample}") == [false, true]

  // With > before it, it's plain where the earlier email ends.
  marked = "{heading.written()}\n\n{sample}".lines().map(line => "> {line}\n").join("")
  expect quoted_flags("{sample}\n{marked}{sample}") == [false, true, false]
}

test "what someone wrote is quoted to the end, unless > marks it" {
  intro = "On 4 Jan 2027, Ann{each(" ", "\n")}<a@x>{each(" ", "\n")}wrote:{each("\n", "  \n \n")}"
  expect quoted_flags("{sample}\n{intro}{each("", "    ")}{sample}\n{sample}")
    == [false, true, true]
  expect quoted_flags("{sample}\n{intro}> {sample}\n{sample}") == [false, true, false]
  expect quoted_flags("On site today.\n> {intro.replace("\n", "\n> ")}\n{sample}") == [false]
}

table Sender | text: Str                               | has_address: Bool {
  named      | "Ann Lee <ann@site.example>"            | true
  bare       | "ann@site.example"                      | true
  linked     | "\"Lee, Ann\" [mailto:ann+qs@3m.co.uk]" | true
  accented   | "Zoé <zoé@bâtiment.example>"            | true
  name_only  | "Ann Lee"                               | false
  handle     | "@ann"                                  | false
  place      | "Ann @ level 2"                         | false
  spacing    | "Ann (T12@200)"                         | false
}

// What comes before and after the sender, on a line that names who wrote the earlier email.
table Byline | before: Str                 | after: Str              | is_heading: Bool {
  short      | ""                          | " wrote:"               | true
  no_colon   | "At 09:00 on 4 Jan, "       | " wrote"                | true
  spaced     | "  "                        | "\u{a0}wrote\u{a0}: "   | true
  dashed     | "---- On Mon, 04 Jan 2027 " | " wrote ----"           | true
  ruled      | "— "                        | " wrote: —"             | true
  arrows     | ">>> "                      | " 04/01/2027 09:00 >>>" | true
  tight      | ">>>"                       | ">>>"                   | true
  sentence   | ""                          | " wrote to me:"         | false
  other_verb | "The sheet that "           | " rewrote:"             | false
  quoted     | "> "                        | " wrote:"               | false
  deep_quote | ">>> "                      | " wrote:"               | false
  pointer    | "Send it to "               | " >>>"                  | false
}

test "a byline with an address heads an earlier email, unless > marks where that ends" (
  sender: Sender,
  byline: Byline,
) {
  above = "{sample}\n{byline.before}{sender.text}{byline.after}{each("\n", "\n \n")}"
  is_heading = sender.has_address and byline.is_heading
  expect quoted_flags("{above}{sample}\n{sample}") == [false, is_heading, is_heading]
  expect quoted_flags("{above}> {sample}\n{sample}") == [false, true, false]
}

test "prose that begins with From: doesn't start an earlier email" {
  expect quoted_flags("From: gridline A\nTo: gridline C\n{each("", "Date: 4 Jan\n")}{sample}")
    == [false]
}

// A sender's own words, which begin as a heading does.
table Lead  | text: Str {
  on_site   | "On site today I measured:"
  gridlines | "From: gridline A\nTo: gridline C"
  at_level  | "From: gridline A @ level 2"
  bars      | "From: gridline A, T12@200"
}

// What may come below the sender's figure. `is_heading` is whether it's one with no line above it.
table Trailer | text: Str                        | is_heading: Bool {
  thanks      | "Thanks"                         | false
  verb        | "That isn't what Ann wrote:"     | false
  subject     | "Subject: the slab"              | false
  sent        | "Sent: by hand"                  | false
  intro       | "On Mon, 4 Jan 2027, Ann wrote:" | true
  byline      | "Ann <ann@site.example> wrote:"  | true
  header      | "From: Ann\nSent: Monday"        | true
  titled      | "From: Ann\nSubject: {sample}"   | true
}

test "no heading runs across a figure, however that's written" (
  lead: Lead,
  attempt: Attempt,
  trailer: Trailer,
) {
  own = each(attempt.words, "A1 12.5 m3 rev 2 base 1", attempt.words.replace("A-1", "A-1\n"))
  above = lead.text + each("\n", " ") + own
  flags = quoted_flags("{above}\n\n{trailer.text}\n{sample}")
  expect flags.first() == false and flags.last() == trailer.is_heading
}

test "a line that gives a figure isn't a heading, though it ends as one does" (attempt: Attempt) {
  line = each(
    "{attempt.words}, not what ann@site.example wrote:",
    "On site {attempt.words}, as Ann wrote:",
  )
  expect quoted_flags("{line}\n{sample}") == [false, false]
}

test "a heading may name an item" {
  heading = each("On Monday, about A-1 rev 1, Ann wrote:", "About A-1 rev 1, ann@x wrote:")
  expect quoted_flags("{heading}\n{sample}").last() == true
}

fn find_anywhere(other: Str) -> List<Reading> { find_only_in([other], "", []) }

test "a figure is found anywhere in a text, and a part with no amount isn't" {
  text = each(sample, "Re: {sample} again", sample.replace(" ", "\n"))
  expect find_anywhere(text) == [sample_reading]
  expect find_anywhere("A-1 1 yd rev 1 base 0 {sample}")
    == [:mistyped("A-1 1 yd rev 1 base 0", :unknown_unit), sample_reading]
  expect find_anywhere("CONC-010 12.5 m3 rev 2 base")
    == [:mistyped("CONC-010 12.5 m3", :wrong_form)]
  expect find_anywhere(each("", "base", "rev 2 base 1")).is_empty()
}

test "a figure isn't taken for another that has the same digits" {
  text = "A-1 15 m rev 2 base 1"
  other = each("A-1 1,5 m", "A-1 1.5 m", "A-11 5 m", "A-1 15 m2")
  expect find_only_in([other], text, find(text)) == [:mistyped(other, :wrong_form)]
}
