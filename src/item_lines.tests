import server/scenarios
import ./helpers/messages { mail, separator }
import ./helpers/samples { sample, sample_reading }
import ./helpers/tool { bill_for }
import ./helpers/values { Attempt, code }
import ./quantities { Quantity, Unit }

fn mistake_in(line: Str) -> Mistake? {
  if read_line(line) is some(:mistyped(_, mistake)) { mistake } else { none }
}

test "an item line is read in any case, and with any spaces" {
  text = each(sample, "\tconc-010\u{a0}12.500  M³ REV 2 Base 1 \r\n", "\u{feff}{sample}")
  expect find(text) == [ItemLine { reading: sample_reading, is_quoted: false }]
}

test "any measurement reads back the same" (
  quantity: Quantity,
  unit: Unit,
  revision: Revision,
  base: Revision,
) {
  line = "A-1 {quantities.format(quantity, unit)} {unit.name} rev {revision} base {base}"
  expect read_measurement(line) == Measurement { code: code("A-1"), quantity, unit, revision, base }
}

test "prose is passed over" {
  expect find(
    each(
      "",
      "Morning all,",
      "CONC-010 was under water, so I'll do it on Friday.",
      "CONC-010 base slab is next",
      "Re-measured 3 walls against drawing rev 4",
      "Thanks for CONC-010",
      "The pour was about 40 m3.",
      "CONC-010 is next.\nThe pour was about 40 m3.\nSee drawing rev 4.",
      "Thanks for CONC-010\n4 walls are left",
    )
  ).is_empty()
}

test "each mistake is named" {
  expect mistake_in("CONC010 12.5 m3 rev 2 base 1") == :bad_code
  expect mistake_in("A-1 12.5 yd rev 2 base 1") == :unknown_unit
  expect mistake_in("A-1 {each("1,250", "-3", "ten")} m rev 2 base 1") == :bad_quantity
  expect mistake_in("A-1 2.5 nr rev 2 base 1") == :too_precise
  expect mistake_in("A-1 9223372036854775808 nr rev 2 base 1") == :quantity_too_large
  expect mistake_in("A-1 1 m {each("rev B base 1", "rev 2 base -1")}") == :bad_revision
  expect mistake_in("A-1 1 m rev 9223372036854775808 base 1") == :revision_too_large
}

test "a near miss isn't taken for prose" {
  expect mistake_in(
    each(
      "CONC-010 12.5 m3",
      "CONC-010 12.5m3 rev 2 base 1",
      "CONC-010: 12.5 m3, rev 2",
      "CONC-010,12.5,m3,2,1",
      "CONC-010 is 12.5 m3 now, rev 2",
      "CONC-010 12.5 m3 base 1 rev 2",
      "CONC 010 12.5 m3 rev=2 base=1",
      "Please note CONC-010 is now 12.5 m3.",
      "CONC010 12.5 m3 rev2 base1",
      "1. CONC-010 12.5m3 r2 b1",
      "- {sample}",
      "{sample} (approx)",
    )
  ) == :wrong_form
}

table Gap   | text: Str {
  space     | " "
  line      | "\n"
  paragraph | "\r\n \r\n\t"
}

test "wherever its lines break, a figure is found, and a quote of it reads the same" (
  attempt: Attempt,
  gaps: [Gap; 7],
) {
  var text = ""
  for at, word in attempt.words.words().list() { text += "{word}{gaps[at].text}" }

  found = find("Hello,\n{text}\nThanks")
  expect not found.is_empty() and found.all(line => not line.is_quoted)

  quote = text.lines().map(line => "> {line}\n").join("")
  expect find("Thanks\n{quote}") == found.map(line => ItemLine { ..line, is_quoted: true })
}

test "a table that comes with a cell on each line is listed, and gives 1" with scenarios {
  outcome = bill_for("{separator}From: ann\n\nA-1\n\n12.5 m3\n\nrev 1\n\nbase 0\n")
  expect outcome.stdout == """
    Bill of quantities: 0 items, 0 conflicts, 1 not used

    Not used
      A-1 12.5 m3 rev 1 base 0, from ann (email 1)
        Reason: it should all be on one line.

    """
  expect outcome.exit_code == 1
}

test "a right line is billed among wrong ones, and each wrong one has its reason" with scenarios {
  text = """
    Morning all,
    conc-010 12.5 M³ rev 1 base 0
    CONC020 4 m3 rev 1 base 0
    CONC-030 4 yd rev 1 base 0
    CONC-040 1,250 kg rev 1 base 0
    JOIN-100 2.5 nr rev 1 base 0
    CONC-010 13 m3 rev 1 base 1
    """

  outcome = bill_for(mail("ann", 4, text, "Content-Type: text/plain; charset=utf-8\n"))
  expect outcome.stdout == """
    Bill of quantities: 1 item, 0 conflicts, 5 not used

    Trade CONC
      CONC-010  12.500  m3  rev 1, from ann@site.example (email 1, 2027-01-04)
      Total     12.500  m3

    Not used
      CONC020 4 m3 rev 1 base 0, from ann@site.example (email 1, 2027-01-04)
        Reason: the code should be a trade, a hyphen and a number, as in CONC-010.
      CONC-030 4 yd rev 1 base 0, from ann@site.example (email 1, 2027-01-04)
        Reason: the unit isn't known.
      CONC-040 1,250 kg rev 1 base 0, from ann@site.example (email 1, 2027-01-04)
        Reason: the quantity should be digits with at most one point, as in 1250.5.
      JOIN-100 2.5 nr rev 1 base 0, from ann@site.example (email 1, 2027-01-04)
        Reason: the quantity is finer than the unit's smallest part.
      CONC-010 13.000 m3 rev 1 base 1, from ann@site.example (email 1, 2027-01-04)
        Reason: rev should be higher than base.

    """
  expect outcome.exit_code == 1
}
