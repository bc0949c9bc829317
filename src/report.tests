import ./emails { Email }
import ./helpers/values { email, figure, ledger_of }

fn report_of(mailbox: [Email]) -> Text { write(ledger_of(mailbox)) }

test "an empty bill is one line" {
  expect report_of([]) == "Bill of quantities: 0 items, 0 conflicts, 0 not used\n"
}

test "each trade has its items, their histories and its totals" {
  expect report_of([
    email("B-1 4 nr rev 1 base 0\nA-10 1 m rev 1 base 0\nA-9 2 nr rev 1 base 0", "ann"),
    Email { ..email("A-10 2 m rev 2 base 1\nA-11 0.25 m rev 2 base 0", "bob"), sent: "5 Jan 2027" },
    email("A-10 30 m rev 5 base 2", "cy"),
  ]) == """
    Bill of quantities: 4 items, 0 conflicts, 0 not used

    Trade A
      A-9         2  nr  rev 1, from ann (email 1)
      A-10   30.000  m   rev 5, from cy (email 3)
                         was 2.000 m at rev 2, from bob (email 2, 2027-01-05)
                         was 1.000 m at rev 1, from ann (email 1)
      A-11    0.250  m   rev 2, from bob (email 2, 2027-01-05)
      Total  30.250  m
      Total       2  nr

    Trade B
      B-1    4  nr  rev 1, from ann (email 1)
      Total  4  nr

    """
}

test "a conflict names both surveyors, and any figure that has come since" {
  expect report_of([
    email("A-1 1 nr rev 1 base 0", "ann"),
    email("A-1 2 nr rev 1 base 0\nA-2 3 nr rev 2 base 1", "bob"),
    email("A-1 4 nr rev 2 base 1", "cy"),
    email("A-1 5 nr rev 2 base 1", "di"),
  ])
    .ends_with("""
      Conflicts
        A-1 2 nr rev 1 base 0, from bob (email 2)
          The figure then was 1 nr at rev 1, from ann (email 1).
          The figure now is 4 nr at rev 2, from cy (email 3).
        A-2 3 nr rev 2 base 1, from bob (email 2)
          The item had no figure yet, so only base 0 would have matched.
        A-1 5 nr rev 2 base 1, from di (email 4)
          The figure then was 4 nr at rev 2, from cy (email 3).

      """)
}

test "whatever isn't used is listed with its reason" {
  expect report_of([
    email("A-1\t1 yd rev 1 base 0\nA-1 1 nr rev 0 base 0\n> A-2 1 nr rev 1 base 0\n> A-3 1", "ann"),
    Email {
      ..email("", "bob"),
      flaws: [
        :damaged("why"),
        :html_only,
        :attachment("a.csv"),
        :outside_text(:valid(figure("A-4", 1).measurement)),
        :no_sender,
        :marked(:deleted),
      ],
    },
  ]) == """
    Bill of quantities: 0 items, 0 conflicts, 10 not used

    Not used
      A-1 1 yd rev 1 base 0, from ann (email 1)
        Reason: the unit isn't known.
      A-1 1 nr rev 0 base 0, from ann (email 1)
        Reason: rev should be higher than base.
      A-2 1 nr rev 1 base 0, from ann (email 1)
        Reason: it's quoted or forwarded, and no earlier email has it.
      A-3 1, from ann (email 1)
        Reason: it's quoted or forwarded, and no earlier email has it.
      The whole email, from bob (email 2)
        Reason: it can't be read: why.
      Text in HTML, from bob (email 2)
        Reason: only plain text is read.
      The attachment a.csv, from bob (email 2)
        Reason: attachments aren't read.
      A-4 0.001 m3 rev 1 base 0, from bob (email 2)
        Reason: it isn't in the email's plain text.
      The whole email, from bob (email 2)
        Reason: its From field should have one address.
      The whole email, from bob (email 2)
        Reason: it's marked as deleted.

    """
}

test "a sender can't put control characters or lines in the report" {
  text = "A-1 1 nr rev 1 base 0\nA-1 2 nr rev 1 base 0\nA-2 1 \u{1b}[2J"
  report = report_of([email(text, "\u{1b}[2J\nforged")])
  expect not report.contains("\u{1b}") and not report.contains("\nforged")
}
