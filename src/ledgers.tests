import ./helpers/values { code, email, figure, ledger_of }

fn Ledger.current(self, word: Str) -> Measurement { @bill.items[code(word)].current.measurement }

fn Ledger.reasons(self) -> List<Reason> { @unused.map(unused => unused.reason) }

test "each line of an email stands or falls alone, in order" {
  ledger = ledger_of([
    email("""
      A-1 1 nr rev 1 base 0
      A-1 2 nr rev 2 base 1
      A-2 3 nr rev 2 base 1
      A-3 4 yd rev 1 base 0
      A-4 5 m3 rev 0 base 0
      A-5 6 nr rev 1 base 0
      """),
  ])

  expect ledger.bill.items.size == 2
  expect ledger.current("A-1").quantity == 2 and ledger.current("A-5").quantity == 6
  expect ledger.bill.conflicts.map(conflict => conflict.rejected.measurement.code) == [code("A-2")]
  expect ledger.reasons() == [
    :mistyped("A-3 4 yd rev 1 base 0", :unknown_unit),
    :not_newer(figure("A-4", 5000, revision: 0).measurement),
  ]
}

fn early_revision() -> List<Email> {
  [email("A-1 2 nr rev 2 base 1"), email("A-1 1 nr rev 1 base 0")]
}

test "a revision that came before its base stays a conflict when the mailbox is read twice" {
  twice = ledger_of(early_revision() + early_revision())
  once = ledger_of(early_revision())
  expect twice.bill == once.bill and twice.unused == once.unused
  expect twice.seen_emails == once.seen_emails and twice.seen_lines == once.seen_lines
  expect twice.current("A-1").revision == 1 and twice.bill.conflicts.size == 1
}

test "a revision that came before its base is taken if it's sent again in a new email" {
  ledger = ledger_of(early_revision() + [email("A-1 2 nr rev 2 base 1", id: 3)])
  expect ledger.current("A-1").revision == 2
  expect ledger.bill.items[code("A-1")].current.source.email_number == 3
}

test "a reply that quotes an earlier line changes nothing" {
  ledger =
    ledger_of(early_revision() + [email("> A-1 2 nr rev 2 base 1\n> a-1 1.0 NR rev 1 base 0")])
  expect ledger.bill == ledger_of(early_revision()).bill and ledger.unused.is_empty()
}

test "a quoted line that no earlier email has is listed once, and isn't used" {
  quote = "> A-1 2 m3 rev 1 base 0"
  ledger = ledger_of([email(quote, id: 1), email(quote, id: 2)])
  expect ledger.bill.items.is_empty()
  expect ledger.reasons() == [:only_quoted(:valid(figure("A-1", 2000).measurement))]
}

test "a refused email is listed after its flaws, and a quote of its line is new" {
  flawed = Email { ..email("A-1 2 m3 rev 1 base 0"), flaws: [:html_only] }
  (refused, why) = each(
    (Email { ..flawed, lacks_sender: true }, Flaw.no_sender),
    (Email { ..flawed, mark: :spam }, Flaw.marked(:spam)),
  )

  ledger = ledger_of([refused, email("> A-1 2 m3 rev 1 base 0")])
  expect ledger.bill.items.is_empty()
  expect ledger.reasons() == [
    :flawed_email(:html_only),
    :flawed_email(why),
    :only_quoted(:valid(figure("A-1", 2000).measurement)),
  ]
}

test "an email's flaws are listed" {
  expect ledger_of([Email { ..email(""), flaws: [:html_only] }]).reasons()
    == [:flawed_email(:html_only)]
}
