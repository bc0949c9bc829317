import ./helpers/values { email, ledger_of }

// Each text is an email of its own.
fn valuation_of(texts: [Str], rate_rows: Str, since: Int, kind: Kind = :ordinary) -> Valuation {
  ledger = ledger_of(List.filled_by(texts.size, at => email(texts[at], id: at)))
  value(ledger, rates.read("Code,Description,Unit,Rate\n{rate_rows}"), kind, since, texts.size)
}

fn Amounts.listed(self) -> Text { "{@previous} + {@change()} = {@current}" }

fn Work.listed(self) -> Text {
  if @payable == @measured { "{@measured}" } else { "{@payable} of {@measured}" }
}

fn Valuation.listed(self) -> List<Text> {
  @trades.flat_map(trade => trade.items).flat_map(item => item.rows.map(row => {
    amounts = row.pricing?.amounts.listed() else "no rate"
    "{item.code} {row.previous.listed()} to {row.current.listed()} {row.unit.name}: {amounts}"
  }))
}

test "the previous quantity is the last figure up to that email, or zero" {
  mailbox = [
    "Morning.",
    "A-1 1 nr rev 1 base 0\nA-1 5 nr rev 2 base 1",
    "A-1 9 nr rev 2 base 1",
    "A-1 3 nr rev 3 base 2",
  ]

  expect [0, 1, 2, 3, 4].flat_map(since => valuation_of(mailbox, "A-1,,nr,2", since).listed()) == [
    "A-1 0 to 3 nr: 0.00 + 6.00 = 6.00",
    "A-1 0 to 3 nr: 0.00 + 6.00 = 6.00",
    "A-1 5 to 3 nr: 10.00 + -4.00 = 6.00",
    "A-1 5 to 3 nr: 10.00 + -4.00 = 6.00",
    "A-1 3 to 3 nr: 6.00 + 0.00 = 6.00",
  ]
}

test "an item has two rows only if its unit differs at the two cut-offs" {
  mailbox = ["A-1 2 nr rev 1 base 0", "A-1 3 item rev 2 base 1", "A-1 4 nr rev 3 base 2"]
  expect valuation_of(mailbox, "A-1,,nr,1", 1).listed() == ["A-1 2 to 4 nr: 2.00 + 2.00 = 4.00"]

  changed = valuation_of(mailbox, "A-1,,nr,1", 2)
  expect changed.listed() == ["A-1 3 to 0 item: no rate", "A-1 0 to 4 nr: 0.00 + 4.00 = 4.00"]
  expect changed.unpriced_count == 1 and valuation_of(mailbox, "", 2).unpriced_count == 2
}

test "totals add up the rounded amounts, and trades and items are in the bill's order" {
  valuation = valuation_of(
    [
      "B-10 0.5 m rev 1 base 0\nA-1 0.5 m rev 1 base 0",
      "B-9 0.5 m rev 1 base 0\nC-1 1 m rev 1 base 0",
    ],
    "A-1,,m,0.01\nB-9,,m,0.01\nB-10,,m,0.01\nC-1,,m2,5\nD-1,,m,5",
    1,
  )

  expect valuation.trades.map(trade => "{trade.items.map(item => "{item.code}").join(" ")}")
    == ["A-1", "B-9 B-10", "C-1"]
  expect valuation.trades.map(trade => trade.total.listed())
    == ["0.01 + 0.00 = 0.01", "0.01 + 0.01 = 0.02", "0.00 + 0.00 = 0.00"]
  expect valuation.total.listed() == "0.02 + 0.01 = 0.03"
}

fn open_conflict(texts: [Str]) -> Int? {
  valuation_of(texts, "", 0).trades[0].items[0].open_conflict
}

test "a conflict is open until a later line is accepted with a rev above its base" {
  early = "A-1 1 nr rev 4 base 3"
  expect open_conflict([early, "A-1 1 nr rev 3 base 0"]) == 1
  expect open_conflict([early, "A-1 1 nr rev 4 base 0"]) is none
  expect open_conflict([early, "A-1 1 nr rev 3 base 0", "A-1 1 nr rev 9 base 3"]) is none

  // None of these is accepted for A-1.
  other = each("A-1 1 nr rev 9 base 8", "> A-1 1 nr rev 9 base 0", "A-2 1 nr rev 9 base 0")
  expect open_conflict([early, other]) == 1
}

test "an earlier line doesn't close a conflict, and a later one in the same email does" {
  first = "A-1 1 nr rev 1 base 0"
  stale = "A-1 2 nr rev 1 base 0"
  next = "A-1 3 nr rev 2 base 1"
  expect open_conflict([first, stale]) == 2
  expect open_conflict([first, "{next}\n{stale}"]) == 2
  expect open_conflict([first, "{stale}\n{next}"]) is none
}

test "the earliest conflict that's still open is named" {
  first = "A-1 1 nr rev 1 base 0"
  early = "A-1 1 nr rev 6 base 5"
  expect open_conflict([first, first, early, early]) == 2
  expect open_conflict([first, first, early, early, "A-1 3 nr rev 2 base 1"]) == 3
}

test "an item with a conflict and no figure is in order with the rest, and needs no rate" {
  valuation =
    valuation_of(["B-1 1 nr rev 1 base 0\nB-3 1 nr rev 1 base 0", "B-2 1 nr rev 2 base 1"], "", 0)
  expect valuation.trades[0].items.map(
    item => ("{item.code}", Int(item.rows.size), item.open_conflict)
  ) == [("B-1", 1, none), ("B-2", 0, 2), ("B-3", 1, none)]
  expect valuation.unpriced_count == 2
}

fn undisputed(texts: [Str], since: Int = 0) -> List<Text> {
  valuation_of(texts, "A-1,,nr,1\nA-1,,item,10", since, :undisputed).listed()
}

test "the lowest open conflict is paid for, wherever it comes, but not in an ordinary valuation" {
  rivals = each([7, 8, 12], [12, 7, 8], [8, 12, 7], [7, 10, 7])
  mailbox = [10, rivals[0], rivals[1], rivals[2]].map(count => "A-1 {count} nr rev 1 base 0")
  texts = mailbox.map(text => text[..])
  expect undisputed(texts) == ["A-1 0 to 7 of 10 nr: 0.00 + 7.00 = 7.00"]
  expect valuation_of(texts, "A-1,,nr,1", 0).listed() == ["A-1 0 to 10 nr: 0.00 + 10.00 = 10.00"]
}

test "a conflict lowers nothing if it's no lower, closed, in another unit or for another item" {
  other = each(
    "A-1 10 nr rev 6 base 5",
    "A-1 11 nr rev 6 base 5",
    "A-1 1 nr rev 1 base 0",
    "A-1 1 item rev 6 base 5",
    "A-2 1 nr rev 6 base 5",
  )

  expect undisputed(["A-1 9 nr rev 1 base 0", other, "A-1 10 nr rev 2 base 1"])
    == ["A-1 0 to 10 nr: 0.00 + 10.00 = 10.00"]
}

test "a conflict that came before the figure counts while it's open, by the figure's unit" {
  mailbox = ["A-1 4 nr rev 4 base 3", "A-1 5 item rev 1 base 0", "A-1 6 nr rev 3 base 1"]
  expect undisputed(mailbox, 1) == ["A-1 0 to 4 of 6 nr: 0.00 + 4.00 = 4.00"]
  expect undisputed(mailbox, 2)
    == ["A-1 5 to 0 item: 50.00 + -50.00 = 0.00", "A-1 0 to 4 of 6 nr: 0.00 + 4.00 = 4.00"]
}

test "the previous amount is what was undisputed then, so what was held back is paid once" {
  mailbox = [
    "A-1 10 nr rev 1 base 0",
    "A-1 8 nr rev 1 base 0",
    "A-1 6 nr rev 1 base 0",
    "A-1 9 nr rev 2 base 1",
  ]

  expect [1, 2, 3, 4].flat_map(since => undisputed(mailbox, since)) == [
    "A-1 10 to 9 nr: 10.00 + -1.00 = 9.00",
    "A-1 8 of 10 to 9 nr: 8.00 + 1.00 = 9.00",
    "A-1 6 of 10 to 9 nr: 6.00 + 3.00 = 9.00",
    "A-1 9 to 9 nr: 9.00 + 0.00 = 9.00",
  ]

  expect undisputed(mailbox[..3], 3) == ["A-1 6 of 10 to 6 of 10 nr: 6.00 + 0.00 = 6.00"]
}

test "an old unit's row takes back only what was paid for" {
  mailbox = ["A-1 10 nr rev 1 base 0", "A-1 8 nr rev 1 base 0", "A-1 2 item rev 2 base 1"]
  expect undisputed(mailbox, 2)
    == ["A-1 8 of 10 to 0 nr: 8.00 + -8.00 = 0.00", "A-1 0 to 2 item: 0.00 + 20.00 = 20.00"]
}
