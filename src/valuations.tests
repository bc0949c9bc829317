import ./helpers/priced { describe_amounts, describe_rows, valuation_of }

test "the previous quantity is the last figure up to that email, or zero" {
  mailbox = [
    "Morning.",
    "A-1 1 nr rev 1 base 0\nA-1 5 nr rev 2 base 1",
    "A-1 9 nr rev 2 base 1",
    "A-1 3 nr rev 3 base 2",
  ]

  expect [0, 1, 2, 3, 4].flat_map(since => describe_rows(valuation_of(mailbox, "A-1,,nr,2", since)))
    == [
      "A-1 0 to 3 nr: 0.00 + 6.00 = 6.00",
      "A-1 0 to 3 nr: 0.00 + 6.00 = 6.00",
      "A-1 5 to 3 nr: 10.00 + -4.00 = 6.00",
      "A-1 5 to 3 nr: 10.00 + -4.00 = 6.00",
      "A-1 3 to 3 nr: 6.00 + 0.00 = 6.00",
    ]
}

test "an item has two rows only if its unit differs at the two cut-offs" {
  mailbox = ["A-1 2 nr rev 1 base 0", "A-1 3 item rev 2 base 1", "A-1 4 nr rev 3 base 2"]
  expect describe_rows(valuation_of(mailbox, "A-1,,nr,1", 1))
    == ["A-1 2 to 4 nr: 2.00 + 2.00 = 4.00"]

  changed = valuation_of(mailbox, "A-1,,nr,1", 2)
  expect describe_rows(changed) == ["A-1 3 to 0 item: no rate", "A-1 0 to 4 nr: 0.00 + 4.00 = 4.00"]
  expect changed.unpriced_count == 1 and valuation_of(mailbox, "", 2).unpriced_count == 2
}

test "totals add up the rounded amounts, and trades and items are in the bill's order" {
  valuation = valuation_of(
    [
      "B-10 0.5 m rev 1 base 0\nA-1 0.5 m rev 1 base 0",
      "B-9 0.5 m rev 1 base 0\nC-1 1 m rev 1 base 0",
    ],
    "A-1,,m,0.01\nB-9,,m,0.01\nB-10,,m,0.01\nC-1,,m2,5\nD-1,,m,5",
    1,
  )

  expect valuation.trades.map(trade => "{trade.items.map(item => "{item.code}").join(" ")}")
    == ["A-1", "B-9 B-10", "C-1"]
  expect valuation.trades.map(trade => describe_amounts(trade.total))
    == ["0.01 + 0.00 = 0.01", "0.01 + 0.01 = 0.02", "0.00 + 0.00 = 0.00"]
  expect describe_amounts(valuation.total) == "0.02 + 0.01 = 0.03"
}
