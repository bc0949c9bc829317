import ./bills { Figure }
import ./helpers/values { figure }

fn trades_of(figures: [Figure]) -> List<Trade> {
  var bill = Bill.new()
  for next in figures { _ = bill.revise(next) }
  group(bill)
}

test "an empty bill has no trades" { expect trades_of([]).is_empty() }

test "trades and their items are in order" {
  trades = trades_of([figure("B-10", 1), figure("A-1", 1), figure("B-9", 1)])
  expect trades.map(trade => trade.name) == ["A", "B"]
  expect trades[1].items.map(item => "{item.current.measurement.code}") == ["B-9", "B-10"]
}

test "trades are in order of spelling" {
  expect trades_of([figure("E9-1", 1), figure("E10-1", 1)]).map(trade => trade.name)
    == ["E10", "E9"]
}

test "a total counts current figures, and not superseded or conflicting ones" {
  trades = trades_of([
    figure("A-1", 100),
    figure("A-2", 20),
    figure("B-1", 4000),
    figure("A-1", 300, revision: 2, base: 1),
    figure("A-1", 50_000, revision: 3, base: 1),
  ])

  expect trades[0].totals == [Total { unit: :m3, parts: 320 }]
  expect trades[1].totals == [Total { unit: :m3, parts: 4000 }]
}

test "a trade has a total for each unit that its items have now" {
  trades = trades_of([
    figure("A-1", 1, unit: :kg),
    figure("A-2", 0, unit: :nr),
    figure("A-1", 2, revision: 2, base: 1, unit: :t),
  ])

  expect trades[0].totals == [Total { unit: :t, parts: 2 }, Total { unit: :nr, parts: 0 }]
}

test "the largest quantities add up exactly" {
  trades = trades_of([figure("A-1", Int.max_value()), figure("A-2", Int.max_value())])
  expect trades[0].totals == [Total { unit: :m3, parts: 18_446_744_073_709_551_614 }]
}
