import server/scenarios
import ./bills { Figure }
import ./helpers/messages { mail }
import ./helpers/tool { bill_for, printed, valuation_for }
import ./helpers/values { figure }

fn trades_of(figures: [Figure]) -> List<Trade> {
  var bill = Bill.new()
  for next in figures { _ = bill.revise(next) }
  group(bill)
}

test "an empty bill has no trades" { expect trades_of([]).is_empty() }

test "trades and their items are in order" {
  trades = trades_of([figure("B-10", 1), figure("A-1", 1), figure("B-9", 1)])
  expect trades.map(trade => trade.name) == ["A", "B"]
  expect trades[1].items.map(item => "{item.current.measurement.code}") == ["B-9", "B-10"]
}

test "trades are in order of spelling" {
  expect trades_of([figure("E9-1", 1), figure("E10-1", 1)]).map(trade => trade.name)
    == ["E10", "E9"]
}

const out_of_order = mail("ann", 4, """
  E9-1 1 nr rev 1 base 0
  E10-10A 2 nr rev 1 base 0
  E10-10 3 nr rev 1 base 0
  E10-2.10 4 nr rev 1 base 0
  E10-2.9 5 nr rev 1 base 0
  E10-2 6 nr rev 1 base 0
  """)

test "the bill has trades in order of spelling, and their items as people count" with scenarios {
  outcome = bill_for(out_of_order)
  expect outcome.stdout == """
    Bill of quantities: 6 items, 0 conflicts, 0 not used

    Trade E10
      E10-2      6  nr  rev 1, from ann@site.example (email 1, 2027-01-04)
      E10-2.9    5  nr  rev 1, from ann@site.example (email 1, 2027-01-04)
      E10-2.10   4  nr  rev 1, from ann@site.example (email 1, 2027-01-04)
      E10-10     3  nr  rev 1, from ann@site.example (email 1, 2027-01-04)
      E10-10A    2  nr  rev 1, from ann@site.example (email 1, 2027-01-04)
      Total     20  nr

    Trade E9
      E9-1   1  nr  rev 1, from ann@site.example (email 1, 2027-01-04)
      Total  1  nr

    """
  expect outcome.exit_code == 0
}

test "a valuation has trades in order of spelling, and their items as people count" with scenarios {
  rates = """
    Code,Description,Unit,Rate
    E9-1,Gully,nr,50
    E10-10,Pad,nr,10
    E10-10A,Small pad,nr,7.5
    E10-2,Pile,nr,100
    E10-2.10,Cap,nr,20
    E10-2.9,Pin,nr,1.25

    """

  rows = """
    E10-2,Pile,nr,100.00,0,6,0.00,600.00,600.00,
    E10-2.9,Pin,nr,1.25,0,5,0.00,6.25,6.25,
    E10-2.10,Cap,nr,20.00,0,4,0.00,80.00,80.00,
    E10-10,Pad,nr,10.00,0,3,0.00,30.00,30.00,
    E10-10A,Small pad,nr,7.50,0,2,0.00,15.00,15.00,
    Total E10,,,,,,0.00,731.25,731.25,
    E9-1,Gully,nr,50.00,0,1,0.00,50.00,50.00,
    Total E9,,,,,,0.00,50.00,50.00,
    Total,,,,,,0.00,781.25,781.25,since email 0; until email 1; 0 not used; 0 with no rate
    """

  expect valuation_for("", out_of_order, rates) == printed(rows)
}

test "a total counts current figures, and not superseded or conflicting ones" {
  trades = trades_of([
    figure("A-1", 100),
    figure("A-2", 20),
    figure("B-1", 4000),
    figure("A-1", 300, revision: 2, base: 1),
    figure("A-1", 50_000, revision: 3, base: 1),
  ])

  expect trades[0].totals == [Total { unit: :m3, parts: 320 }]
  expect trades[1].totals == [Total { unit: :m3, parts: 4000 }]
}

test "a trade has a total for each unit that its items have now" {
  trades = trades_of([
    figure("A-1", 1, unit: :kg),
    figure("A-2", 0, unit: :nr),
    figure("A-1", 2, revision: 2, base: 1, unit: :t),
  ])

  expect trades[0].totals == [Total { unit: :t, parts: 2 }, Total { unit: :nr, parts: 0 }]
}

test "the largest quantities add up exactly" {
  trades = trades_of([figure("A-1", Int.max_value()), figure("A-2", Int.max_value())])
  expect trades[0].totals == [Total { unit: :m3, parts: 18_446_744_073_709_551_614 }]
}
