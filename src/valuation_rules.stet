// What a valuation has to be, for claims to compare it with. None of this is built.
part of valuations

pub type Column = previous | current

pub spec fn Amounts.in_column(self, column: Column) -> Int {
  match column {
    :previous => @previous.value()
    :current => @current.value()
  }
}

pub spec fn Row.amount(self, column: Column) -> Int {
  if @pricing is some(pricing) { pricing.amounts.in_column(column) } else { 0 }
}

pub spec fn Item.amount(self, column: Column) -> Int { @rows.sum(row => row.amount(column)) }

spec fn adds_up(total: Amounts, items: [Item]) -> Bool {
  total.previous.value() == items.sum(item => item.amount(:previous))
    and total.current.value() == items.sum(item => item.amount(:current))
}

// The row has the rate for its code and unit if there is one, and both quantities are priced by it.
spec fn is_priced(row: Row, code: Code, prices: Rates) -> Bool {
  rate = prices.get((code, row.unit)) else return row.pricing is none
  row.pricing is some(pricing)
    and pricing.rate == rate
    and row.amount(:previous) == money.pennies_for(row.previous.payable, row.unit, rate.price)
    and row.amount(:current) == money.pennies_for(row.current.payable, row.unit, rate.price)
}

spec fn quantity_in(unit: Unit, figure: Figure?) -> Int {
  if figure is some(known) and known.measurement.unit == unit {
    known.measurement.quantity
  } else {
    0
  }
}

// There's one row for each unit that the two figures have, the earlier first, with their
// quantities.
pub spec fn shows(rows: [Row], before: Figure?, now: Figure?) -> Bool {
  last_unit = now?.measurement.unit else return rows.is_empty()
  first_unit = before?.measurement.unit else last_unit
  rows.size == (if first_unit == last_unit { 1 } else { 2 })
    and rows[0].unit == first_unit
    and rows[rows.size - 1].unit == last_unit
    and every row in rows {
      row.previous.measured == quantity_in(row.unit, before)
        and row.current.measured == quantity_in(row.unit, now)
    }
}

// The conflicts that may lower what's paid for an item, if they're open.
pub spec fn conflicts_counted(code: Code, bill: Bill, kind: Kind) -> [Conflict] {
  match kind {
    :ordinary => []
    :undisputed => bill.conflicts.filter(conflict => conflict.rejected.measurement.code == code)
  }
}

pub spec fn raised_by(email_number: Int, conflicts: [Conflict]) -> [Conflict] {
  conflicts.filter(conflict => conflict.rejected.source.email_number <= email_number)
}

spec fn payable_in(unit: Unit, figure: Figure?, conflicts: [Conflict]) -> Int {
  if figure is some(known) and known.measurement.unit == unit {
    open_conflicts.lowest_of(known, conflicts)
  } else {
    0
  }
}

// Each column is paid for by the figure and the conflicts that there were at its own cut-off.
pub spec fn are_right(
  rows: [Row],
  code: Code,
  bill: Bill,
  conflicts: [Conflict],
  prices: Rates,
  since: Int,
) -> Bool {
  before = latest_by(since, bill.history_of(code))
  now = bill.history_of(code).last()
  shows(rows, before, now) and every row in rows {
    row.previous.payable == payable_in(row.unit, before, raised_by(since, conflicts))
      and row.current.payable == payable_in(row.unit, now, conflicts)
      and is_priced(row, code, prices)
  }
}

// Each item is under its own trade, once, and each trade's total is the sum of its rows.
spec fn is_grouping(trades: [Trade], items: [Item]) -> Bool {
  (every item in items { trades.any(trade => trade.name == item.code.trade) })
    and every trade in trades {
      trades.count(other => other.name == trade.name) == 1
        and is_permutation(trade.items, items.filter(item => item.code.trade == trade.name))
        and adds_up(trade.total, trade.items)
    }
}

// No code is there twice, and each item has the right rows.
spec fn are_valued(items: [Item], bill: Bill, prices: Rates, kind: Kind, since: Int) -> Bool {
  every item in items {
    items.count(other => other.code == item.code) == 1
      and are_right(
        item.rows,
        item.code,
        bill,
        conflicts_counted(item.code, bill, kind),
        prices,
        since,
      )
  }
}

// Every item of the bill is under its own trade, once, with the right rows.
pub spec fn lists_the_bill(
  trades: [Trade],
  bill: Bill,
  prices: Rates,
  kind: Kind,
  since: Int,
) -> Bool {
  (every code, _ in bill.items {
    trades.any(trade => trade.items.any(item => item.code == code))
  })
    and every trade in trades {
      trades.count(other => other.name == trade.name) == 1
        and (every item in trade.items { item.code.trade == trade.name })
        and are_valued(trade.items, bill, prices, kind, since)
    }
}
