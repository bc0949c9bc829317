// Prices a bill, beside what it came to at the previous cut-off.
part valuation_rules, proofs/valuations

import ./bills { Bill, Conflict, Figure, latest_by }
import ./codes { Code }
import ./grouping
import ./ledgers { Ledger }
import ./money { Money }
import ./open_conflicts
import ./quantities { Quantity, Unit }
import ./rates { Rate, Rates }

// Whether a valuation pays for each whole figure, or only for as much of it as is undisputed.
pub type Kind = ordinary | undisputed

// An item's quantity in the bill at one cut-off, and how much of that is paid for.
pub data Work { measured: Quantity, payable: Quantity }

// What something comes to at the previous cut-off, and at this one.
pub data Amounts { previous: Money, current: Money }

pub data Pricing { rate: Rate, amounts: Amounts }

// An item's quantities in one unit. `pricing` is none if there's no rate for that.
pub data Row { unit: Unit, previous: Work, current: Work, pricing: Pricing? }

// It has two rows if its unit differs at the two cut-offs, and none if it has no figure.
// `open_conflict` is the number of the email with the earliest conflict that's still open.
pub data Item { code: Code, rows: List<Row>, open_conflict: Int? }

pub data Trade { name: Text, items: List<Item>, total: Amounts }

// `since` and `until` are the numbers of the last email at each cut-off.
pub data Valuation {
  kind: Kind,
  since: Int,
  until: Int,
  trades: List<Trade>,
  total: Amounts,
  unused_count: Int,
  unpriced_count: Int,
}

pub fn Amounts.change(self) -> Money {
  claim result.value() == @current.value() - @previous.value()

  @current.minus(@previous)
}

fn Amounts.plus(self, other: Amounts) -> Amounts {
  Amounts { previous: @previous.plus(other.previous), current: @current.plus(other.current) }
}

fn priced_row(code: Code, unit: Unit, previous: Work, current: Work, prices: Rates) -> Row {
  claim result.unit == unit and result.previous == previous and result.current == current
  claim is_priced(result, code, prices)

  rate = prices.get((code, unit)) else return Row { unit, previous, current, pricing: none }
  amounts = Amounts {
    previous: money.price(previous.payable, unit, rate.price),
    current: money.price(current.payable, unit, rate.price),
  }

  Row { unit, previous, current, pricing: Pricing { rate, amounts } }
}

fn work_in(unit: Unit, figure: Figure?, conflicts: [Conflict]) -> Work {
  if figure is some(known) and known.measurement.unit == unit {
    payable = open_conflicts.undisputed_quantity(known, conflicts)
    Work { measured: known.measurement.quantity, payable }
  } else {
    Work { measured: 0, payable: 0 }
  }
}

// `conflicts` are those of the item's that may lower what's paid for, if they're open.
fn rows_of(code: Code, bill: Bill, conflicts: [Conflict], prices: Rates, since: Int) -> List<Row> {
  claim are_right(result, code, bill, conflicts, prices, since)

  item = bill.items.get(code) else return []
  before = item.figure_after(since)
  last_unit = item.current.measurement.unit
  first_unit = before?.measurement.unit else last_unit
  units: List<Unit> = if first_unit == last_unit { [last_unit] } else { [first_unit, last_unit] }

  // What was held back at the previous cut-off hasn't been paid, even if it's settled by now.
  earlier_conflicts = conflicts.filter(conflict => conflict.rejected.source.email_number <= since)
  units.map(
    unit => priced_row(
      code,
      unit,
      work_in(unit, before, earlier_conflicts),
      work_in(unit, item.current, conflicts),
      prices,
    )
  )
}

fn total_of(items: [Item]) -> Amounts {
  claim adds_up(result, items)

  var total = Amounts { previous: Money.zero(), current: Money.zero() }
  for item in items {
    for row in item.rows {
      if row.pricing is some(pricing) { total = total.plus(pricing.amounts) }
    }
  }

  total
}

fn group(items: [Item]) -> List<Trade> {
  claim is_grouping(result, items)

  var trades = List<Trade>()
  groups = grouping.by_trade(items, item => item.code)
  spec names = groups.map(next => next.trade)
  for at, next in take groups {
    invariant trades.map(trade => trade.name) == names[..at]

    trades.push(Trade { name: next.trade, total: total_of(next.items), items: next.items })
  }

  trades
}

fn value_items(bill: Bill, prices: Rates, kind: Kind, since: Int) -> List<Item> {
  claim are_valued(result, bill, prices, kind, since)
  claim every code, _ in bill.items { result.any(item => item.code == code) }

  conflicts = match kind {
    :ordinary => Map<Code, List<Conflict>>()
    :undisputed => bill.conflicts.group_by(conflict => conflict.rejected.measurement.code)
  }

  earliest_open = open_conflicts.earliest_emails(bill)
  listed = Set.of(bill.items.keys() + earliest_open.keys())
  listed.keys().map(code => Item {
    code,
    rows: rows_of(code, bill, conflicts.get(code) else [], prices, since),
    open_conflict: earliest_open.get(code),
  })
}

// `ledger` has read the mailbox as far as `until`.
pub fn value(ledger: Ledger, prices: Rates, kind: Kind, since: Int, until: Int) -> Valuation {
  claim result.kind == kind and result.since == since and result.until == until
  claim lists_the_bill(result.trades, ledger.bill, prices, kind, since)

  // Each total is exactly the sum of its rows.
  claim every trade in result.trades { adds_up(trade.total, trade.items) }
  claim every column: Column {
    result.total.in_column(column)
      == result.trades.sum(trade => trade.items.sum(item => item.amount(column)))
  }

  claim result.unused_count == ledger.unused.size
  claim result.unpriced_count == result.trades.sum(
    trade => trade.items.sum(item => item.rows.count(row => row.pricing is none))
  )

  items = value_items(ledger.bill, prices, kind, since)
  trades = group(items)
  proof grouping_lists_the_bill(trades, items, ledger.bill, prices, kind, since)
  proof sum_by_trades(trades, items, item => item.amount(:previous))
  proof sum_by_trades(trades, items, item => item.amount(:current))
  proof sum_by_trades(trades, items, item => item.rows.count(row => row.pricing is none))
  Valuation {
    kind,
    since,
    until,
    trades,
    total: total_of(items),
    unused_count: ledger.unused.size,
    unpriced_count: items.sum(item => item.rows.count(row => row.pricing is none)),
  }
}
