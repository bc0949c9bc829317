// Prices a bill, beside what it came to at the previous cut-off.
part valuation_rules, proofs/valuations

import ./bills { Bill, Figure, Measurement, latest_by }
import ./codes { Code }
import ./ledgers { Ledger }
import ./money { Money }
import ./quantities { Quantity, Unit }
import ./rates { Rate, Rates }

// What something comes to at the previous cut-off, and at this one.
pub data Amounts { previous: Money, current: Money }

pub data Pricing { rate: Rate, amounts: Amounts }

// An item's quantities in one unit. `pricing` is none if there's no rate for that.
pub data Row { unit: Unit, previous: Quantity, current: Quantity, pricing: Pricing? }

// It has two rows if its unit differs at the two cut-offs, and none if it has no figure.
// `open_conflict` is the number of the email with the earliest conflict that's still open.
pub data Item { code: Code, rows: List<Row>, open_conflict: Int? }

pub data Trade { name: Text, items: List<Item>, total: Amounts }

// `since` and `until` are the numbers of the last email at each cut-off.
pub data Valuation {
  since: Int,
  until: Int,
  trades: List<Trade>,
  total: Amounts,
  unused_count: Int,
  unpriced_count: Int,
}

pub fn Amounts.change(self) -> Money {
  claim result.value() == @current.value() - @previous.value()

  @current.minus(@previous)
}

fn Amounts.plus(self, other: Amounts) -> Amounts {
  Amounts { previous: @previous.plus(other.previous), current: @current.plus(other.current) }
}

fn priced_row(code: Code, unit: Unit, previous: Quantity, current: Quantity, prices: Rates) -> Row {
  claim result.unit == unit and result.previous == previous and result.current == current
  claim is_priced(result, code, prices)

  rate = prices.get((code, unit)) else return Row { unit, previous, current, pricing: none }
  amounts = Amounts {
    previous: money.price(previous, unit, rate.price),
    current: money.price(current, unit, rate.price),
  }

  Row { unit, previous, current, pricing: Pricing { rate, amounts } }
}

fn rows_for(before: Measurement?, now: Measurement, prices: Rates) -> List<Row> {
  if before is some(then) and then.unit != now.unit {
    return [
      priced_row(now.code, then.unit, then.quantity, 0, prices),
      priced_row(now.code, now.unit, 0, now.quantity, prices),
    ]
  }

  [priced_row(now.code, now.unit, before?.quantity else 0, now.quantity, prices)]
}

fn rows_of(code: Code, bill: Bill, prices: Rates, since: Int) -> List<Row> {
  claim are_right(result, code, bill, prices, since)

  item = bill.items.get(code) else return []
  rows_for(item.figure_after(since)?.measurement, item.current.measurement, prices)
}

fn total_of(items: [Item]) -> Amounts {
  claim adds_up(result, items)

  var total = Amounts { previous: Money.zero(), current: Money.zero() }
  for item in items {
    for row in item.rows {
      if row.pricing is some(pricing) { total = total.plus(pricing.amounts) }
    }
  }

  total
}

// Returns the trades and their items in the bill's order.
fn group(items: [Item]) -> List<Trade> {
  claim is_grouping(result, items)

  var trades = List<Trade>()
  by_trade = items.group_by(item => item.code.trade)
  for name, members in by_trade {
    invariant every trade in trades { not _rest.has(trade.name) }

    sorted = members.sorted_by(item => item.code.sort_key())
    trades.push(Trade { name, total: total_of(sorted), items: sorted })
  }

  trades.sort_by(trade => trade.name[..])
  trades
}

fn value_items(bill: Bill, prices: Rates, since: Int) -> List<Item> {
  claim are_valued(result, bill, prices, since)
  claim every code, _ in bill.items { result.any(item => item.code == code) }

  open_conflicts = bill.open_conflicts()
  listed = Set.of(bill.items.keys() + open_conflicts.keys())
  listed.keys().map(code => Item {
    code,
    rows: rows_of(code, bill, prices, since),
    open_conflict: open_conflicts.get(code),
  })
}

// `ledger` has read the mailbox as far as `until`.
pub fn value(ledger: Ledger, prices: Rates, since: Int, until: Int) -> Valuation {
  claim result.since == since and result.until == until
  claim lists_the_bill(result.trades, ledger.bill, prices, since)

  // Each total is exactly the sum of its rows.
  claim every trade in result.trades { adds_up(trade.total, trade.items) }
  claim every column: Column {
    result.total.in_column(column)
      == result.trades.sum(trade => trade.items.sum(item => item.amount(column)))
  }

  claim result.unused_count == ledger.unused.size
  claim result.unpriced_count == result.trades.sum(
    trade => trade.items.sum(item => item.rows.count(row => row.pricing is none))
  )

  items = value_items(ledger.bill, prices, since)
  trades = group(items)
  proof grouping_lists_the_bill(trades, items, ledger.bill, prices, since)
  proof sum_by_trades(trades, items, item => item.amount(:previous))
  proof sum_by_trades(trades, items, item => item.amount(:current))
  proof sum_by_trades(trades, items, item => item.rows.count(row => row.pricing is none))
  Valuation {
    since,
    until,
    trades,
    total: total_of(items),
    unused_count: ledger.unused.size,
    unpriced_count: items.sum(item => item.rows.count(row => row.pricing is none)),
  }
}
