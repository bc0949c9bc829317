// Groups a bill's items by trade, and adds them up.
import ./bills { Bill, Item }
import ./grouping
import ./quantities { Unit }

// A count of the unit's smallest part. It's wider than a Quantity, so that no sum is too large.
pub data Total { unit: Unit, parts: i128 }

pub data Trade { name: Text, items: List<Item>, totals: List<Total> }

spec fn sum_in(unit: Unit, items: [Item]) -> Int {
  items.sum(item => if item.current.measurement.unit == unit {
    item.current.measurement.quantity
  } else {
    0
  })
}

// Each unit that the items use has one total, which is the sum of their current figures in that
// unit. No other unit has any.
spec fn adds_up(totals: [Total], items: [Item]) -> Bool {
  (every item in items {
    totals.any(total => total.unit == item.current.measurement.unit)
  })
    and (every total in totals {
      items.any(item => item.current.measurement.unit == total.unit)
        and total.parts == sum_in(total.unit, items)
    })
    and every later in 0..totals.size {
      every earlier in 0..later { totals[earlier].unit != totals[later].unit }
    }
}

fn total_in(unit: Unit, items: [Item]) -> i128 {
  claim result == sum_in(unit, items)

  var parts: i128 = 0
  for item in items {
    if item.current.measurement.unit == unit { parts += item.current.measurement.quantity }
  }

  parts
}

fn totals_of(items: [Item]) -> List<Total> {
  claim adds_up(result, items)

  Unit.all
    .filter(unit => items.any(item => item.current.measurement.unit == unit))
    .map(unit => Total { unit, parts: total_in(unit, items) })
}

pub fn group(bill: Bill) -> List<Trade> {
  spec all_items = bill.items.values()
  claim every trade in result { adds_up(trade.totals, trade.items) }
  claim every trade in result { not trade.items.is_empty() }

  // No item is left out, counted twice or put under another trade.
  claim every trade in result { result.count(other => other.name == trade.name) == 1 }
  claim every item in all_items {
    result.any(trade => trade.name == item.current.measurement.code.trade)
  }

  claim every trade in result {
    is_permutation(
      trade.items,
      all_items.filter(item => item.current.measurement.code.trade == trade.name),
    )
  }

  var trades = List<Trade>()
  groups = grouping.by_trade(bill.items.values(), item => item.current.measurement.code)
  spec names = groups.map(next => next.trade)
  for at, next in take groups {
    invariant trades.map(trade => trade.name) == names[..at]

    trades.push(Trade { name: next.trade, totals: totals_of(next.items), items: next.items })
  }

  trades
}
