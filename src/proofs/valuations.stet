// Why putting the items under their trades keeps their rows and their sums.
part of valuations

proof fn sum_by_trades(trades: [Trade], items: [Item], amount: fn(Item) -> Int) {
  require is_grouping(trades, items)
  claim trades.sum(trade => trade.items.sum(amount)) == items.sum(amount)
  decreases trades.size

  if trades.last() is some(last) {
    permutation_sum(last.items, items.filter(item => item.code.trade == last.name), amount)
    sum_by_trades(
      trades[..trades.size - 1],
      items.filter(item => item.code.trade != last.name),
      amount,
    )
  }
}

proof fn grouping_lists_the_bill(
  trades: [Trade],
  items: [Item],
  bill: Bill,
  prices: Rates,
  kind: Kind,
  since: Int,
) {
  require is_grouping(trades, items), are_valued(items, bill, prices, kind, since)
  require every code, _ in bill.items { items.any(item => item.code == code) }
  claim lists_the_bill(trades, bill, prices, kind, since)

  prove every trade in trades {
    are_valued(trade.items, bill, prices, kind, since)
      and (every item in trade.items { item.code.trade == trade.name })
      and every item in items {
        if item.code.trade == trade.name { trade.items.has(item) }
      }
  } by {
    trade_is_valued(trade.items, trade.name, items, bill, prices, kind, since)
  }
}

proof fn trade_is_valued(
  members: [Item],
  name: Text,
  items: [Item],
  bill: Bill,
  prices: Rates,
  kind: Kind,
  since: Int,
) {
  require is_permutation(members, items.filter(item => item.code.trade == name))
  require are_valued(items, bill, prices, kind, since)
  claim every item in members { item.code.trade == name and items.has(item) }
  claim every item in items {
    if item.code.trade == name { members.has(item) }
  }

  claim are_valued(members, bill, prices, kind, since)
}
