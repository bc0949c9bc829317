// The inductions behind valuation_harms.stet.
part of valuation_harms

proof fn numbers_are_in_range(mailbox: [Email]) {
  claim every entry in rules.entries_in(mailbox) { entry.source.email_number <= mailbox.size }

  if mailbox.size > 0 { numbers_are_in_range(mailbox[..mailbox.size - 1]) }
}

proof fn later_numbers_are_higher(mailbox: [Email], more: [Email]) {
  spec earlier = rules.entries_in(mailbox)
  spec entries = rules.entries_in(mailbox + more)
  claim earlier.is_prefix_of(entries)
  claim every at in earlier.size..entries.size { entries[at].source.email_number > mailbox.size }

  if more.size > 0 { later_numbers_are_higher(mailbox, more[..more.size - 1]) }
}

proof fn latest_by_number(entries: [Entry], count: Int, number: Int, code: Code) {
  require 0 <= count <= entries.size
  require every at in 0..entries.size {
    (entries[at].source.email_number <= number) == (at < count)
  }

  claim latest_by(number, rules.history(entries, code))
    == rules.history(entries[..count], code).last()

  if entries.size > 0 {
    latest_by_number(entries[..entries.size - 1], min(count, entries.size - 1), number, code)
  }
}

// Looking back through a history by email number finds the figure that was current then.
proof fn looking_back(mailbox: [Email], more: [Email], code: Code) {
  claim latest_by(mailbox.size, rules.history(rules.entries_in(mailbox + more), code))
    == rules.history(rules.entries_in(mailbox), code).last()

  numbers_are_in_range(mailbox)
  later_numbers_are_higher(mailbox, more)
  latest_by_number(
    rules.entries_in(mailbox + more),
    rules.entries_in(mailbox).size,
    mailbox.size,
    code,
  )
}

proof fn conflicts_by_number(entries: [Entry], count: Int, number: Int) {
  require 0 <= count <= entries.size
  require every at in 0..entries.size {
    (entries[at].source.email_number <= number) == (at < count)
  }

  claim valuations.raised_by(number, rules.conflicts(entries)) == rules.conflicts(entries[..count])

  if entries.size > 0 {
    conflicts_by_number(entries[..entries.size - 1], min(count, entries.size - 1), number)
  }
}

proof fn either_filter_first(conflicts: [Conflict], number: Int, code: Code) {
  claim valuations.raised_by(
    number,
    conflicts.filter(conflict => conflict.rejected.measurement.code == code),
  )
    == valuations.raised_by(number, conflicts)
      .filter(conflict => conflict.rejected.measurement.code == code)

  if conflicts.size > 0 {
    either_filter_first(conflicts[..conflicts.size - 1], number, code)
  }
}

// Looking back through the conflicts by email number finds those that there were then.
proof fn conflicts_look_back(
  before: Ledger,
  after: Ledger,
  mailbox: [Email],
  more: [Email],
  code: Code,
  kind: Kind,
) {
  require before.has_read(mailbox), after.has_read(mailbox + more)
  claim valuations.raised_by(mailbox.size, valuations.conflicts_counted(code, after.bill, kind))
    == valuations.conflicts_counted(code, before.bill, kind)

  numbers_are_in_range(mailbox)
  later_numbers_are_higher(mailbox, more)
  conflicts_by_number(after.entries, before.entries.size, mailbox.size)
  either_filter_first(after.bill.conflicts, mailbox.size, code)
}

spec fn figure_worth(code: Code, figure: Figure?, conflicts: [Conflict], prices: Rates) -> Int {
  known = figure else return 0
  rate = prices.get((code, known.measurement.unit)) else return 0
  money.pennies_for(open_conflicts.lowest_of(known, conflicts), known.measurement.unit, rate.price)
}

spec fn worth(code: Code, bill: Bill, prices: Rates, kind: Kind) -> Int {
  figure_worth(
    code,
    bill.history_of(code).last(),
    valuations.conflicts_counted(code, bill, kind),
    prices,
  )
}

proof fn rows_come_to_their_figures(item: Item, bill: Bill, prices: Rates, kind: Kind, since: Int) {
  spec conflicts = valuations.conflicts_counted(item.code, bill, kind)

  require valuations.are_right(item.rows, item.code, bill, conflicts, prices, since)

  claim item.amount(:current) == worth(item.code, bill, prices, kind)
  claim item.amount(:previous) == figure_worth(
    item.code,
    latest_by(since, bill.history_of(item.code)),
    valuations.raised_by(since, conflicts),
    prices,
  )
}

proof fn items_come_to_their_codes(items: [Item], codes: [Code], amount_for: fn(Code) -> Int) {
  require every item in items { items.count(other => other.code == item.code) == 1 }
  require every code in codes {
    codes.count_of(code) == 1 and items.any(item => item.code == code)
  }

  require every item in items { codes.has(item.code) or amount_for(item.code) == 0 }
  claim items.sum(item => amount_for(item.code)) == codes.sum(amount_for)
  decreases items.size

  if items.last() is some(last) {
    others = codes.filter(code => code != last.code)
    sum_without_code(codes, last.code, amount_for)
    items_come_to_their_codes(items[..items.size - 1], others, amount_for)
  }
}

proof fn sum_without_code(codes: [Code], removed: Code, amount_for: fn(Code) -> Int) {
  require codes.count_of(removed) <= 1
  claim codes.sum(amount_for)
    == codes.filter(code => code != removed).sum(amount_for)
      + if codes.has(removed) { amount_for(removed) } else { 0 }

  if codes.size > 0 {
    sum_without_code(codes[..codes.size - 1], removed, amount_for)
  }
}

proof fn column_comes_to_the_bill(
  trades: [Trade],
  column: Column,
  scope: Scope,
  due: [Code],
  bill: Bill,
  prices: Rates,
  kind: Kind,
) {
  require every code in due {
    due.count_of(code) == 1 and trades.any(trade => trade.items.any(item => item.code == code))
  }

  require every trade in trades {
    trades.count(other => other.name == trade.name) == 1 and every item in trade.items {
      item.code.trade == trade.name
        and trade.items.count(other => other.code == item.code) == 1
        and item.amount(column) == worth(item.code, bill, prices, kind)
        and (due.has(item.code) or item.amount(column) == 0)
    }
  }

  claim trades.sum(trade => sum_of(trade.items, column, scope))
    == due.sum(code => if scope.covers(code) { worth(code, bill, prices, kind) } else { 0 })
  decreases trades.size

  if trades.last() is some(last) {
    items_come_to_their_codes(
      last.items,
      due.filter(code => code.trade == last.name),
      code => if scope.covers(code) { worth(code, bill, prices, kind) } else { 0 },
    )
    column_comes_to_the_bill(
      trades[..trades.size - 1],
      column,
      scope,
      due.filter(code => code.trade != last.name),
      bill,
      prices,
      kind,
    )
  }
}

// A column of a valuation of `bill` comes to what `shown` is worth, if it has that one's figures
// and conflicts.
proof fn column_is_worth(
  trades: [Trade],
  column: Column,
  scope: Scope,
  bill: Bill,
  since: Int,
  shown: Bill,
  prices: Rates,
  kind: Kind,
) {
  require valuations.lists_the_bill(trades, bill, prices, kind, since)
  require every code: Code {
    shown.history_of(code).last() == match column {
      :previous => latest_by(since, bill.history_of(code))
      :current => bill.history_of(code).last()
    }
  }

  require every code: Code {
    valuations.conflicts_counted(code, shown, kind) == match column {
      :previous => valuations.raised_by(since, valuations.conflicts_counted(code, bill, kind))
      :current => valuations.conflicts_counted(code, bill, kind)
    }
  }

  claim trades.sum(trade => sum_of(trade.items, column, scope))
    == shown.items.keys()
      .sum(code => if scope.covers(code) { worth(code, shown, prices, kind) } else { 0 })

  prove every trade in trades {
    every item in trade.items { item.amount(column) == worth(item.code, shown, prices, kind) }
  } by {
    rows_come_to_their_figures(item, bill, prices, kind, since)
  }

  column_comes_to_the_bill(trades, column, scope, shown.items.keys(), shown, prices, kind)
}

proof fn latest_figure_tells_what_is_open(entries: [Entry], code: Code) {
  spec latest = rules.history(entries, code).last()
  claim every conflict in left_open(entries) { rules.conflicts(entries).has(conflict) }
  claim every conflict in rules.conflicts(entries) {
    if conflict.rejected.measurement.code == code {
      revision_of(conflict.standing) <= revision_of(latest)
        and left_open(entries).has(conflict)
          == (conflict.standing == latest
            or revision_of(latest) <= conflict.rejected.measurement.base)
    }
  }

  if entries.size > 0 {
    latest_figure_tells_what_is_open(entries[..entries.size - 1], code)
  }
}
