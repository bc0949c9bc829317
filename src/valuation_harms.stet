// What must never happen to someone who's paid by one valuation after another.
part proofs/valuation_harms

import ./bills { Bill, Conflict, Figure, follows, latest_by, revision_of }
import ./codes { Code }
import ./emails { Email }
import ./ledgers { Ledger }
import ./money
import ./open_conflicts
import ./quantities { Quantity }
import ./rates { Rates }
import ./rules { Entry }
import ./valuations { Column, Item, Kind, Row, Trade, Valuation }

// The rows that are to be added up.
pub type Scope = item(Code) | trade(Text) | job

spec fn Scope.covers(self, code: Code) -> Bool {
  match self {
    :item(own) => code == own
    :trade(name) => code.trade == name
    :job => true
  }
}

spec fn sum_of(items: [Item], column: Column, scope: Scope) -> Int {
  items.sum(item => if scope.covers(item.code) { item.amount(column) } else { 0 })
}

spec fn amount(valuation: Valuation, column: Column, scope: Scope) -> Int {
  valuation.trades.sum(trade => sum_of(trade.items, column, scope))
}

spec fn change(valuation: Valuation, scope: Scope) -> Int {
  amount(valuation, :current, scope) - amount(valuation, :previous, scope)
}

// A valuation's previous quantities are those of the bill that was made when the mailbox ended at
// its `since`, whatever has come after.
pub proof fn quantities_are_the_bills(
  before: Ledger,
  after: Ledger,
  mailbox: [Email],
  more: [Email],
  prices: Rates,
  kind: Kind,
  until: Int,
) {
  require before.has_read(mailbox), after.has_read(mailbox + more)
  claim every trade in valuations.value(after, prices, kind, mailbox.size, until).trades {
    every item in trade.items {
      valuations.shows(
        item.rows,
        before.bill.history_of(item.code).last(),
        after.bill.history_of(item.code).last(),
      )
    }
  }

  prove every code: Code {
    latest_by(mailbox.size, after.bill.history_of(code)) == before.bill.history_of(code).last()
  } by {
    looking_back(mailbox, more, code)
  }
}

// Nothing is taken as paid for before the first valuation.
pub proof fn the_first_change_is_the_whole_amount(
  ledger: Ledger,
  mailbox: [Email],
  prices: Rates,
  kind: Kind,
  first: Valuation,
  scope: Scope,
) {
  require ledger.has_read(mailbox),
    valuations.lists_the_bill(first.trades, ledger.bill, prices, kind, 0)
  claim change(first, scope) == amount(first, :current, scope)

  prove every code: Code { latest_by(0, ledger.bill.history_of(code)) is none } by {
    looking_back([], mailbox, code)
  }

  prove every trade in first.trades { sum_of(trade.items, :previous, scope) == 0 } by {
    prove every item in trade.items { item.amount(:previous) == 0 } by {
      rows_come_to_their_figures(item, ledger.bill, prices, kind, 0)
    }
  }
}

// Not a penny is paid twice or lost between one valuation and the next of its kind. So with the
// claim above, the changes of any number of them add up to the last one's amount.
pub proof fn each_change_takes_up_from_the_last_amount(
  before: Ledger,
  after: Ledger,
  mailbox: [Email],
  more: [Email],
  prices: Rates,
  kind: Kind,
  earlier: Valuation,
  later: Valuation,
  scope: Scope,
) {
  require before.has_read(mailbox), after.has_read(mailbox + more)
  require valuations.lists_the_bill(earlier.trades, before.bill, prices, kind, earlier.since)
  require valuations.lists_the_bill(later.trades, after.bill, prices, kind, mailbox.size)
  claim amount(earlier, :current, scope) + change(later, scope) == amount(later, :current, scope)

  prove every code: Code {
    latest_by(mailbox.size, after.bill.history_of(code)) == before.bill.history_of(code).last()
  } by {
    looking_back(mailbox, more, code)
  }

  prove every code: Code {
    valuations.raised_by(mailbox.size, valuations.conflicts_counted(code, after.bill, kind))
      == valuations.conflicts_counted(code, before.bill, kind)
  } by {
    conflicts_look_back(before, after, mailbox, more, code, kind)
  }

  column_is_worth(
    earlier.trades, :current, scope, before.bill, earlier.since, before.bill, prices, kind,
  )
  column_is_worth(
    later.trades, :previous, scope, after.bill, mailbox.size, before.bill, prices, kind,
  )
}

// The default --until leaves out only copies, so all of the above holds for it too.
pub proof fn the_default_cut_off_loses_nothing(ledger: Ledger, mailbox: [Email]) {
  require ledger.has_read(mailbox)
  claim ledger.has_read(mailbox[..ledger.last_email])
}

// Whether `entry`, coming after `earlier`, is a line that's accepted for the conflict's item with a
// rev above the conflict's base.
spec fn closes(conflict: Conflict, entry: Entry, earlier: [Entry]) -> Bool {
  rules.figure_in(entry) is some(figure)
    and figure.measurement.code == conflict.rejected.measurement.code
    and follows(figure, rules.history(earlier, figure.measurement.code).last())
    and figure.measurement.revision > conflict.rejected.measurement.base
}

spec fn left_open(entries: [Entry]) -> [Conflict] {
  entry = entries.last() else return []
  earlier = entries[..entries.size - 1]
  left_open(earlier).filter(conflict => not closes(conflict, entry, earlier))
    + if rules.conflict_for(entry, earlier) is some(conflict) { [conflict] } else { [] }
}

spec fn is_about(conflict: Conflict, item: Item, row: Row) -> Bool {
  conflict.rejected.measurement.code == item.code and conflict.rejected.measurement.unit == row.unit
}

spec fn is_paid_at_most(row: Row, quantity: Quantity) -> Bool {
  pricing = row.pricing else return true
  row.amount(:current) <= money.pennies_for(quantity, row.unit, pricing.rate.price)
}

// An undisputed amount is never for more than the figure, or than any open conflict in its unit.
pub proof fn only_what_is_undisputed_is_paid_for(
  ledger: Ledger,
  prices: Rates,
  valuation: Valuation,
  trade: Trade,
  item: Item,
  row: Row,
) {
  require valuations.lists_the_bill(
    valuation.trades, ledger.bill, prices, :undisputed, valuation.since,
  )
  require valuation.trades.has(trade), trade.items.has(item), item.rows.has(row)
  claim is_paid_at_most(row, row.current.measured)
  claim every conflict in left_open(ledger.entries) {
    if is_about(conflict, item, row) {
      is_paid_at_most(row, conflict.rejected.measurement.quantity)
    }
  }

  latest_figure_tells_what_is_open(ledger.entries, item.code)
  prove every quantity: Quantity {
    if row.current.payable <= quantity { is_paid_at_most(row, quantity) }
  }
}

// Less than the figure is only paid for if that was asked for, and someone's open conflict says so.
pub proof fn nothing_else_is_held_back(
  ledger: Ledger,
  prices: Rates,
  valuation: Valuation,
  trade: Trade,
  item: Item,
  row: Row,
) {
  require valuations.lists_the_bill(
    valuation.trades, ledger.bill, prices, valuation.kind, valuation.since,
  )
  require valuation.trades.has(trade), trade.items.has(item), item.rows.has(row)
  claim if valuation.kind == :ordinary {
    row.previous.payable == row.previous.measured and row.current.payable == row.current.measured
  }

  claim row.current.payable == row.current.measured or any conflict in left_open(ledger.entries) {
    is_about(conflict, item, row) and row.current.payable == conflict.rejected.measurement.quantity
  }

  latest_figure_tells_what_is_open(ledger.entries, item.code)
  if ledger.bill.history_of(item.code).last() is some(figure) {
    prove every conflict in valuations.conflicts_counted(item.code, ledger.bill, valuation.kind) {
      if open_conflicts.is_open_against(conflict, figure) {
        left_open(ledger.entries).has(conflict)
      }
    }
  }
}
