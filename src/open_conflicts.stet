// Which of a bill's conflicts are still open. A valuation notes those for re-measuring, and with
// --undisputed it pays for no more than the lowest of them.
import ./bills { Bill, Conflict, Figure }
import ./codes { Code }
import ./quantities { Quantity }

// A conflict is open until a later figure is accepted with a revision above the conflict's base.
// Revisions only grow, so if there are later figures, the item's `latest` has the highest.
fn is_open(conflict: Conflict, latest: Figure) -> Bool {
  latest == conflict.standing or latest.measurement.revision <= conflict.rejected.measurement.base
}

fn is_open_in(bill: Bill, conflict: Conflict) -> Bool {
  item = bill.items.get(conflict.rejected.measurement.code) else return true
  is_open(conflict, item.current)
}

// Returns, for each item that has an open conflict, the number of the email with the earliest.
pub fn earliest_emails(bill: Bill) -> Map<Code, Int> {
  var earliest = Map<Code, Int>()
  for conflict in bill.conflicts {
    code = conflict.rejected.measurement.code
    if is_open_in(bill, conflict) and not earliest.has(code) {
      earliest[code] = conflict.rejected.source.email_number
    }
  }

  earliest
}

// Whether the conflict is in the figure's unit, and neither it nor an earlier figure has closed it.
pub spec fn is_open_against(conflict: Conflict, figure: Figure) -> Bool {
  conflict.rejected.measurement.unit == figure.measurement.unit
    and (conflict.standing == figure
      or conflict.rejected.measurement.base >= figure.measurement.revision)
}

pub spec fn lowest_of(figure: Figure, conflicts: [Conflict]) -> Quantity {
  claim result <= figure.measurement.quantity
  claim every conflict in conflicts {
    if is_open_against(conflict, figure) { result <= conflict.rejected.measurement.quantity }
  }

  claim result == figure.measurement.quantity or any conflict in conflicts {
    is_open_against(conflict, figure) and result == conflict.rejected.measurement.quantity
  }

  last = conflicts.last() else return figure.measurement.quantity
  rest = lowest_of(figure, conflicts[..conflicts.size - 1])
  if is_open_against(last, figure) { min(rest, last.rejected.measurement.quantity) } else { rest }
}

// Returns the lowest of the figure's quantity and those of the open conflicts in its unit.
// `conflicts` are the ones that its item had at some time when this was the current figure.
pub fn undisputed_quantity(figure: Figure, conflicts: [Conflict]) -> Quantity {
  claim result == lowest_of(figure, conflicts)

  var lowest = figure.measurement.quantity
  for conflict in conflicts {
    rejected = conflict.rejected.measurement
    if rejected.unit == figure.measurement.unit and is_open(conflict, figure) {
      lowest = min(lowest, rejected.quantity)
    }
  }

  lowest
}
