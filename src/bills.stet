// The bill, and the rule that decides whether a revision replaces an item's figure.
import time
import ./codes { Code }
import ./quantities { Quantity, Unit }

// Revision 0 stands for "not measured yet", so it's the base of an item's first figure.
pub type Revision = Int where it >= 0

// What one item line says. `base` is the revision that it was measured against.
pub data Measurement {
  code: Code,
  quantity: Quantity,
  unit: Unit,
  revision: Revision,
  base: Revision,
}

// The email that a measurement came in. `email_number` is its place in the mailbox, from 1.
pub data Source { surveyor: Text, email_number: Int, date: time.Date? }

pub data Figure { measurement: Measurement, source: Source }

// `standing` is the item's figure when `rejected` arrived, or none if it had none.
pub data Conflict { rejected: Figure, standing: Figure? }

pub type Outcome = accepted | conflict | not_newer

// `superseded` has the item's earlier figures, oldest first.
pub data Item { current: Figure, superseded: List<Figure> }

pub spec fn latest_by(email_number: Int, history: [Figure]) -> Figure? {
  history.last_where(figure => figure.source.email_number <= email_number)
}

// Returns the figure that the item had just after that email, or none if it had none yet.
pub fn Item.figure_after(self, email_number: Int) -> Figure? {
  claim result == latest_by(email_number, @superseded + [@current])

  if @current.source.email_number <= email_number { return @current }
  @superseded.last_where(figure => figure.source.email_number <= email_number)
}

pub type Bill {
  pub readonly items: Map<Code, Item> = Map(),
  pub readonly conflicts: List<Conflict> = [],
}
  claim every code, item in @items { item.current.measurement.code == code }
  claim every _, item in @items { has_unbroken_history(item) }
  // Nobody is asked to re-measure work that was measured against the right figure.
  claim every conflict in @conflicts {
    conflict.rejected.measurement.base != revision_of(conflict.standing)
  }

pub fn Bill.new() -> Bill { Bill {} }

pub spec fn revision_of(figure: Figure?) -> Int {
  if figure is some(known) { known.measurement.revision } else { 0 }
}

pub spec fn follows(later: Figure, earlier: Figure?) -> Bool {
  later.measurement.base == revision_of(earlier)
    and later.measurement.revision > revision_of(earlier)
}

// Each figure was measured against the one before it, and has a higher revision number.
spec fn has_unbroken_history(item: Item) -> Bool {
  follows(item.current, item.superseded.last()) and every at in 0..item.superseded.size {
    follows(item.superseded[at], item.superseded.get(at - 1))
  }
}

spec fn Bill.figure_of(self, code: Code) -> Figure? {
  if @items.get(code) is some(item) { item.current } else { none }
}

pub spec fn Bill.history_of(self, code: Code) -> [Figure] {
  if @items.get(code) is some(item) { item.superseded + [item.current] } else { [] }
}

// Makes `figure` its item's current one, if it was measured against the one that's there.
pub fn Bill.revise(edit self, figure: Figure) -> Outcome {
  spec revised = figure.measurement.code
  spec before = (old self).figure_of(revised)
  claim (result == :accepted) == follows(figure, before)
  claim (result == :conflict) == (figure.measurement.base != revision_of(before))

  claim if result == :accepted {
    @history_of(revised) == (old self).history_of(revised) + [figure]
  } else {
    identical(@items, old @items)
  }

  claim if result == :conflict {
    @conflicts == old @conflicts + [Conflict { rejected: figure, standing: before }]
  } else {
    @conflicts == old @conflicts
  }

  // No other item is touched, and no item goes back to an earlier revision.
  claim every other: Code {
    other == revised or @items.get(other) == (old @items).get(other)
  }

  claim every any_code: Code {
    revision_of(@figure_of(any_code)) >= revision_of((old self).figure_of(any_code))
  }

  code = figure.measurement.code
  standing = @items.get(code)?.current
  current_revision = standing?.measurement.revision else 0
  if figure.measurement.base != current_revision {
    @conflicts.push(Conflict { rejected: figure, standing })
    return :conflict
  }

  if figure.measurement.revision <= current_revision { return :not_newer }

  if edit @items.get(code) is some(item) {
    item.superseded.push(replace(edit item.current, figure))
  } else {
    @items[code] = Item { current: figure, superseded: [] }
  }

  :accepted
}
