import ./helpers/values { code, figure }

const first = figure("A-1", 100)
const second = figure("A-1", 120, revision: 2, base: 1, surveyor: "bob")

fn bill_at_revision_2() -> Bill {
  var bill = Bill {}
  expect bill.revise(first) == :accepted
  expect bill.revise(second) == :accepted
  bill
}

test "a revision of the current figure replaces it, and the old one is kept" {
  bill = bill_at_revision_2()
  expect bill.items[code("A-1")] == Item { current: second, superseded: [first] }
  expect bill.conflicts.is_empty()
}

test "a revision on any other base is a conflict, and the figure stays" {
  var bill = bill_at_revision_2()
  late = figure("A-1", 90, revision: each(1, 2, 9), base: each(0, 1, 3), surveyor: "cy")
  expect bill.revise(late) == :conflict
  expect bill.items == bill_at_revision_2().items
  expect bill.conflicts == [Conflict { rejected: late, standing: second }]
}

test "an item's first figure has to be on base 0" {
  var bill = Bill {}
  expect bill.revise(second) == :conflict
  expect bill.items.is_empty()
  expect bill.conflicts == [Conflict { rejected: second, standing: none }]
}

test "a revision number has to grow, even on the right base" {
  var bill = bill_at_revision_2()
  expect bill.revise(figure("A-1", 90, revision: each(0, 1, 2), base: 2)) == :not_newer
  expect bill.revise(figure("A-2", 90, revision: 0, base: 0)) == :not_newer
  expect bill == bill_at_revision_2()
}

test "a revision may skip numbers, and change the unit" {
  var bill = bill_at_revision_2()
  third = figure("A-1", 7, revision: Int.max_value(), base: 2, unit: :t)
  expect bill.revise(third) == :accepted
  expect bill.items[code("A-1")] == Item { current: third, superseded: [first, second] }
}
