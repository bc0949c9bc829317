// Puts items under their trades, in the one order that the bill and a valuation share.
import ./codes { Code }

pub data Group<T> { trade: Text, items: List<T> }

// Returns the trades in order of spelling, each with its items in order of code.
pub fn by_trade<T: Equal + Copy>(items: [T], code_of: fn(T) -> read Code) -> List<Group<T>> {
  claim every item in items { result.any(group => group.trade == code_of(item).trade) }
  claim every group in result {
    result.count(other => other.trade == group.trade) == 1
      and not group.items.is_empty()
      and is_permutation(group.items, items.filter(item => code_of(item).trade == group.trade))
  }

  var groups = List<Group<T>>()
  unsorted = items.group_by(item => Text(code_of(item).trade))
  for trade, members in take unsorted {
    var sorted = members
    sorted.sort_by(item => code_of(item).sort_key())
    groups.push(Group { trade, items: sorted })
  }

  groups.sort_by(group => group.trade[..])
  groups
}
