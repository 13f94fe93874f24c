// Sums any range of a list's items in logarithmic time. It never subtracts, since the difference of
// two running totals would lose a small range that comes after a huge item.

// A binary tree in one list. The items are its second half, and node n is the sum of the nodes 2n
// and 2n + 1.
pub type RangeSums<Sum: Copy + Owned> { nodes: List<Sum> }

pub fn RangeSums.new<Sum: Copy + Owned, E>(
  items: [Sum],
  zero: Sum,
  add: fn(Sum, Sum) -> Sum fails E,
) -> RangeSums<Sum> fails E {
  var nodes = List.filled(items.size, zero)
  nodes.extend(items)
  for n in reverse 1..items.size { nodes[n] = add(nodes[2 * n], nodes[2 * n + 1]) }
  RangeSums { nodes }
}

// Adds the items from `from` up to `to` to `total`, in no particular order.
pub fn RangeSums.add_to<Sum: Copy + Owned, E>(
  self,
  edit total: Sum,
  from: Int,
  to: Int,
  add: fn(Sum, Sum) -> Sum fails E,
) fails E {
  require 0 <= from <= to <= @nodes.size / 2

  var left = from + @nodes.size / 2, right = to + @nodes.size / 2
  while left < right {
    decreases right

    if left % 2 == 1 { total = add(total, @nodes[left]) }
    if right % 2 == 1 { total = add(total, @nodes[right - 1]) }
    left = (left + 1) / 2
    right /= 2
  }
}
