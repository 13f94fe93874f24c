// Sums any range of a list's items in logarithmic time. It never subtracts, since the difference of
// two running totals would lose a small range that comes after a huge item.
part proofs/range_sums

import ./proofs/adding { add_early, add_first, added, added_up, is_order_free, regroup }

// A binary tree in one list. The items are its second half, and node n is the sum of the nodes 2n
// and 2n + 1.
pub type RangeSums<Sum: Copy + Owned> { nodes: List<Sum> }

pub fn RangeSums.new<Sum: Copy + Owned, E>(
  items: [Sum],
  zero: Sum,
  add: fn(Sum, Sum) -> Sum fails E,
) -> RangeSums<Sum> fails E {
  claim if succeeds { result.is_tree(add) and identical(result.items(), items) }

  var nodes = List.filled(items.size, zero)
  nodes.extend(items)
  for n in reverse 1..items.size { nodes[n] = add(nodes[2 * n], nodes[2 * n + 1]) }
  RangeSums { nodes }
}

// Adds the items from `from` up to `to` to `total`, in no particular order.
pub fn RangeSums.add_to<Sum: Copy + Owned, E>(
  self,
  edit total: Sum,
  from: Int,
  to: Int,
  add: fn(Sum, Sum) -> Sum fails E,
) fails E {
  require 0 <= from <= to <= @nodes.size / 2
  claim if succeeds and is_order_free(add) and @is_tree(add) {
    identical(total, added_up(old total, @items(), from, to, add))
  } by {
    @adds_leaves(old total, from, to, add)
  }

  var left = from + @nodes.size / 2, right = to + @nodes.size / 2
  while left < right {
    invariant if is_order_free(add) and @is_tree(add) {
      identical(
        added_up(total, @nodes, left, right, add),
        added_up(old total, @nodes, from + @nodes.size / 2, to + @nodes.size / 2, add),
      )
    }

    decreases right

    proof if is_order_free(add) and @is_tree(add) { @climbs(total, left, right, add) }
    if left % 2 == 1 { total = add(total, @nodes[left]) }
    if right % 2 == 1 { total = add(total, @nodes[right - 1]) }
    left = (left + 1) / 2
    right /= 2
  }
}

pub spec fn RangeSums.items(self) -> [Sum] { @nodes[@nodes.size / 2..] }

// The tree was built with this `add`.
pub spec fn RangeSums.is_tree<Sum: Copy + Owned, E>(
  self,
  add: fn(Sum, Sum) -> Sum fails E,
) -> Bool {
  every n in 1..@nodes.size / 2 { is_sum_of_children(@nodes, n, add) }
}

spec fn is_sum_of_children<Sum: Copy + Owned, E>(
  nodes: [Sum],
  n: Int,
  add: fn(Sum, Sum) -> Sum fails E,
) -> Bool {
  0 <= n < nodes.size / 2 and identical(nodes[n], added(nodes[2 * n], nodes[2 * n + 1], add))
}
