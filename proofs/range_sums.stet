// Why `add_to` adds each item of its range once.
part of range_sums

// One pass of `add_to`. Once the odd node at each end is added, the rest are the children of a
// range.
proof fn RangeSums.climbs<Sum: Copy + Owned, E>(
  self,
  total: Sum,
  left: Int,
  right: Int,
  add: fn(Sum, Sum) -> Sum fails E,
) {
  require is_order_free(add), @is_tree(add), 0 < left < right <= @nodes.size

  spec with_left = if left % 2 == 1 { added(total, @nodes[left], add) } else { total }
  spec with_both = if right % 2 == 1 { added(with_left, @nodes[right - 1], add) } else { with_left }
  claim identical(
    added_up(total, @nodes, left, right, add),
    added_up(with_both, @nodes, (left + 1) / 2, right / 2, add),
  )

  if left % 2 == 1 { add_first(total, @nodes, left, right, add) }
  if right % 2 == 1 {
    add_early(with_left, @nodes[right - 1], @nodes, left + left % 2, right - 1, add)
  }

  @adds_children(with_both, (left + 1) / 2, right / 2, add)
}

proof fn RangeSums.adds_children<Sum: Copy + Owned, E>(
  self,
  start: Sum,
  from: Int,
  to: Int,
  add: fn(Sum, Sum) -> Sum fails E,
) {
  require is_order_free(add), @is_tree(add), 0 < from <= to <= @nodes.size / 2
  claim identical(
    added_up(start, @nodes, from, to, add),
    added_up(start, @nodes, 2 * from, 2 * to, add),
  )
  decreases to - from

  if from < to { @adds_children(start, from, to - 1, add) }
}

proof fn RangeSums.adds_leaves<Sum: Copy + Owned, E>(
  self,
  start: Sum,
  from: Int,
  to: Int,
  add: fn(Sum, Sum) -> Sum fails E,
) {
  require 0 <= from <= to <= @nodes.size / 2
  claim identical(
    added_up(start, @items(), from, to, add),
    added_up(start, @nodes, from + @nodes.size / 2, to + @nodes.size / 2, add),
  )
  decreases to - from

  if from < to { @adds_leaves(start, from, to - 1, add) }
}
