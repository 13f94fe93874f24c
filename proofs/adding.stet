// What claims ask of a caller's `add`, and what follows from it. None of this runs.

// A sum never fails, and its order and grouping don't matter.
pub spec fn is_order_free<Sum: Copy + Owned, E>(add: fn(Sum, Sum) -> Sum fails E) -> Bool {
  opaque

  (every a: Sum, b: Sum { add(a, b) succeeds })
    and (every a: Sum, b: Sum { identical(added(a, b, add), added(b, a, add)) })
    and every a: Sum, b: Sum, c: Sum {
      identical(added(added(a, b, add), c, add), added(a, added(b, c, add), add))
    }
}

// Adding `zero`, or anything that's equal to it, changes nothing.
pub spec fn is_zero<Sum: Copy + Owned + Equal, E>(
  zero: Sum,
  add: fn(Sum, Sum) -> Sum fails E,
) -> Bool {
  every a: Sum, b: Sum {
    if b == zero { identical(added(a, b, add), a) }
  }
}

pub spec fn added<Sum: Copy + Owned, E>(a: Sum, b: Sum, add: fn(Sum, Sum) -> Sum fails E) -> Sum {
  add(a, b) catch _ { a }
}

// Adds the items from `from` up to `to` to `start`, one at a time.
pub spec fn added_up<Sum: Copy + Owned, E>(
  start: Sum,
  items: [Sum],
  from: Int,
  to: Int,
  add: fn(Sum, Sum) -> Sum fails E,
) -> Sum {
  require 0 <= from, to <= items.size
  decreases to - from

  if to <= from {
    start
  } else {
    added(added_up(start, items, from, to - 1, add), items[to - 1], add)
  }
}

pub proof fn regroup<Sum: Copy + Owned, E>(
  a: Sum,
  b: Sum,
  c: Sum,
  add: fn(Sum, Sum) -> Sum fails E,
) {
  require is_order_free(add)
  claim identical(added(added(a, b, add), c, add), added(a, added(b, c, add), add))
  claim identical(added(added(a, b, add), c, add), added(added(a, c, add), b, add))
}

// An item can be added before the others or after them.
pub proof fn add_early<Sum: Copy + Owned, E>(
  start: Sum,
  item: Sum,
  items: [Sum],
  from: Int,
  to: Int,
  add: fn(Sum, Sum) -> Sum fails E,
) {
  require is_order_free(add), 0 <= from <= to <= items.size
  claim identical(
    added_up(added(start, item, add), items, from, to, add),
    added(added_up(start, items, from, to, add), item, add),
  )
  decreases to - from

  if from < to { add_early(start, item, items, from, to - 1, add) }
}

pub proof fn add_first<Sum: Copy + Owned, E>(
  start: Sum,
  items: [Sum],
  from: Int,
  to: Int,
  add: fn(Sum, Sum) -> Sum fails E,
) {
  require 0 <= from < to <= items.size
  claim identical(
    added_up(start, items, from, to, add),
    added_up(added(start, items[from], add), items, from + 1, to, add),
  )
  decreases to - from

  if from + 1 < to { add_first(start, items, from, to - 1, add) }
}
