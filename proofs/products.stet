// Why the loops in ../products.stet give the sums in row_sums.stet.
part of storage

// Cells that a sum doesn't take in leave it as it was.
proof fn Table.skips<T: Copy + Owned, Item, Sum: Copy + Owned, E>(
  self,
  coverage: Coverage,
  row: Int,
  from: Int,
  to: Int,
  vector: [Item],
  start: Sum,
  add: fn(Sum, Sum) -> Sum fails E,
  times: fn(T, Item) -> Sum fails E,
) {
  require from <= to, every column in from..to { not @is_among(coverage, row, column) }
  claim identical(
    @row_sum(coverage, row, to, vector, start, add, times),
    @row_sum(coverage, row, from, vector, start, add, times),
  )
  decreases to - from

  if from < to {
    @skips(coverage, row, from, to - 1, vector, start, add, times)
  }
}

// So do the diagonals from `from` up to `to`, in every row, if none of them is stored.
proof fn Table.skips_diagonals<T: Copy + Owned, Item, Sum: Copy + Owned, E>(
  self,
  from: Int,
  to: Int,
  vector: [Item],
  starts: [Sum],
  add: fn(Sum, Sum) -> Sum fails E,
  times: fn(T, Item) -> Sum fails E,
) {
  require from <= to, starts.size == @size()
  require every at: Position {
    if @shape.stores(at.row, at.column) { not (from <= at.column - at.row < to) }
  }

  claim every row, start in starts {
    before = @row_sum(:stored, row, row + from, vector, start, add, times)
    identical(@row_sum(:stored, row, row + to, vector, start, add, times), before)
      and (to < @size()
        or identical(@row_sum(:stored, row, @size(), vector, start, add, times), before))
  } by {
    @skips(:stored, row, row + from, row + to, vector, start, add, times)
    if to >= @size() {
      @skips(:stored, row, @size(), row + to, vector, start, add, times)
    }
  }
}

// Cells that aren't entries add `terms`, which is the background times each item.
proof fn Table.crosses_gap<T: Copy + Owned, Item, Sum: Copy + Owned, E>(
  self,
  row: Int,
  from: Int,
  to: Int,
  vector: [Item],
  terms: [Sum],
  start: Sum,
  add: fn(Sum, Sum) -> Sum fails E,
  times: fn(T, Item) -> Sum fails E,
) {
  require 0 <= from <= to <= vector.size, terms.size == vector.size
  require @has_none(:row(row), from, to)
  require every i, item in vector {
    times(@background, item) returns term and identical(term, terms[i])
  }

  claim identical(
    @row_sum(:all, row, to, vector, start, add, times),
    added_up(@row_sum(:all, row, from, vector, start, add, times), terms, from, to, add),
  )
  decreases to - from

  if from < to {
    @crosses_gap(row, from, to - 1, vector, terms, start, add, times)
  }
}

// If the background times each item is zero, only the stored cells count.
proof fn Table.skips_zeros<T: Copy + Owned, Item, Sum: Copy + Owned + Equal, E>(
  self,
  row: Int,
  end: Int,
  vector: [Item],
  zero: Sum,
  add: fn(Sum, Sum) -> Sum fails E,
  times: fn(T, Item) -> Sum fails E,
) {
  require is_zero(zero, add), end <= vector.size
  require every item in vector { times(@background, item) returns term and term == zero }
  claim identical(
    @row_sum(:all, row, end, vector, zero, add, times),
    @row_sum(:stored, row, end, vector, zero, add, times),
  )
  decreases end

  if end > 0 {
    @skips_zeros(row, end - 1, vector, zero, add, times)
    before = @row_sum(:all, row, end - 1, vector, zero, add, times)
    if times(@background, vector[end - 1]) returns term {
      prove identical(added(before, term, add), before)
    }
  }
}

// Adding a zero only changes a sum that's -0, and a sum that starts from 0 never is.
proof fn Table.zeros_add_nothing<T: Float>(self, row: Int, end: Int, vector: [T]) {
  require end <= vector.size, every item in vector { @background * item == T(0) }
  claim identical(
    @row_sum(:stored, row, end, vector, T(0), plus, term_of),
    @full_row(row, end, vector),
  )
  claim not identical(@full_row(row, end, vector), -T(0))
  decreases end

  if end > 0 {
    @zeros_add_nothing(row, end - 1, vector)
    add_to_sum(@full_row(row, end - 1, vector), @get(row, end - 1) * vector[end - 1])
  }
}

// Cells that are zero leave a full table's sum as it was.
internal proof fn Table.passes_zeros<T: Float + Ordered>(
  self,
  row: Int,
  from: Int,
  to: Int,
  vector: [T],
) {
  require 0 <= from <= to <= vector.size, @background == T(0)
  require every item in vector { item.is_finite() }
  require every column in from..to { @get(row, column) == T(0) }
  claim identical(@full_row(row, to, vector), @full_row(row, from, vector))
  decreases to - from

  if from < to {
    @passes_zeros(row, from, to - 1, vector)
    @zeros_add_nothing(row, to - 1, vector)
    add_to_sum(@full_row(row, to - 1, vector), @get(row, to - 1) * vector[to - 1])
  }
}

proof fn add_to_sum<T: Float>(sum: T, term: T) {
  require not identical(sum, -T(0))
  claim not identical(sum + term, -T(0))
  claim if term == T(0) { identical(sum + term, sum) }
}
