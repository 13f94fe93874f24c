// What a product should be, added up a cell at a time, for the claims in products.stet. None of
// this runs, and it mustn't share anything with the code that it checks.
part of storage

// What a full table would give for a row's cells before the column `end`.
spec fn Table.full_row<T: Float>(self, row: Int, end: Int, vector: [T]) -> T {
  require end <= vector.size
  decreases end

  if end <= 0 { return T(0) }
  @full_row(row, end - 1, vector) + @get(row, end - 1) * vector[end - 1]
}

// Which of a row's cells a sum takes in.
spec type Cells = all | stored | unstored

spec fn Table.is_among(self, cells: Cells, row: Int, column: Int) -> Bool {
  match cells {
    :all => true
    :stored => @shape.stores(row, column)
    :unstored => not @shape.stores(row, column)
  }
}

// Adds up a row's cells before the column `end`, each times its item, from left to right. It
// says nothing useful once the arithmetic has failed.
spec fn Table.row_sum<T: Copy + Owned, Item, Sum: Copy + Owned, E>(
  self,
  cells: Cells,
  row: Int,
  end: Int,
  vector: [Item],
  start: Sum,
  add: fn(Sum, Sum) -> Sum fails E,
  times: fn(T, Item) -> Sum fails E,
) -> Sum {
  decreases end

  if end <= 0 { return start }
  column = end - 1
  before = @row_sum(cells, row, column, vector, start, add, times)
  if column < vector.size and @is_among(cells, row, column) {
    add(before, times(@get(row, column), vector[column])) catch _ { start }
  } else {
    before
  }
}

// The run has just the cells that the row stores, in their slots.
spec fn Table.has_run(self, row: Int, run: Run) -> Bool {
  run.is_within(@size(), @values.size)
    and every column: Int { run.slot_of(column) == @shape.slot(row, column) }
}

// Cells that a sum doesn't take in leave it as it was.
proof fn Table.skips<T: Copy + Owned, Item, Sum: Copy + Owned, E>(
  self,
  cells: Cells,
  row: Int,
  from: Int,
  to: Int,
  vector: [Item],
  start: Sum,
  add: fn(Sum, Sum) -> Sum fails E,
  times: fn(T, Item) -> Sum fails E,
) {
  require from <= to, every column in from..to { not @is_among(cells, row, column) }
  claim identical(
    @row_sum(cells, row, to, vector, start, add, times),
    @row_sum(cells, row, from, vector, start, add, times),
  )
  decreases to - from

  if from < to { @skips(cells, row, from, to - 1, vector, start, add, times) }
}

// Adding a zero only changes a sum that's -0, and a sum that starts from 0 never is.
proof fn Table.zeros_add_nothing<T: Float>(self, row: Int, end: Int, vector: [T]) {
  require end <= vector.size, every item in vector { @background * item == T(0) }
  claim identical(
    @row_sum(:stored, row, end, vector, T(0), plus, product),
    @full_row(row, end, vector),
  )
  claim not identical(@full_row(row, end, vector), -T(0))
  decreases end

  if end > 0 {
    @zeros_add_nothing(row, end - 1, vector)
    add_to_sum(@full_row(row, end - 1, vector), @get(row, end - 1) * vector[end - 1])
  }
}

proof fn add_to_sum<T: Float>(sum: T, term: T) {
  require not identical(sum, -T(0))
  claim not identical(sum + term, -T(0))
  claim if term == T(0) { identical(sum + term, sum) }
}
