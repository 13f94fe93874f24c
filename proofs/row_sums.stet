// What a product should be, added up a cell at a time, for the claims in ../products.stet. None of
// this runs, and it mustn't share anything with the code that it checks.
part of storage

// What a full table would give for a row's cells before the column `end`.
internal spec fn Table.full_row<T: Float>(self, row: Int, end: Int, vector: [T]) -> T {
  require end <= vector.size
  decreases end

  if end <= 0 { return T(0) }
  @full_row(row, end - 1, vector) + @get(row, end - 1) * vector[end - 1]
}

// Which of a row's cells a sum takes in.
internal spec type Coverage = all | stored

spec fn Table.is_among(self, coverage: Coverage, row: Int, column: Int) -> Bool {
  match coverage {
    :all => true
    :stored => @shape.stores(row, column)
  }
}

// Adds up a row's cells before the column `end`, each times its item, from left to right. It
// says nothing useful once the arithmetic has failed.
internal spec fn Table.row_sum<T: Copy + Owned, Item, Sum: Copy + Owned, E>(
  self,
  coverage: Coverage,
  row: Int,
  end: Int,
  vector: [Item],
  start: Sum,
  add: fn(Sum, Sum) -> Sum fails E,
  times: fn(T, Item) -> Sum fails E,
) -> Sum {
  decreases end

  if end <= 0 { return start }
  column = end - 1
  before = @row_sum(coverage, row, column, vector, start, add, times)
  if column < vector.size and @is_among(coverage, row, column) {
    add(before, times(@get(row, column), vector[column])) catch _ { before }
  } else {
    before
  }
}

// The run has just the cells that the row stores, in their slots.
spec fn Table.has_run(self, row: Int, run: Run) -> Bool {
  run.is_within(@size(), @values.size)
    and every column: Int { run.slot_of(column) == @shape.slot(row, column) }
}
