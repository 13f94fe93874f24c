// Multiplying a table by a vector.
part of storage

// Diagonals are multiplied this many rows at a time, so that those rows' sums stay in the cache.
const block_rows = 1024

// Returns the table times a column vector, as if every cell were stored. So a background that isn't
// zero counts too.
pub fn Table.multiply<T: Float>(self, vector: [T]) -> List<T> fails Problem {
  claim never panics
  claim terminates
  claim succeeds == (vector.size == @size())
  claim if succeeds { result.size == @size() }

  @multiply_with(vector, T(0), (a, b) => a + b, (cell, item) => cell * item)
}

// Multiplies with the caller's own arithmetic, such as that of integers, or of shortest paths. The
// order and grouping of a sum mustn't matter to `add`, and adding `zero` has to change nothing.
pub fn Table.multiply_with<T: Copy + Owned, Item, Sum: Copy + Owned + Equal, E>(
  self,
  vector: [Item],
  zero: Sum,
  add: fn(Sum, Sum) -> Sum fails E,
  times: fn(T, Item) -> Sum fails E,
) -> List<Sum> fails Problem | E {
  claim if vector.size != @size() { fails }
  claim if succeeds { result.size == @size() }

  if vector.size != @size() { fail Problem.wrong_length(vector.size) }
  var sums = List.filled(@size(), zero)
  match @shape {
    :band(band) => add_runs(edit sums, @values, vector, row => band.run(row), add, times)
    :skyline(skyline) => add_runs(edit sums, @values, vector, row => skyline.run(row), add, times)
    :diagonals(diagonals) => add_diagonals(edit sums, @values, vector, diagonals, add, times)
  }

  // This tests the products and not the background, since zero times infinity isn't zero. Skipping
  // that would make the answer depend on which cells the layout happens to store.
  if vector.any(item => times(@background, item) != zero) {
    add_gaps(
      edit sums,
      @shape,
      RangeSums(vector.map(item => times(@background, item)), zero, add),
      add,
    )
  }

  sums
}

// Adds the stored cells of a layout that keeps each row's cells together.
fn add_runs<T, Item, Sum: Copy + Owned, E>(
  edit sums: [Sum],
  values: [T],
  vector: [Item],
  run_of: fn(Side) -> Run,
  add: fn(Sum, Sum) -> Sum fails E,
  times: fn(T, Item) -> Sum fails E,
) fails E {
  for row in 0..sums.size {
    run = run_of(row)
    cells = values[run.slot..run.slot + run.count]
    items = vector[run.first..run.first + run.count]
    edit sum = sums[row]
    for i in 0..run.count { sum = add(sum, times(cells[i], items[i])) }
  }
}

// Adds the stored cells a diagonal at a time. Each row still gets its cells from left to right, so
// floats round just as they do in the other layouts.
fn add_diagonals<T, Item, Sum: Copy + Owned, E>(
  edit sums: [Sum],
  values: [T],
  vector: [Item],
  diagonals: Diagonals,
  add: fn(Sum, Sum) -> Sum fails E,
  times: fn(T, Item) -> Sum fails E,
) fails E {
  size = diagonals.size
  for top in 0..size by block_rows {
    for diagonal in diagonals.list {
      row = max(top, -diagonal.offset)
      count = min(top + block_rows, min(size, size - diagonal.offset)) - row
      if count <= 0 { continue }
      column = row + diagonal.offset
      slot = diagonal.start + min(row, column)
      cells = values[slot..slot + count]
      items = vector[column..column + count]
      edit block = sums[row..row + count]
      for i in 0..count { block[i] = add(block[i], times(cells[i], items[i])) }
    }
  }
}

// Adds the cells that aren't stored. `background` has the background times each item of the vector.
fn add_gaps<Sum: Copy + Owned, E>(
  edit sums: [Sum],
  shape: Shape,
  background: RangeSums<Sum>,
  add: fn(Sum, Sum) -> Sum fails E,
) fails E {
  for row in 0..shape.size() {
    var from: Side = 0
    while shape.next_stored(:row(row), from) is some(column) {
      decreases shape.size() - from

      background.add_to(edit sums[row], from, column, add)
      from = column + 1
    }

    background.add_to(edit sums[row], from, shape.size(), add)
  }
}
