// Multiplying a table by a vector.
part of storage

// Diagonals are multiplied this many rows at a time, so that those rows' sums stay in the cache.
const block_rows = 1024

// Returns the table times a column vector, as if every cell were stored. So a background that isn't
// zero counts too.
pub fn Table.multiply<T: Float>(self, vector: [T]) -> List<T> fails Problem {
  claim never panics
  claim terminates
  claim succeeds == (vector.size == @size())
  claim if succeeds { result.size == @size() }

  // On a background of zero, with finite items, even the rounding is that of a full table.
  claim if succeeds and every item in vector { @background * item == T(0) } {
    every row, sum in result { identical(sum, @full_row(row, vector.size, vector)) }
  } by {
    prove every row in 0..@size() {
      identical(
        @row_sum(:stored, row, vector.size, vector, T(0), plus, product),
        @full_row(row, vector.size, vector),
      )
    } by {
      @zeros_add_nothing(row, vector.size, vector)
    }
  }

  @multiply_with(vector, T(0), plus, product)
}

fn plus<T: Float>(a: T, b: T) -> T { a + b }

fn product<T: Float>(cell: T, item: T) -> T { cell * item }

// Multiplies with the caller's own arithmetic, such as that of integers, or of shortest paths. The
// order and grouping of a sum mustn't matter to `add`, and adding `zero` has to change nothing.
pub fn Table.multiply_with<T: Copy + Owned, Item, Sum: Copy + Owned + Equal, E>(
  self,
  vector: [Item],
  zero: Sum,
  add: fn(Sum, Sum) -> Sum fails E,
  times: fn(T, Item) -> Sum fails E,
) -> List<Sum> fails Problem | E {
  claim if vector.size != @size() { fails }
  claim if succeeds { result.size == @size() }

  // Where the background adds nothing, a row's stored cells are added from left to right.
  claim if succeeds and every item in vector { times(@background, item) returns x and x == zero } {
    every row, sum in result {
      identical(sum, @row_sum(:stored, row, @size(), vector, zero, add, times))
    }
  }

  if vector.size != @size() { fail Problem.wrong_length(vector.size) }
  var sums = List.filled(@size(), zero)
  match @shape {
    :band(band) => @add_runs(edit sums, vector, row => band.run(row), add, times)
    :skyline(skyline) => @add_runs(edit sums, vector, row => skyline.run(row), add, times)
    :diagonals(diagonals) => @add_diagonals(edit sums, vector, diagonals, add, times)
  }

  // This tests the products and not the background, since zero times infinity isn't zero. Skipping
  // that would make the answer depend on which cells the layout happens to store.
  if vector.any(item => times(@background, item) != zero) {
    add_gaps(
      edit sums,
      @shape,
      RangeSums(vector.map(item => times(@background, item)), zero, add),
      add,
    )
  }

  sums
}

// Adds the stored cells of a layout that keeps each row's cells together.
fn Table.add_runs<T: Copy + Owned, Item, Sum: Copy + Owned, E>(
  self,
  edit sums: [Sum],
  vector: [Item],
  run_of: fn(Side) -> Run,
  add: fn(Sum, Sum) -> Sum fails E,
  times: fn(T, Item) -> Sum fails E,
) fails E {
  proved require sums.size == @size() and vector.size == @size()
  proved require every row in 0..@size() {
    if run_of(row) returns run { @has_run(row, run) }
  }

  claim if succeeds {
    every row, sum in sums {
      identical(sum, @row_sum(:stored, row, @size(), vector, (old sums)[row], add, times))
    }
  }

  for row in 0..sums.size {
    invariant every done, sum in sums {
      identical(
        sum,
        @row_sum(
          :stored,
          done,
          if done < row { @size() } else { 0 },
          vector,
          (old sums)[done],
          add,
          times,
        ),
      )
    }

    run = run_of(row)
    cells = @values[run.slot..run.slot + run.count]
    items = vector[run.first..run.first + run.count]
    spec start = sums[row]
    proof @skips(:stored, row, 0, run.first, vector, start, add, times)
    proof @skips(:stored, row, run.first + run.count, @size(), vector, start, add, times)
    edit sum = sums[row]
    for i in 0..run.count {
      invariant identical(sum, @row_sum(:stored, row, run.first + i, vector, start, add, times))

      sum = add(sum, times(cells[i], items[i]))
    }
  }
}

// Adds the stored cells a diagonal at a time. Each row still gets its cells from left to right, so
// floats round just as they do in the other layouts.
fn Table.add_diagonals<T: Copy + Owned, Item, Sum: Copy + Owned, E>(
  self,
  edit sums: [Sum],
  vector: [Item],
  diagonals: Diagonals,
  add: fn(Sum, Sum) -> Sum fails E,
  times: fn(T, Item) -> Sum fails E,
) fails E {
  proved require sums.size == @size() and vector.size == @size()
  proved require @shape is :diagonals(own) and identical(own, diagonals)
  claim if succeeds {
    every row, sum in sums {
      identical(sum, @row_sum(:stored, row, @size(), vector, (old sums)[row], add, times))
    }
  }

  for top in 0..diagonals.size by block_rows {
    invariant every row, sum in sums {
      end = if row < top { @size() } else { 0 }
      identical(sum, @row_sum(:stored, row, end, vector, (old sums)[row], add, times))
    }

    for done, diagonal in diagonals.list {
      invariant every row, sum in sums {
        end = if row < top {
          @size()
        } else if row < top + block_rows {
          row + diagonals.past(done)
        } else {
          0
        }

        identical(sum, @row_sum(:stored, row, end, vector, (old sums)[row], add, times))
      }

      @add_diagonal(edit sums, vector, diagonal, top, add, times)
      prove every row, start in old sums {
        identical(
          @row_sum(:stored, row, row + diagonal.offset, vector, start, add, times),
          @row_sum(:stored, row, row + diagonals.past(done), vector, start, add, times),
        )
      } by {
        @skips(
          :stored,
          row,
          row + diagonals.past(done),
          row + diagonal.offset,
          vector,
          start,
          add,
          times,
        )
      }
    }

    prove every row, start in old sums {
      identical(
        @row_sum(:stored, row, @size(), vector, start, add, times),
        @row_sum(
          :stored,
          row,
          row + diagonals.past(diagonals.list.size),
          vector,
          start,
          add,
          times,
        ),
      )
    } by {
      end = row + diagonals.past(diagonals.list.size)
      @skips(:stored, row, min(end, @size()), max(end, @size()), vector, start, add, times)
    }
  }
}

// Adds a diagonal's cells in the block of rows that begins at `top`.
inline fn Table.add_diagonal<T: Copy + Owned, Item, Sum: Copy + Owned, E>(
  self,
  edit sums: [Sum],
  vector: [Item],
  diagonal: Diagonal,
  top: Side,
  add: fn(Sum, Sum) -> Sum fails E,
  times: fn(T, Item) -> Sum fails E,
) fails E {
  proved require sums.size == @size() and vector.size == @size()
  proved require @shape is :diagonals(own) and own.list.has(diagonal)
  claim if succeeds {
    every at, sum in sums {
      cell = at + diagonal.offset
      if top <= at < top + block_rows and 0 <= cell < vector.size {
        identical(sum, add((old sums)[at], times(@get(at, cell), vector[cell])))
      } else {
        identical(sum, (old sums)[at])
      }
    }
  }

  size = sums.size
  row = max(top, -diagonal.offset)
  count = min(top + block_rows, min(size, size - diagonal.offset)) - row
  if count <= 0 { return }
  column = row + diagonal.offset
  slot = diagonal.start + min(row, column)
  prove every at in row..row + count { @shape.slot(at, at + diagonal.offset) == slot + at - row }
  cells = @values[slot..slot + count]
  items = vector[column..column + count]
  edit block = sums[row..row + count]
  for i in 0..count {
    invariant every j, sum in block {
      before = (old sums)[row + j]
      if j < i {
        identical(sum, add(before, times(cells[j], items[j])))
      } else {
        identical(sum, before)
      }
    }

    block[i] = add(block[i], times(cells[i], items[i]))
  }
}

// Adds the cells that aren't stored. `background` has the background times each item of the vector.
fn add_gaps<Sum: Copy + Owned, E>(
  edit sums: [Sum],
  shape: Shape,
  background: RangeSums<Sum>,
  add: fn(Sum, Sum) -> Sum fails E,
) fails E {
  for row in 0..shape.size() {
    var from: Side = 0
    while shape.next_stored(:row(row), from) is some(column) {
      decreases shape.size() - from

      background.add_to(edit sums[row], from, column, add)
      from = column + 1
    }

    background.add_to(edit sums[row], from, shape.size(), add)
  }
}
