// Multiplying a table by a vector. The helpers state their conditions inside their claims, since
// each importer would have to prove a `proved require` again for its own arithmetic, which is slow.
part of storage

// Diagonals are multiplied this many rows at a time, so that those rows' sums stay in the cache.
const block_rows = 1024

// Returns the table times a column vector, as if every cell were stored. So a background that isn't
// zero counts too.
pub fn Table.multiply<T: Float>(self, vector: [T]) -> List<T> fails Problem {
  claim never panics
  claim terminates
  claim succeeds == (vector.size == @size())
  claim if succeeds { result.size == @size() }

  // On a background of zero, with finite items, even the rounding is that of a full table.
  claim if succeeds and every item in vector { @background * item == T(0) } {
    every row, sum in result { identical(sum, @full_row(row, vector.size, vector)) }
  } by {
    prove every row in 0..@size() {
      identical(
        @row_sum(:stored, row, vector.size, vector, T(0), plus, term_of),
        @full_row(row, vector.size, vector),
      )
    } by {
      @zeros_add_nothing(row, vector.size, vector)
    }
  }

  @multiply_with(vector, T(0), plus, term_of)
}

fn plus<T: Float>(a: T, b: T) -> T { a + b }

fn term_of<T: Float>(cell: T, item: T) -> T { cell * item }

// Multiplies with the caller's own arithmetic, such as that of integers, or of shortest paths. The
// order and grouping of a sum mustn't matter to `add`, and adding `zero` has to change nothing.
pub fn Table.multiply_with<T: Copy + Owned, Item, Sum: Copy + Owned + Equal, E>(
  self,
  vector: [Item],
  zero: Sum,
  add: fn(Sum, Sum) -> Sum fails E,
  times: fn(T, Item) -> Sum fails E,
) -> List<Sum> fails Problem | E {
  spec adds_nothing = every item in vector {
    times(@background, item) returns term and term == zero
  }

  claim if vector.size != @size() { fails }
  claim if succeeds { result.size == @size() }

  // Every cell counts once, whether it's stored or not.
  claim if succeeds and is_order_free(add) and is_zero(zero, add) {
    every row, sum in result {
      identical(sum, @row_sum(:all, row, @size(), vector, zero, add, times))
    }
  } by {
    if adds_nothing {
      prove every row in 0..@size() {
        identical(
          @row_sum(:all, row, @size(), vector, zero, add, times),
          @row_sum(:stored, row, @size(), vector, zero, add, times),
        )
      } by {
        @skips_zeros(row, @size(), vector, zero, add, times)
      }
    }
  }

  // Where the background adds nothing, a row's stored cells are added from left to right.
  claim if succeeds and adds_nothing {
    every row, sum in result {
      identical(sum, @row_sum(:stored, row, @size(), vector, zero, add, times))
    }
  }

  if vector.size != @size() { fail Problem.wrong_length(vector.size) }
  var sums = List.filled(@size(), zero)

  // This tests the products and not the background, since zero times infinity isn't zero. Skipping
  // that would make the answer depend on which cells the layout happens to store.
  if vector.any(item => times(@background, item) != zero) {
    @add_every_cell(edit sums, vector, zero, add, times)
    return sums
  }

  match @shape {
    :band(band) => @add_runs(edit sums, vector, row => band.run(row), add, times)
    :skyline(skyline) => @add_runs(edit sums, vector, row => skyline.run(row), add, times)
    :diagonals(_) => @add_diagonals(edit sums, vector, add, times)
  }

  sums
}

// Adds the stored cells of a layout that keeps each row's cells together.
fn Table.add_runs<T: Copy + Owned, Item, Sum: Copy + Owned, E>(
  self,
  edit sums: [Sum],
  vector: [Item],
  run_of: fn(Coordinate) -> Run,
  add: fn(Sum, Sum) -> Sum fails E,
  times: fn(T, Item) -> Sum fails E,
) fails E {
  require sums.size == @size(), vector.size == @size()
  spec has_runs = every row in 0..@size() {
    if run_of(row) returns run { @has_run(row, run) }
  }

  claim if succeeds and has_runs {
    every row, sum in sums {
      identical(sum, @row_sum(:stored, row, @size(), vector, (old sums)[row], add, times))
    }
  }

  for row in 0..sums.size {
    @add_run(edit sums[row], row, run_of(row), vector, add, times)
  }
}

// Adds the cells of one row. `_row` is only there for the claim to name.
inline fn Table.add_run<T: Copy + Owned, Item, Sum: Copy + Owned, E>(
  self,
  edit sum: Sum,
  _row: Int,
  run: Run,
  vector: [Item],
  add: fn(Sum, Sum) -> Sum fails E,
  times: fn(T, Item) -> Sum fails E,
) fails E {
  spec is_whole_row = vector.size == @size() and @has_run(_row, run)
  claim if succeeds and is_whole_row {
    identical(sum, @row_sum(:stored, _row, @size(), vector, old sum, add, times))
  } by {
    @skips(:stored, _row, run.first + run.count, @size(), vector, old sum, add, times)
  }

  cells = @values[run.slot..run.slot + run.count]
  items = vector[run.first..run.first + run.count]
  proof if is_whole_row { @skips(:stored, _row, 0, run.first, vector, sum, add, times) }
  for i in 0..run.count {
    invariant if is_whole_row {
      identical(sum, @row_sum(:stored, _row, run.first + i, vector, old sum, add, times))
    }

    sum = add(sum, times(cells[i], items[i]))
  }
}

// Adds the stored cells a diagonal at a time. Each row still gets its cells from left to right, so
// floats round just as they do in the other layouts.
fn Table.add_diagonals<T: Copy + Owned, Item, Sum: Copy + Owned, E>(
  self,
  edit sums: [Sum],
  vector: [Item],
  add: fn(Sum, Sum) -> Sum fails E,
  times: fn(T, Item) -> Sum fails E,
) fails E {
  require sums.size == @size(), vector.size == @size()
  require @shape is :diagonals(_)
  claim if succeeds {
    every row, sum in sums {
      identical(sum, @row_sum(:stored, row, @size(), vector, (old sums)[row], add, times))
    }
  }

  :diagonals(diagonals) = @shape else never
  for top in 0..diagonals.size by block_rows {
    // The blocks above are finished, and the rest haven't been started.
    invariant every row, sum in sums {
      end = if row < top { @size() } else { 0 }
      identical(sum, @row_sum(:stored, row, end, vector, (old sums)[row], add, times))
    }

    for done, diagonal in diagonals.list {
      invariant every row, sum in sums {
        end = if row < top {
          @size()
        } else if row < top + block_rows {
          row + diagonals.past(done)
        } else {
          0
        }

        identical(sum, @row_sum(:stored, row, end, vector, (old sums)[row], add, times))
      }

      @add_diagonal(edit sums, vector, diagonal, top, add, times)
      proof @skips_diagonals(diagonals.past(done), diagonal.offset, vector, old sums, add, times)
    }

    spec last = diagonals.past(diagonals.list.size)
    proof @skips_diagonals(last, @size(), vector, old sums, add, times)
  }
}

// Adds a diagonal's cells in the block of rows that begins at `top`.
inline fn Table.add_diagonal<T: Copy + Owned, Item, Sum: Copy + Owned, E>(
  self,
  edit sums: [Sum],
  vector: [Item],
  diagonal: Diagonal,
  top: Coordinate,
  add: fn(Sum, Sum) -> Sum fails E,
  times: fn(T, Item) -> Sum fails E,
) fails E {
  require sums.size == @size(), vector.size == @size()
  spec is_listed = @shape is :diagonals(own) and own.list.has(diagonal)
  claim if succeeds and is_listed {
    every at, sum in sums {
      cell = at + diagonal.offset
      if top <= at < top + block_rows and 0 <= cell < vector.size {
        identical(sum, add((old sums)[at], times(@get(at, cell), vector[cell])))
      } else {
        identical(sum, (old sums)[at])
      }
    }
  }

  size = sums.size
  row = max(top, -diagonal.offset)
  count = min(top + block_rows, min(size, size - diagonal.offset)) - row
  if count <= 0 { return }
  column = row + diagonal.offset
  slot = diagonal.start + min(row, column)
  cells = @values[slot..slot + count]
  items = vector[column..column + count]
  edit block = sums[row..row + count]
  for i in 0..count { block[i] = add(block[i], times(cells[i], items[i])) }
}

// Adds each row's entries, and the gaps of background around them. Padding is part of a gap, so
// that a sum is grouped, and floats round, the same way in every layout.
fn Table.add_every_cell<T: Copy + Owned, Item, Sum: Copy + Owned, E>(
  self,
  edit sums: [Sum],
  vector: [Item],
  zero: Sum,
  add: fn(Sum, Sum) -> Sum fails E,
  times: fn(T, Item) -> Sum fails E,
) fails E {
  require sums.size == @size(), vector.size == @size()
  claim if succeeds and is_order_free(add) {
    every row, sum in sums {
      identical(sum, @row_sum(:all, row, @size(), vector, (old sums)[row], add, times))
    }
  }

  terms = vector.map(item => times(@background, item))
  background = RangeSums(terms, zero, add)
  for row in 0..@size() {
    invariant if is_order_free(add) {
      every done, sum in sums {
        end = if done < row { @size() } else { 0 }
        identical(sum, @row_sum(:all, done, end, vector, (old sums)[done], add, times))
      }
    }

    spec start = sums[row]
    edit sum = sums[row]
    var walk = @row(row), from: Coordinate = 0
    while walk.next() is some(entry) {
      invariant from == walk.step and from <= @size()
      invariant if is_order_free(add) {
        identical(sum, @row_sum(:all, row, from, vector, start, add, times))
      }

      decreases @size() - from

      proof @crosses_gap(row, from, entry.column, vector, terms, start, add, times)
      background.add_to(edit sum, from, entry.column, add)
      sum = add(sum, times(entry.value, vector[entry.column]))
      from = entry.column + 1
    }

    proof @crosses_gap(row, from, @size(), vector, terms, start, add, times)
    background.add_to(edit sum, from, @size(), add)
  }
}
