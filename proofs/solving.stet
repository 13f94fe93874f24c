// What the claims in ../solving.stet say, and why a system's rows multiply just as its table does.
part of solving

// The system holds just these unknowns, and has the table's other rows.
internal spec fn System.is_for(self, table: Table<T>, held: [Int]) -> Bool {
  table.background == T(0)
    and are_free_rows(@rows, table, @is_held)
    and (every unknown in held { 0 <= unknown < table.size() })
    and every row, is_held in @is_held { is_held == held.has(row) }
}

internal spec fn System.is_answer(self, answer: [T], given: [T], tolerance: T) -> Bool {
  answer.size == @is_held.size
    and given.size == @is_held.size
    and (every row, is_held in @is_held { not is_held or identical(answer[row], given[row]) })
    and @fits(answer, given, tolerance)
}

// Each free unknown is what elimination found, or else 0 if that's under the cutoff.
spec fn System.is_cut_off(self, answer: [T], found: [T], cutoff: T) -> Bool {
  answer.size == @is_held.size and found.size == @is_held.size and every row, is_held in @is_held {
    is_held or identical(answer[row], if -cutoff < found[row] < cutoff { T(0) } else { found[row] })
  }
}

spec fn System.fits(self, answer: [T], given: [T], tolerance: T) -> Bool {
  require given.size == @is_held.size

  (every unknown in answer { unknown.is_finite() }) and every row, is_held in @is_held {
    is_held
      or (@misfit(row, answer, given).is_finite() and @misfit(row, answer, given) <= tolerance)
  }
}

spec fn System.misfit(self, row: Int, answer: [T], given: [T]) -> T {
  require 0 <= row < @is_held.size, given.size == @is_held.size

  (given[row] - sum_of(@rows.at(row), @rows.at(row).size, answer)).abs()
}

// Adds up the first `count` cells, each times its item.
spec fn sum_of<T: Float + Ordered>(cells: [Cell<T>], count: Int, vector: [T]) -> T {
  require count <= cells.size
  decreases count

  if count <= 0 { return T(0) }
  cell = cells[count - 1]
  sum_of(cells, count - 1, vector) + cell.value * (vector.get(cell.index) else T(0))
}

spec fn are_free_rows<T: Float + Ordered>(
  rows: CellLists<T>,
  table: Table<T>,
  is_held: [Bool],
) -> Bool {
  rows.size() == table.size() and is_held.size == table.size() and every row in 0..table.size() {
    is_held[row] or is_row(rows.at(row), table, row, table.size())
  }
}

// The cells are those of the table's row before the column `end`, in order, with only zeros left
// out.
spec fn is_row<T: Float + Ordered>(cells: [Cell<T>], table: Table<T>, row: Int, end: Int) -> Bool {
  (every i, cell in cells {
    cell.index < end
      and identical(cell.value, table.get(row, cell.index))
      and are_zeros(table, row, past(cells, i), cell.index)
  }) and are_zeros(table, row, past(cells, cells.size), end)
}

spec fn are_zeros<T: Float + Ordered>(table: Table<T>, row: Int, from: Int, to: Int) -> Bool {
  from <= to and every column in from..to { table.get(row, column) == T(0) }
}

// The column after the first `count` cells.
spec fn past<T: Float + Ordered>(cells: [Cell<T>], count: Int) -> Int {
  if cells.get(count - 1) is some(last) { last.index + 1 } else { 0 }
}

proof fn sums_as_table<T: Float + Ordered>(
  cells: [Cell<T>],
  count: Int,
  table: Table<T>,
  row: Int,
  vector: [T],
) {
  require 0 <= count <= cells.size, is_row(cells, table, row, vector.size)
  require table.background == T(0), every item in vector { item.is_finite() }
  claim identical(sum_of(cells, count, vector), table.full_row(row, past(cells, count), vector))
  decreases count

  if count > 0 {
    sums_as_table(cells, count - 1, table, row, vector)
    table.passes_zeros(row, past(cells, count - 1), cells[count - 1].index, vector)
  }
}

internal proof fn System.multiplies_as(self, table: Table<T>, held: [Int], vector: [T]) {
  require @is_for(table, held), vector.size == table.size()
  require every item in vector { item.is_finite() }
  claim every row, is_held in @is_held {
    if not is_held {
      identical(
        sum_of(@rows.at(row), @rows.at(row).size, vector),
        table.full_row(row, vector.size, vector),
      )
    }
  } by {
    if not is_held {
      cells = @rows.at(row)
      sums_as_table(cells, cells.size, table, row, vector)
      table.passes_zeros(row, past(cells, cells.size), vector.size, vector)
    }
  }
}
