// Walks along a table's rows and columns.
part of storage

pub data Entry<T> { row: Int, column: Int, value: T }

// The entries of one row or column that haven't been visited yet, which are those from `step` on.
pub type Walk<T: Copy + Owned> { table: read Table<T>, line: Line, step: Coordinate }

// Walks a row's entries from left to right. It skips padding, so it's the same in every layout. A
// row that's outside the table has no entries.
pub fn Table.row(self, row: Int) -> Walk<T> {
  claim never panics
  claim identical(result.table, self) and result.line == :row(row) and result.step == 0

  Walk { table: self, line: :row(row), step: 0 }
}

// Walks a column's entries from top to bottom, as `row` does for a row. A skyline has no index of
// columns, so this asks every row that a band round all of its entries would reach. One entry in a
// far corner then makes walking every column take n² steps, even if every row is short. To go
// through them all, use `entries_by_column`.
pub fn Table.column(self, column: Int) -> Walk<T> {
  claim never panics
  claim identical(result.table, self) and result.line == :column(column) and result.step == 0

  Walk { table: self, line: :column(column), step: 0 }
}

// Returns every entry, row by row.
pub fn Table.entries(self) -> List<Entry<T>> {
  claim never panics
  claim terminates
  claim @is_listed_by(result)
  claim every j in 0..result.size {
    every i in 0..j {
      (result[i].row, result[i].column) < (result[j].row, result[j].column)
    }
  }

  @pattern().positions
    .map(at => Entry { row: at.row, column: at.column, value: @get(at.row, at.column) })
}

// Returns every entry, column by column.
pub fn Table.entries_by_column(self) -> List<Entry<T>> {
  claim never panics
  claim terminates
  claim @is_listed_by(result)
  claim every j in 0..result.size {
    every i in 0..j {
      (result[i].column, result[i].row) < (result[j].column, result[j].row)
    }
  }

  var entries = @entries()

  // This is stable, so each column's rows stay in order.
  entries.sort_by_int(entry => entry.column)
  entries
}

pub Walk<T: Copy + Owned> is Iterator {
  fn next(edit self) -> Entry<T>? {
    claim never panics
    claim terminates
    claim identical(@table, old @table) and @line == old @line

    // It returns the first entry that's left, and moves just past it.
    claim if result is some(entry) {
      at = @line.at(@step - 1)
      old @step < @step
        and (entry.row, entry.column) == (at.row, at.column)
        and @table.holds(at, entry.value)
        and @table.has_none(@line, old @step, @step - 1)
    } else {
      @table.has_none(@line, old @step, @table.size())
    }

    while @table.shape.next_stored(@line, @step) is some(step) {
      invariant old @step <= @step and @table.has_none(@line, old @step, @step)
      decreases @table.size() - @step

      @step = step + 1
      Position { row, column } = @line.at(step)
      slot = @table.shape.slot(row, column) else never
      if @table.occupied.has(slot) { return Entry { row, column, value: @table.values[slot] } }
    }

    none
  }
}

// The list has each of the table's entries with its value, and nothing else.
pub spec fn Table.is_listed_by(self, entries: [Entry<T>]) -> Bool {
  (every entry in entries {
    @holds(Position { row: entry.row, column: entry.column }, entry.value)
  })
    and every at: Position {
      if @has(at.row, at.column) {
        any entry in entries { entry.row == at.row and entry.column == at.column }
      }
    }
}

// A line has no entry from the step `from` up to `to`.
spec fn Table.has_none(self, line: Line, from: Int, to: Int) -> Bool {
  every step in from..to { not @has(line.at(step).row, line.at(step).column) }
}

// The first step that the walk hasn't passed.
internal spec fn Walk.place(self) -> Int { @step }
