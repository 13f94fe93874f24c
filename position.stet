// The cells of a square table.

// The most rows that a table can have. Past this, the price of a band might not fit in an Int.
pub const max_size = 1 << 31

// A number of rows or of columns, such as a table's size.
pub type Side = Int where 0 <= it <= max_size

// Says which row, column, unknown or step, counting from 0. It may be just past the last of them.
pub type Coordinate = Int where 0 <= it <= max_size

// Names a diagonal by its column minus its row, so the main diagonal is 0, and those above it are
// positive.
pub type Offset = Int where -max_size <= it <= max_size

// Rows and columns count from 0.
pub data Position { row: Int, column: Int }

// A row or a column. A step along a row is a column, and a step along a column is a row.
pub type Line = row(Int) | column(Int)

pub fn Line.at(self, step: Int) -> Position {
  match self {
    :row(row) => Position { row, column: step }
    :column(column) => Position { row: step, column }
  }
}

// `count` neighboring cells of a row, from the column `first`, in neighboring slots from `slot`.
pub data Run { first: Coordinate, count: Side, slot: Int }

pub spec fn Run.is_within(self, size: Int, slots: Int) -> Bool {
  @first + @count <= size and 0 <= @slot and @slot + @count <= slots
}

// Where a row's cell is kept, or none if it isn't in the run.
pub spec fn Run.slot_of(self, column: Int) -> Int? {
  if @first <= column < @first + @count { @slot + column - @first } else { none }
}

pub fn is_inside(size: Side, row: Int, column: Int) -> Bool {
  0 <= row < size and 0 <= column < size
}

pub spec fn are_inside(size: Int, positions: [Position]) -> Bool {
  every at in positions { 0 <= at.row < size and 0 <= at.column < size }
}

// The positions go row by row, and each row from left to right. So none is repeated.
pub spec fn are_in_row_order(positions: [Position]) -> Bool {
  every j in 0..positions.size {
    every i in 0..j {
      (positions[i].row, positions[i].column) < (positions[j].row, positions[j].column)
    }
  }
}

pub spec fn has_diagonal(positions: [Position], offset: Int) -> Bool {
  any at in positions { at.column - at.row == offset }
}

pub spec fn has_cell(positions: [Position], row: Int, column: Int) -> Bool {
  any at in positions { at.row == row and at.column == column }
}
