// The three layouts, and README.md's table of them in words that claims can use. Those are written
// from the positions alone. They check the code that builds and prices a shape, so they mustn't
// share anything with it.
import ../position { Position, has_diagonal }

pub type Layout = band | diagonals | skyline

// The diagonal is the lowest or the highest in use, or lies between them.
pub spec fn is_in_band(positions: [Position], offset: Int) -> Bool {
  (any at in positions { at.column - at.row <= offset })
    and any at in positions { offset <= at.column - at.row }
}

// The cell is its row's first or last position, or lies between them.
pub spec fn is_in_skyline(positions: [Position], row: Int, column: Int) -> Bool {
  (any at in positions { at.row == row and at.column <= column })
    and any at in positions { at.row == row and column <= at.column }
}

pub spec fn Layout.stores(self, size: Int, positions: [Position], row: Int, column: Int) -> Bool {
  opaque

  0 <= row < size and 0 <= column < size and match self {
    :band => is_in_band(positions, column - row)
    :diagonals => has_diagonal(positions, column - row)
    :skyline => is_in_skyline(positions, row, column)
  }
}

pub spec fn Layout.values(self, size: Int, positions: [Position]) -> Int {
  opaque

  match self {
    :band => size * range_list(-size, size).count(offset => is_in_band(positions, offset))
    :diagonals => range_list(-size, size).sum(offset => diagonal_length(size, positions, offset))
    :skyline => range_list(0, size).sum(row => row_length(size, positions, row))
  }
}

// A diagonal that isn't in use counts as 0.
pub spec fn diagonal_length(size: Int, positions: [Position], offset: Int) -> Int {
  if has_diagonal(positions, offset) { size - offset.abs() } else { 0 }
}

pub spec fn row_length(size: Int, positions: [Position], row: Int) -> Int {
  range_list(0, size).count(column => is_in_skyline(positions, row, column))
}

pub spec fn Layout.index(self, size: Int, positions: [Position]) -> Int {
  opaque

  match self {
    :band => 2
    :diagonals => 2 * range_list(-size, size).count(offset => has_diagonal(positions, offset))
    :skyline => 2 * size + 3
  }
}

pub spec fn Layout.slots(self, size: Int, positions: [Position]) -> Int {
  @values(size, positions) + @index(size, positions)
}

// The layout with the fewest slots. A tie goes to the one that's listed first.
pub spec fn Layout.cheapest(size: Int, positions: [Position]) -> Layout {
  band = Layout.band.slots(size, positions)
  diagonals = Layout.diagonals.slots(size, positions)
  skyline = Layout.skyline.slots(size, positions)
  if band <= diagonals and band <= skyline {
    :band
  } else if diagonals <= skyline {
    :diagonals
  } else {
    :skyline
  }
}

// If a test is passed by just the numbers from `first` up to `end`, that's how many pass it.
pub proof fn count_run(from: Int, to: Int, first: Int, end: Int, passes: fn(Int) -> Bool) {
  require from <= first <= end, from <= to
  require every n in from..to { passes(n) == (first <= n < end) }
  claim range_list(from, to).count(passes) == min(end, to) - min(first, to)
  decreases to - from

  if from < to { count_run(from, to - 1, first, end, passes) }
}
