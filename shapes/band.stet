// A fixed-width band: each row has one slot for each of a run of neighboring diagonals. Rows follow
// one another, and where the band overhangs the table's edge, its slots go unused.
import ../position {
  Coordinate, Offset, Position, Run, Side, are_inside, has_diagonal, is_inside, max_size,
}
import ./layout { Layout, count_run, is_in_band }

type Width = Int where 0 <= it < 2 * max_size

pub type Band { pub readonly size: Side, pub readonly lowest: Offset, pub readonly width: Width }

// Returns the narrowest band that has all of the positions.
pub fn Band.covering(size: Side, positions: [Position]) -> Band {
  proved require are_inside(size, positions)
  claim result.size == size
  claim every at in positions { result.stores(at.row, at.column) }
  claim result.hugs(positions)

  first = positions.first() else return Band { size, lowest: 0, width: 0 }
  var lowest = first.column - first.row, highest = lowest
  for at in positions {
    invariant -size < lowest <= highest < size

    lowest = min(lowest, at.column - at.row)
    highest = max(highest, at.column - at.row)
  }

  Band { size, lowest, width: highest - lowest + 1 }
}

pub fn Band.value_slots(self) -> Int { @size * @width }

// The index is the lowest diagonal and the width.
pub fn Band.index_slots(self) -> Int { 2 }

pub spec fn Band.stores(self, row: Int, column: Int) -> Bool {
  0 <= row < @size and 0 <= column < @size and @lowest <= column - row < @lowest + @width
}

// Returns where a cell's value is kept, or none if it's outside the band.
pub fn Band.slot(self, row: Int, column: Int) -> Int? {
  claim (result is not none) == @stores(row, column)
  claim if result is some(slot) { 0 <= slot < @value_slots() }

  if not is_inside(@size, row, column) { return none }
  across = column - row - @lowest
  if 0 <= across < @width { row * @width + across } else { none }
}

// Returns the first stored column of a row, from `column` on.
pub fn Band.next_in_row(self, row: Coordinate, column: Coordinate) -> Int? {
  next = max(column, row + @lowest)
  if next < min(@size, row + @lowest + @width) { next } else { none }
}

// Returns the first stored row of a column, from `row` on.
pub fn Band.next_in_column(self, row: Coordinate, column: Coordinate) -> Int? {
  next = max(row, column - @lowest - @width + 1)
  if next < min(@size, column - @lowest + 1) { next } else { none }
}

// Returns the columns that a row stores.
pub fn Band.run(self, row: Coordinate) -> Run {
  require row < @size
  claim result.is_within(@size, @value_slots())
  claim every column: Int { result.slot_of(column) == @slot(row, column) }

  first = max(0, row + @lowest)
  end = min(@size, row + @lowest + @width)
  if first >= end { return Run { first: 0, count: 0, slot: 0 } }
  Run { first, count: end - first, slot: row * @width + first - row - @lowest }
}

pub proof fn Band.shares_no_slot(self, a: Position, b: Position) {
  require a != b, @stores(a.row, a.column)
  claim @slot(a.row, a.column) != @slot(b.row, b.column)
}

// The band is empty, or has a position on each of its edges.
pub spec fn Band.hugs(self, positions: [Position]) -> Bool {
  @width == 0
    or (has_diagonal(positions, @lowest) and has_diagonal(positions, @lowest + @width - 1))
}

pub proof fn Band.is_smallest(self, positions: [Position], other: Band) {
  require @hugs(positions), other.size == @size
  require every at in positions { other.stores(at.row, at.column) }
  claim @value_slots() <= other.value_slots()
}

// The narrowest band for some positions is the one that README.md describes.
pub proof fn Band.follows_layout(self, positions: [Position]) {
  require @hugs(positions), every at in positions { @stores(at.row, at.column) }
  claim @value_slots() == Layout.band.values(@size, positions)
  claim @index_slots() == Layout.band.index(@size, positions)
  claim every at: Position {
    @stores(at.row, at.column) == Layout.band.stores(@size, positions, at.row, at.column)
  }

  first = if @width == 0 { 0 } else { @lowest }
  count_run(-@size, @size, first, first + @width, offset => is_in_band(positions, offset))
}
