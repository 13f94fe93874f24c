// A skyline: each row is stored from its first entry to its last, and rows follow one another.
import ../position { Coordinate, Position, Run, Side, are_inside, has_cell, is_inside }
import ./band { Band }
import ./layout { Layout, count_run, is_in_skyline, row_length }

type Start = Int where 0 <= it <= 1 << 62

// Row r begins at the column firsts[r], and has the slots from starts[r] up to starts[r + 1].
// `bounds` is a band that has every stored cell, so that a column walk needn't ask every row.
pub type Skyline {
  pub readonly bounds: Band,
  pub readonly firsts: List<Coordinate>,
  pub readonly starts: List<Start>,
}
  claim @firsts.size == @bounds.size and are_rising(@bounds.size, @starts)
  claim every row, first in @firsts {
    fits(@bounds, row, first, first + @starts[row + 1] - @starts[row])
  }

spec fn are_rising(size: Int, starts: [Start]) -> Bool {
  starts.size == size + 1 and starts[0] == 0 and every j in 0..starts.size {
    every i in 0..j { starts[i] <= starts[j] }
  }
}

// A row's columns from `first` up to `end` are inside the table and the band.
spec fn fits(bounds: Band, row: Int, first: Int, end: Int) -> Bool {
  first <= end <= bounds.size
    and (first == end or (bounds.stores(row, first) and bounds.stores(row, end - 1)))
}

// Returns the skyline whose rows each run from their first position to their last.
pub fn Skyline.covering(size: Side, positions: [Position]) -> Skyline {
  proved require are_inside(size, positions)
  claim result.bounds.size == size
  claim every at in positions { result.stores(at.row, at.column) }
  claim result.hugs(positions)

  (firsts, ends) = extents_of(size, positions)
  var starts: List<Start> = [0]
  for row in 0..size {
    invariant every done in 0..row { starts[done + 1] - starts[done] == ends[done] - firsts[done] }

    starts.push(starts[row] + ends[row] - firsts[row])
  }

  Skyline { bounds: Band.covering(size, positions), firsts, starts }
}

// A row is empty, or else begins and ends with one of the positions.
spec fn is_tight(positions: [Position], row: Int, first: Int, end: Int) -> Bool {
  first == end
    or (first < end and has_cell(positions, row, first) and has_cell(positions, row, end - 1))
}

// Returns each row's first column, and the column after its last. Both are 0 for an empty row.
fn extents_of(size: Side, positions: [Position]) -> (List<Coordinate>, List<Coordinate>) {
  proved require are_inside(size, positions)
  claim result.0.size == size and result.1.size == size
  claim every at in positions { result.0[at.row] <= at.column < result.1[at.row] }
  claim every row in 0..size { is_tight(positions, row, result.0[row], result.1[row]) }

  var firsts = List.filled(size, Coordinate(0)), ends = List.filled(size, Coordinate(0))
  for at in positions {
    // Each row that has a position so far begins and ends with one.
    invariant every row in 0..size { is_tight(positions, row, firsts[row], ends[row]) }

    if firsts[at.row] == ends[at.row] {
      firsts[at.row] = at.column
      ends[at.row] = at.column + 1
    } else {
      firsts[at.row] = min(firsts[at.row], at.column)
      ends[at.row] = max(ends[at.row], at.column + 1)
    }
  }

  (firsts, ends)
}

pub fn Skyline.value_slots(self) -> Int { @starts[@bounds.size] }

pub fn Skyline.index_slots(self) -> Int {
  claim result == @firsts.size + @starts.size + @bounds.index_slots()

  Skyline.index_slots_for(@bounds.size)
}

pub fn Skyline.index_slots_for(size: Side) -> Int { 2 * size + 3 }

// Returns the column after a row's last stored cell.
pub fn Skyline.end(self, row: Int) -> Int {
  require 0 <= row < @bounds.size

  @firsts[row] + @starts[row + 1] - @starts[row]
}

pub spec fn Skyline.stores(self, row: Int, column: Int) -> Bool {
  0 <= row < @bounds.size and @firsts[row] <= column < @end(row)
}

// Returns where a cell's value is kept, or none if it's outside its row's extent.
pub fn Skyline.slot(self, row: Int, column: Int) -> Int? {
  claim (result is not none) == @stores(row, column)
  claim if result is some(slot) { 0 <= slot < @value_slots() }

  if not is_inside(@bounds.size, row, column) { return none }
  if @firsts[row] <= column < @end(row) { @starts[row] + column - @firsts[row] } else { none }
}

// Returns the first stored column of a row, from `column` on.
pub fn Skyline.next_in_row(self, row: Coordinate, column: Coordinate) -> Int? {
  require row < @bounds.size

  next = max(column, @firsts[row])
  if next < @end(row) { next } else { none }
}

// Returns the first stored row of a column, from `row` on. There's no index of columns, so this
// asks each row that `bounds` says could reach it.
pub fn Skyline.next_in_column(self, row: Coordinate, column: Coordinate) -> Int? {
  claim if result is some(next) { row <= next and @stores(next, column) }
  claim every later in row..(result else @bounds.size) { not @stores(later, column) }

  first = try @bounds.next_in_column(row, column)
  for next in first..min(@bounds.size, column - @bounds.lowest + 1) {
    if @firsts[next] <= column < @end(next) { return next }
  }

  none
}

// Returns the columns that a row stores.
pub fn Skyline.run(self, row: Coordinate) -> Run {
  require row < @bounds.size
  claim result.is_within(@bounds.size, @value_slots())
  claim every column: Int { result.slot_of(column) == @slot(row, column) }

  Run { first: @firsts[row], count: @starts[row + 1] - @starts[row], slot: @starts[row] }
}

pub proof fn Skyline.shares_no_slot(self, a: Position, b: Position) {
  require a != b, @stores(a.row, a.column)
  claim @slot(a.row, a.column) != @slot(b.row, b.column)
}

pub spec fn Skyline.hugs(self, positions: [Position]) -> Bool {
  every row, first in @firsts { is_tight(positions, row, first, @end(row)) }
}

pub proof fn Skyline.is_smallest(self, positions: [Position], other: Skyline) {
  require @hugs(positions), other.bounds.size == @bounds.size
  require every at in positions { other.stores(at.row, at.column) }
  claim @value_slots() <= other.value_slots()

  // No row is longer than the other's, so none starts later.
  prove every row, first in @firsts { @end(row) - first <= other.end(row) - other.firsts[row] }
  prove every row in 0..=@bounds.size { @starts[row] <= other.starts[row] }
}

// The tightest skyline for some positions is the one that README.md describes.
pub proof fn Skyline.follows_layout(self, positions: [Position]) {
  require @hugs(positions), every at in positions { @stores(at.row, at.column) }
  claim @value_slots() == Layout.skyline.values(@bounds.size, positions)
  claim @index_slots() == Layout.skyline.index(@bounds.size, positions)
  claim every at: Position {
    @stores(at.row, at.column) == Layout.skyline.stores(@bounds.size, positions, at.row, at.column)
  }

  size = @bounds.size
  prove every row in 0..size {
    row_length(size, positions, row) == @starts[row + 1] - @starts[row]
  } by {
    count_run(0, size, @firsts[row], @end(row), column => is_in_skyline(positions, row, column))
  }

  prove every rows in 0..=size {
    @starts[rows] == range_list(0, rows).sum(row => row_length(size, positions, row))
  }
}
