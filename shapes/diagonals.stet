// A list of whole diagonals, from the lowest to the highest. Each takes only as many slots as it
// has cells, so one that's near a corner costs almost nothing.
import bitset { BitSet }
import ../position { Coordinate, Offset, Position, Side, are_inside, has_diagonal, is_inside }
import ./layout { Layout, diagonal_length }

// `start` is the slot of the diagonal's top left cell.
pub data Diagonal { offset: Offset, start: Start }

type Start = Int where 0 <= it <= 1 << 62

pub type Diagonals { pub readonly size: Side, pub readonly list: List<Diagonal> }
  claim are_packed(@size, @list)

// The diagonals are in order, and each one's slots come right after the last one's.
spec fn are_packed(size: Int, list: [Diagonal]) -> Bool {
  (every diagonal in list { -size < diagonal.offset < size })
    and (every i, diagonal in list {
      diagonal.start == if i == 0 { 0 } else { end_of(size, list[i - 1]) }
    })
    and every j in 0..list.size {
      every i in 0..j {
        list[i].offset < list[j].offset and end_of(size, list[i]) <= list[j].start
      }
    }
}

spec fn end_of(size: Int, diagonal: Diagonal) -> Int {
  diagonal.start + size - diagonal.offset.abs()
}

// Returns the diagonals that the positions lie on, and no others.
pub fn Diagonals.covering(size: Side, positions: [Position]) -> Diagonals {
  proved require are_inside(size, positions)
  claim result.size == size
  claim every at in positions { result.stores(at.row, at.column) }
  claim result.hugs(positions)

  offsets = offsets_of(size, positions)
  var list = List<Diagonal>(), start = 0
  for done, offset in offsets {
    invariant list.size == done and every i in 0..done { list[i].offset == offsets[i] }
    invariant 0
      <= 2 * start
      <= if done == 0 { 0 } else { twice_cells_below(size, offsets[done - 1] + 1) }

    prove if done > 0 {
      twice_cells_below(size, offsets[done - 1] + 1) <= twice_cells_below(size, offset)
    }

    list.push(Diagonal { offset, start })
    start += size - offset.abs()
  }

  Diagonals { size, list }
}

// Twice the number of cells on the diagonals below `offset`, which shows that a start can't
// overflow.
spec fn twice_cells_below(size: Int, offset: Int) -> Int {
  if offset <= 0 {
    (size + offset) * (size + offset - 1)
  } else {
    2 * size * size - (size - offset) * (size - offset + 1)
  }
}

// Returns each diagonal that's in use once, from the lowest to the highest.
fn offsets_of(size: Side, positions: [Position]) -> List<Int> {
  proved require are_inside(size, positions)
  claim every at in positions { result.has(at.column - at.row) }
  claim every offset in result { has_diagonal(positions, offset) }
  claim every j in 0..result.size {
    every i in 0..j { result[i] < result[j] }
  }

  // A BitSet can't hold a negative number, so it has each offset plus the size.
  var used = BitSet.new()
  for done, at in positions {
    invariant every seen in positions[..done] { used.has(seen.column - seen.row + size) }
    invariant every shifted: Int {
      if used.has(shifted) { has_diagonal(positions, shifted - size) }
    }

    used.add(at.column - at.row + size)
  }

  used.list().map(shifted => shifted - size)
}

pub fn Diagonals.value_slots(self) -> Int {
  last = @list.last() else return 0
  last.start + @size - last.offset.abs()
}

// The index is each diagonal's offset and start.
pub fn Diagonals.index_slots(self) -> Int { 2 * @list.size }

pub spec fn Diagonals.stores(self, row: Int, column: Int) -> Bool {
  0 <= row < @size
    and 0 <= column < @size
    and any diagonal in @list { diagonal.offset == column - row }
}

// Returns where a cell's value is kept, or none if its diagonal isn't in the list.
pub fn Diagonals.slot(self, row: Int, column: Int) -> Int? {
  claim (result is not none) == @stores(row, column)
  claim if result is some(slot) { 0 <= slot < @value_slots() }

  if not is_inside(@size, row, column) { return none }
  diagonal = try @list.get(@count_below(column - row))
  if diagonal.offset == column - row { diagonal.start + min(row, column) } else { none }
}

// Returns the first stored column of a row, from `column` on.
pub fn Diagonals.next_in_row(self, row: Coordinate, column: Coordinate) -> Int? {
  diagonal = try @list.get(@count_below(column - row))
  if row + diagonal.offset < @size { row + diagonal.offset } else { none }
}

// Returns the first stored row of a column, from `row` on.
pub fn Diagonals.next_in_column(self, row: Coordinate, column: Coordinate) -> Int? {
  diagonal = try @list.get(@count_below(column - row + 1) - 1)
  if column - diagonal.offset < @size { column - diagonal.offset } else { none }
}

// Returns how many of the diagonals are lower than `offset`, by a binary search.
fn Diagonals.count_below(self, offset: Int) -> Int {
  claim 0 <= result <= @list.size
  claim every i, diagonal in @list { (i < result) == (diagonal.offset < offset) }

  @list.partition_point(diagonal => diagonal.offset < offset)
}

// The offset just above the lowest `count` diagonals.
pub spec fn Diagonals.past(self, count: Int) -> Int {
  if @list.get(count - 1) is some(last) { last.offset + 1 } else { -@size }
}

pub proof fn Diagonals.shares_no_slot(self, a: Position, b: Position) {
  require a != b, @stores(a.row, a.column)
  claim @slot(a.row, a.column) != @slot(b.row, b.column)
}

// Each diagonal has a position on it.
pub spec fn Diagonals.hugs(self, positions: [Position]) -> Bool {
  every diagonal in @list { has_diagonal(positions, diagonal.offset) }
}

pub proof fn Diagonals.is_smallest(self, positions: [Position], other: Diagonals) {
  require @hugs(positions), other.size == @size
  require every at in positions { other.stores(at.row, at.column) }
  claim @value_slots() <= other.value_slots() and @index_slots() <= other.index_slots()

  if @list.last() is some(last) {
    comes_no_later(@size, @list, other.list, @list.size - 1, other.count_below(last.offset))
  }
}

// If every diagonal of `few` is also in `many`, then one has no more diagonals or slots before it
// in `few` than it has in `many`.
proof fn comes_no_later(size: Int, few: [Diagonal], many: [Diagonal], i: Int, j: Int) {
  require are_packed(size, few), are_packed(size, many)
  require every a in few {
    any b in many { a.offset == b.offset }
  }

  require 0 <= i < few.size, 0 <= j < many.size, few[i].offset == many[j].offset
  claim i <= j and few[i].start <= many[j].start
  decreases i

  if i > 0 {
    earlier = many.find_where(b => b.offset == few[i - 1].offset) else never
    comes_no_later(size, few, many, i - 1, earlier)
  }
}

// The diagonals that some positions lie on are the ones that README.md describes.
pub proof fn Diagonals.follows_layout(self, positions: [Position]) {
  require @hugs(positions), every at in positions { @stores(at.row, at.column) }
  claim @value_slots() == Layout.diagonals.values(@size, positions)
  claim @index_slots() == Layout.diagonals.index(@size, positions)
  claim every at: Position {
    @stores(at.row, at.column) == Layout.diagonals.stores(@size, positions, at.row, at.column)
  }

  @adds_up(positions, @size, @list.size)
}

// The first `count` diagonals are all of those in use below `to`, and take their lengths in slots.
proof fn Diagonals.adds_up(self, positions: [Position], to: Int, count: Int) {
  require @hugs(positions), every at in positions { @stores(at.row, at.column) }
  require -@size <= to <= @size, 0 <= count <= @list.size
  require every i, diagonal in @list { (i < count) == (diagonal.offset < to) }
  claim range_list(-@size, to).count(offset => has_diagonal(positions, offset)) == count
  claim range_list(-@size, to).sum(offset => diagonal_length(@size, positions, offset))
    == if count == 0 { 0 } else { end_of(@size, @list[count - 1]) }
  decreases to + @size

  if to > -@size {
    is_listed = count > 0 and @list[count - 1].offset == to - 1
    @adds_up(positions, to - 1, if is_listed { count - 1 } else { count })
  }
}
