// A table's values, and how they're read and written.
part products, proofs/products, reshaping, proofs/row_sums, walks

import bitset { BitSet }
import ./proofs/adding { added, added_up, is_order_free, is_zero, regroup }
import ./pattern { Pattern }
import ./position {
  Coordinate, Line, Position, Run, Side, are_in_row_order, are_inside, has_cell, is_inside,
}
import ./problem { Problem }
import ./range_sums { RangeSums }
import ./shapes/diagonals { Diagonal, Diagonals }
import ./shapes/layout { Layout }
import ./shapes/shape { Price, Shape }

// A square table. Its entries are the positions that were supplied or written to, and every other
// cell holds the background. The shape may store some of those too, as padding.
pub type Table<T: Copy + Owned> {
  pub readonly background: T,
  shape: Shape,
  values: List<T>,
  occupied: BitSet,  // The slots that hold an entry.
}
  claim @values.size == @shape.price().values

  // Padding holds the background, so that reading and multiplying needn't ask what's an entry.
  claim every slot, value in @values { @occupied.has(slot) or identical(value, @background) }

// Builds a table with an entry at each of the pattern's positions, all holding the background. It
// takes the cheapest layout, unless one is named.
pub fn Table.new(pattern: Pattern, background: T, layout: Layout? = none) -> Table<T>
    fails Problem {
  claim never panics
  claim terminates
  claim fails == pattern.is_too_large(layout)
  claim if succeeds { result.is_built_for(pattern, layout, background) }
  claim if succeeds {
    every at: Position {
      result.has(at.row, at.column) == has_cell(pattern.positions, at.row, at.column)
        and identical(result.get(at.row, at.column), background)
    }
  }

  Table.build(pattern, layout, background, _ => background)
}

// Builds a table whose entries are the pattern's positions, with the values that `value_at` gives.
fn Table.build(
  pattern: Pattern,
  layout: Layout?,
  background: T,
  value_at: fn(Position) -> T,
) -> Table<T> fails Problem {
  claim fails == pattern.is_too_large(layout)
  claim if succeeds { result.is_built_for(pattern, layout, background) }
  claim if succeeds {
    every at: Position {
      if has_cell(pattern.positions, at.row, at.column) {
        result.holds(at, value_at(at))
      } else {
        not result.has(at.row, at.column)
      }
    }
  }

  var table = Table.blank(Shape.choose(layout, pattern.size, pattern.positions), background)
  table.fill(pattern.positions, value_at)
  table
}

// Returns a table with no entries.
fn Table.blank(take shape: Shape, background: T) -> Table<T> fails Problem {
  count = shape.price().values
  if count > Size.max_items() { fail :too_large(count) }
  Table { background, shape, values: List.filled(count, background), occupied: BitSet.new() }
}

// Makes an entry at each of the positions.
fn Table.fill(edit self, positions: [Position], value_at: fn(Position) -> T) {
  proved require @shape.covers(@size(), positions)
  claim identical(@shape, old @shape) and identical(@background, old @background)
  claim every at: Position {
    if has_cell(positions, at.row, at.column) {
      @holds(at, value_at(at))
    } else {
      @agrees(old self, at)
    }
  }

  for next in positions {
    @set(next.row, next.column, value_at(next)) catch _ { never }
  }
}

// The number of rows, which is also the number of columns.
pub fn Table.size(self) -> Side { @shape.size() }

pub fn Table.layout(self) -> Layout { @shape.layout() }

// The slots that the table takes.
pub fn Table.price(self) -> Price {
  claim never panics

  @shape.price()
}

// Says whether a cell is inside the stored shape, so that `set` would accept it.
pub fn Table.stores(self, row: Int, column: Int) -> Bool {
  claim never panics

  @shape.slot(row, column) is not none
}

// Says whether a cell is an entry.
pub fn Table.has(self, row: Int, column: Int) -> Bool {
  claim never panics

  @shape.slot(row, column) is some(slot) and @occupied.has(slot)
}

// Returns a cell's value. That's the background outside the stored shape, even past the table's
// edge.
pub fn Table.get(self, row: Int, column: Int) -> T {
  claim never panics
  claim terminates
  claim if not @stores(row, column) or not @has(row, column) { identical(result, @background) }

  if @shape.slot(row, column) is some(slot) { @values[slot] } else { @background }
}

// Writes to a cell inside the stored shape, which makes it an entry. Any other cell is refused.
pub fn Table.set(edit self, row: Int, column: Int, take value: T) fails Problem {
  spec target = Position { row, column }
  claim never panics
  claim terminates
  claim succeeds == (old self).stores(row, column)
  claim if succeeds { @holds(target, old value) } else { identical(self, old self) }
  claim every at: Position { at == target or @agrees(old self, at) }
  claim identical(@shape, old @shape) and identical(@background, old @background)

  slot = @shape.slot(row, column) else {
    at = Position { row, column }
    if is_inside(@size(), row, column) { fail :outside_shape(at) }
    fail :outside_table(at)
  }

  proof @shape.shares_no_slot(target)
  @values[slot] = value
  @occupied.add(slot)
}

// The cell is an entry, with this value.
pub spec fn Table.holds(self, at: Position, value: T) -> Bool {
  @has(at.row, at.column) and identical(@get(at.row, at.column), value)
}

// The cell has the same value in both tables, and is an entry in both or in neither.
pub spec fn Table.agrees(self, other: Table<T>, at: Position) -> Bool {
  @has(at.row, at.column) == other.has(at.row, at.column)
    and identical(@get(at.row, at.column), other.get(at.row, at.column))
}

// The table has the layout that was named, or else the cheapest, with the cells and the price that
// README.md gives for the pattern.
pub spec fn Table.is_built_for(self, pattern: Pattern, layout: Layout?, background: T) -> Bool {
  @size() == pattern.size
    and @layout() == (layout else Layout.cheapest(pattern.size, pattern.positions))
    and @price().values == @layout().values(pattern.size, pattern.positions)
    and @price().index == @layout().index(pattern.size, pattern.positions)
    and (every at: Position {
      @stores(at.row, at.column)
        == @layout().stores(pattern.size, pattern.positions, at.row, at.column)
    })
    and identical(@background, background)
    and (layout is not none or @shape.is_cheapest(pattern.positions))
}
