// The occupied positions of a table, and what each layout would take to store them.
import ./position { Position, Side, are_inside, has_cell, is_inside }
import ./problem { Problem }
import ./shapes/layout { Layout }
import ./shapes/shape { Price, Shape }

pub type Pattern { pub readonly size: Side, pub readonly positions: List<Position> }
  claim are_inside(@size, @positions)

// `size` is the number of rows, and of columns. The positions may be in any order, and may repeat.
pub fn Pattern.new(size: Int, take positions: List<Position>) -> Pattern fails Problem {
  claim never panics
  claim terminates
  claim succeeds == (0 <= size <= 1 << 31 and are_inside(size, old positions))
  claim if succeeds { result.size == size and result.positions == old positions }

  side = Side.of(size) else fail :bad_size(size)
  for at in positions {
    if not is_inside(side, at.row, at.column) { fail :outside_table(at) }
  }

  Pattern { size: side, positions }
}

// Returns what a table of this pattern would take in a layout, without making room for its values.
pub fn Pattern.price(self, layout: Layout) -> Price {
  claim never panics
  claim terminates
  claim result.values == layout.values(@size, @positions)
  claim result.index == layout.index(@size, @positions)
  claim result.slots() == layout.slots(@size, @positions)

  Shape.covering(layout, @size, @positions).price()
}

// Returns the layout with the fewest slots, counting its index. A tie goes to the band, and then to
// the diagonals.
pub fn Pattern.cheapest(self) -> Layout {
  claim never panics
  claim terminates
  claim result == Layout.cheapest(@size, @positions)
  claim every layout: Layout { @price(result).slots() <= @price(layout).slots() }

  Shape.cheapest(@size, @positions).layout()
}

// Returns the pattern with its rows and columns swapped.
pub fn Pattern.transposed(self) -> Pattern {
  claim never panics
  claim terminates
  claim result.size == @size
  claim every at: Position {
    has_cell(result.positions, at.row, at.column) == has_cell(@positions, at.column, at.row)
  }

  Pattern {
    size: @size,
    positions: @positions.map(at => Position { row: at.column, column: at.row }),
  }
}

// Returns the pattern with more positions.
pub fn Pattern.plus(self, more: [Position]) -> Pattern fails Problem {
  claim never panics
  claim terminates
  claim succeeds == are_inside(@size, more)
  claim if succeeds {
    result.size == @size and result.positions == @positions + more
  }

  Pattern(@size, @positions + more)
}

// The layout that's named, or else the cheapest, needs more values than a list can hold.
pub spec fn Pattern.is_too_large(self, layout: Layout?) -> Bool {
  (layout else Layout.cheapest(@size, @positions)).values(@size, @positions) > 1 << 48
}
