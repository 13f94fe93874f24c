// Moving a table's entries to another shape.
part of storage

// Returns the positions of the entries, row by row. Use it to price another layout.
pub fn Table.pattern(self) -> Pattern {
  claim never panics
  claim terminates
  claim result.size == @size() and are_in_row_order(result.positions)
  claim every at: Position {
    has_cell(result.positions, at.row, at.column) == @has(at.row, at.column)
  }

  Pattern(@size(), @shape.cells_where(slot => @occupied.has(slot))) catch _ { never }
}

// Returns the same entries in the layout that's named, or else in the cheapest for them. Padding
// isn't carried over, so a table doesn't grow by being converted back and forth.
pub fn Table.converted(self, layout: Layout? = none) -> Table<T> fails Problem {
  claim never panics
  claim terminates
  claim fails == @pattern().is_too_large(layout)
  claim if succeeds { result.is_built_for(@pattern(), layout, @background) }
  claim if succeeds {
    every at: Position { result.agrees(self, at) }
  }

  Table.build(@pattern(), layout, @background, at => @get(at.row, at.column))
}

// Returns the table with its rows and columns swapped, in the layout that's named, or else in the
// cheapest. That may not be this table's, since a skyline suits a long row but not a long column.
pub fn Table.transposed(self, layout: Layout? = none) -> Table<T> fails Problem {
  claim never panics
  claim terminates
  claim fails == @pattern().transposed().is_too_large(layout)
  claim if succeeds {
    result.is_built_for(@pattern().transposed(), layout, @background)
  }

  claim if succeeds {
    every at: Position {
      result.has(at.row, at.column) == @has(at.column, at.row)
        and identical(result.get(at.row, at.column), @get(at.column, at.row))
    }
  }

  Table.build(@pattern().transposed(), layout, @background, at => @get(at.column, at.row))
}

// Makes each of the positions an entry, holding the background if it wasn't one. The table is
// rebuilt in the layout that's named, or else in the cheapest for all of its entries. A rebuild
// copies every entry, so pass all of the new positions at once.
pub fn Table.widen(edit self, positions: [Position], layout: Layout? = none) fails Problem {
  spec wider = (old self).pattern().plus(positions)
  claim never panics
  claim terminates
  claim succeeds == (are_inside((old self).size(), positions) and not wider.is_too_large(layout))
  claim if succeeds {
    @is_built_for(wider, layout, old @background)
  } else {
    identical(self, old self)
  }

  claim if succeeds {
    every at: Position {
      if has_cell(positions, at.row, at.column) {
        @holds(at, (old self).get(at.row, at.column))
      } else {
        @agrees(old self, at)
      }
    }
  }

  self = Table.build(@pattern().plus(positions), layout, @background, at => @get(at.row, at.column))
}

// Writes to any cell of the table. If it's outside the stored shape, this first widens the table to
// it, and `layout` is as for `widen`.
pub fn Table.set_widening(edit self, row: Int, column: Int, take value: T, layout: Layout? = none)
    fails Problem {
  spec target = Position { row, column }
  claim never panics
  claim terminates
  claim succeeds
    == ((old self).stores(row, column)
      or (is_inside((old self).size(), row, column)
        and not (old self).pattern().plus([target]).is_too_large(layout)))
  claim if succeeds { @holds(target, old value) } else { identical(self, old self) }
  claim every at: Position { at == target or @agrees(old self, at) }
  claim @size() == (old self).size() and identical(@background, old @background)

  // It's rebuilt only if it has to be, and then just as `widen` would rebuild it.
  claim if (old self).stores(row, column) {
    identical(@shape, old @shape)
  } else if succeeds {
    @is_built_for((old self).pattern().plus([target]), layout, old @background)
  }

  if not @stores(row, column) { @widen([Position { row, column }], layout) }
  @set(row, column, value)
}
