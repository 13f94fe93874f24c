// Moving a table's entries to another shape.
part of storage

// Returns the positions of the entries, row by row. Use it to price another layout.
pub fn Table.pattern(self) -> Pattern {
  claim result.size == @size()
  claim every at: Position {
    has_cell(result.positions, at.row, at.column) == @has(at.row, at.column)
  }

  Pattern(@size(), @shape.cells_where(slot => @occupied.has(slot))) catch _ { never }
}

// Returns the same entries in the layout that's named, or else in the cheapest for them. Padding
// isn't carried over, so a table doesn't grow by being converted back and forth.
pub fn Table.converted(self, layout: Layout? = none) -> Table<T> fails Problem {
  claim fails == @pattern().is_too_large(layout)
  claim if succeeds { result.is_built_for(@pattern(), layout, @background) }
  claim if succeeds {
    every at: Position { result.agrees(self, at) }
  }

  Table.build(@pattern(), layout, @background, at => @get(at.row, at.column))
}

// Returns the table with its rows and columns swapped, in the layout that's named, or else in the
// cheapest. That may not be this table's, since a skyline suits a long row but not a long column.
pub fn Table.transposed(self, layout: Layout? = none) -> Table<T> fails Problem {
  claim fails == @pattern().transposed().is_too_large(layout)
  claim if succeeds {
    result.is_built_for(@pattern().transposed(), layout, @background)
  }

  claim if succeeds {
    every at: Position {
      result.has(at.row, at.column) == @has(at.column, at.row)
        and identical(result.get(at.row, at.column), @get(at.column, at.row))
    }
  }

  Table.build(@pattern().transposed(), layout, @background, at => @get(at.column, at.row))
}
