import banded { Entry, Layout, Pattern, Table }
import ./samples { Sketch, at, cells_of, numbered, ragged, ring }

test "a row is walked from left to right, and a column from top to bottom" {
  table = numbered(ring(5), each(Layout.all))
  expect table.row(0).map(entry => entry.value) == [100, 101, 104]
  expect table.column(4).map(entry => entry.value) == [104, 134, 144]
  expect table.row(3).first() == Entry { row: 3, column: 2, value: 132 }
}

test "a walk skips padding, but not an entry that holds the background" {
  table = Table(Pattern(3, [at(0, 0), at(0, 2)]), 0, each(Layout.all))
  expect table.row(0).map(entry => entry.column) == [0, 2]
  expect table.row(1).count() == 0 and table.column(1).count() == 0
}

test "a line that's outside the table has no entries" {
  table = numbered(ring(5), each(Layout.all))
  line = each(-1, 5, Int.min_value(), Int.max_value())
  expect table.row(line).count() == 0 and table.column(line).count() == 0
}

test "walks agree with a search of every cell" (sketch: Sketch, layout: Layout) {
  table = numbered(sketch.pattern(), layout)
  entries = cells_of(sketch.size).filter(cell => sketch.positions().has(cell)).map(cell => Entry {
    row: cell.row,
    column: cell.column,
    value: 100 + 10 * cell.row + cell.column,
  })

  for line in 0..sketch.size {
    expect table.row(line).list() == entries.filter(entry => entry.row == line)
    expect table.column(line).list() == entries.filter(entry => entry.column == line)
  }
}

test "all of the entries can be listed by row or by column" {
  table = numbered(Pattern(3, [at(2, 0), at(0, 2), at(1, 1), at(0, 0)]), each(Layout.all))
  expect table.entries().map(entry => entry.value) == [100, 102, 111, 120]
  expect table.entries_by_column().map(entry => entry.value) == [100, 120, 111, 102]
}

test "a table whose rows don't fit in 16 bits is listed and walked in order" {
  size = 70_000
  pattern = ragged(size, 4, 1)
  table = numbered(Pattern(size, pattern.positions.reversed()), each(Layout.all))
  by_row = pattern.positions.map(cell => Entry {
    row: cell.row,
    column: cell.column,
    value: 100 + 10 * cell.row + cell.column,
  })

  by_column = by_row.sorted_by(entry => (entry.column, entry.row))
  expect table.entries() == by_row
  expect table.entries_by_column() == by_column

  var rows = List<Entry<Int>>(), columns = List<Entry<Int>>()
  for line in 0..size {
    rows.append(table.row(line).list())
    columns.append(table.column(line).list())
  }

  expect rows == by_row
  expect columns == by_column
}
