import banded { Layout, Pattern, Table }
import ./samples { at, cells_of, chain, hub, numbered, ring }

test "converting between any two layouts keeps every entry" {
  pattern = each(chain(6), ring(6), hub(6), Pattern(6, []))
  before = numbered(pattern, each(Layout.all))
  layout = each(Layout.all)
  after = before.converted(layout)
  expect (after.layout(), after.price()) == (layout, pattern.price(layout))
  expect after.pattern().positions == pattern.positions
  expect cells_of(6).all(c => after.get(c.row, c.column) == before.get(c.row, c.column))
}

test "converting with no layout named takes the cheapest, and sheds the padding" {
  table = numbered(ring(10), :band).converted()
  expect (table.layout(), table.price().slots()) == (:diagonals, 40)
}

test "a position that hasn't been written yet can still be written after a conversion" {
  var table = Table(ring(6), 0.0).converted(each(Layout.all))
  expect table.set(5, 0, 2.5) succeeds
}

test "a float comes through a conversion bit for bit, even if it compares equal to the background" {
  value = each(-0.0, 0.0 / 0.0, F64.infinity())
  var table = Table(Pattern(3, [at(2, 0)]), 0.0)
  table.set(2, 0, value)
  expect table.converted(each(Layout.all)).get(2, 0).bits() == value.bits()
}

test "transposing swaps every entry's row and column" {
  before = numbered(each(chain(6), ring(6), hub(6)), each(Layout.all))
  layout = each(Layout.all)
  after = before.transposed(layout)
  expect after.layout() == layout
  for cell in cells_of(6) {
    expect after.has(cell.row, cell.column) == before.has(cell.column, cell.row)
    expect after.get(cell.row, cell.column) == before.get(cell.column, cell.row)
  }
}

test "a transposed table is priced afresh" {
  long_row = numbered(Pattern(10, [at(9, 0), at(9, 3), at(9, 5), at(9, 7), at(9, 8), at(9, 9)]))
  expect (long_row.layout(), long_row.price().slots()) == (:skyline, 33)
  expect long_row.transposed().price().slots() == 29

  // Each row of the hub's transpose reaches from the main diagonal to the last column.
  expect numbered(hub(10)).layout() == :skyline
  expect numbered(hub(10)).transposed().layout() == :diagonals
}

test "a skyline's padding doesn't become whole columns when it's transposed" {
  table = numbered(ring(30), :skyline)
  expect table.transposed(:skyline).price() == table.price()
}
