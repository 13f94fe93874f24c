import banded { Layout, Pattern, Table }
import ./samples { at, cells_of, chain, hub, ring }

test "a table takes the cheapest layout, unless one is named" {
  expect [chain(10), ring(10), hub(10)].map(pattern => Table(pattern, 0).layout()) == Layout.all

  layout = each(Layout.all)
  table = Table(ring(10), 0, layout)
  expect (table.size(), table.layout(), table.price()) == (10, layout, ring(10).price(layout))
}

test "each entry keeps its own value, and every other cell is the background" {
  pattern = each(chain(6), ring(6), hub(6))
  var table = Table(pattern, "-", each(Layout.all))
  for cell in pattern.positions { table.set(cell.row, cell.column, "{cell}") }
  for cell in cells_of(6) {
    is_entry = pattern.positions.has(cell)
    expect table.has(cell.row, cell.column) == is_entry
    expect table.get(cell.row, cell.column) == if is_entry { "{cell}" } else { "-" }
  }
}

test "a write outside the stored shape is refused" {
  var table = Table(chain(4), 7, each(Layout.all))
  expect table.set(0, 2, 1) fails :outside_shape(at(0, 2))
  expect not table.stores(0, 2)
  expect cells_of(4).all(cell => table.get(cell.row, cell.column) == 7)
}

test "past the table's edge, a read gives the background and a write is refused" {
  var table = Table(chain(4), 7, each(Layout.all))

  // The band has a slot for each of the first two, where it overhangs the table.
  (row, column) = each((0, -1), (3, 4), (4, 3), (-1, 0), (Int.min_value(), Int.max_value()))
  expect table.set(row, column, 1) fails :outside_table(at(row, column))
  expect table.get(row, column) == 7 and not table.has(row, column)
}

test "writing to padding makes it an entry" {
  var table = Table(Pattern(3, [at(0, 0), at(0, 2), at(1, 2)]), 0, each(Layout.all))
  expect table.stores(0, 1) and not table.has(0, 1)
  table.set(0, 1, 0)
  expect table.has(0, 1)
}

test "a layout that no list could hold is refused" {
  size = 1 << 24
  corners = Pattern(size, [at(0, size - 1), at(size - 1, 0)])
  expect Table(corners, 0, :band) fails :too_large(size * (2 * size - 1))
}

test "the largest table takes little memory if its layout does" {
  size = 1 << 31
  var table = Table(Pattern(size, [at(size - 1, 0)]), 0)
  table.set(size - 1, 0, 5)
  expect (table.get(size - 1, 0), table.get(0, size - 1), table.price().slots()) == (5, 0, 3)
}
