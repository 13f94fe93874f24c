// What a prepared system takes. test/large_systems.stet has the tables of a million rows.
import banded { Layout, Pattern, System, Table }
import ./samples { at }
import ./systems { assembled, beam, is_within, ring_of, short_chain, table_of }

test "slots count six for each row, four more, and two for each cell that's kept" {
  layout = each(Layout.all)
  expect System.prepare(table_of([], layout)).slots() == 4
  expect System.prepare(short_chain(layout), [0, 1, 2]).slots() == 6 * 3 + 4

  // The table has seven entries, and its factors have four cells besides their pivots.
  expect System.prepare(short_chain(layout)).slots() == 6 * 3 + 4 + 2 * (7 + 4)
}

test "even a table of no rows needs a limit of 4" {
  table = table_of([], each(Layout.all))
  expect System.prepare(table, limit: 4) succeeds
  expect System.prepare(table, limit: each(3, 0)) fails :over_limit
}

test "a table that's renumbered takes one more slot for each row" {
  // Besides its main diagonal, this has just a far corner, which its factors keep as one cell.
  parts = List.filled_by(100, row => (at(row, row), 2.0)) + [(at(0, 99), 1.0)]
  expect System.prepare(assembled<F64>(100, parts)).slots() == 7 * 100 + 4 + 2 * (101 + 1)
}

test "a ring's slots grow with its rows, however they're exchanged" {
  size = each(100, 10_000)
  (left, middle, right) =
    each((-1.0, 2.001, -1.0), (1.0, 0.3, 1.0), (1.0, 1e-9, -1.0), (3.0, 1.0, 0.5))
  table = ring_of<F64>(size, left, middle, right)
  system = System.prepare(table, limit: 24 * size)
  expect system.solve(table.multiply(List.filled_by(size, i => F64(i % 7))), 1e-6) succeeds
}

test "a beam's slots grow with its rows" {
  table = beam(each(100, 10_000))
  expect System.prepare(table, [0, 1]).slots() <= 30 * table.size()
}

test "a table with more rows than its limit could hold is refused" {
  expect System.prepare(Table(Pattern(1 << 20, []), 0.0), limit: 1000) fails :over_limit
}

test "a grid of F32s doesn't keep cells that have faded past what an F32 could hold" {
  width = 100
  unit = each(1.0, 1e-30, 1e30)
  var parts = List.filled_by(width * width, row => (at(row, row), 1000.0 * unit))
  for row in 0..width * width {
    for other in [row - width, row - 1] {
      if other < 0 or (other == row - 1 and row % width == 0) { continue }
      parts += [(at(row, other), -unit), (at(other, row), -unit)]
    }
  }

  // With every cell that fills in, it would take 400 slots for each row.
  table = assembled<F32>(width * width, parts)
  system = System.prepare(table, limit: 140 * table.size())
  loads = table.multiply(List.filled(table.size(), F32(1)))
  expect is_within(system.solve(loads, F32(1e-3 * unit)), List.filled(table.size(), 1.0), 1e-6)
}
