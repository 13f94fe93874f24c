// Tables at the edges of what floats can tell.
import banded { System }
import ./systems { is_within, table_in, table_of }

test "a table is solved however tiny or huge all of its numbers are" {
  unit = 1.0.ldexp(each(-1074, -1060, -1000, -600, 0, 600, 1000, 1021))

  // The second pivot is 9.25 units, which isn't a float at either end of that range.
  rows: List<List<F64>> = [[4.0, 7.0, 0.0], [-3.0, 4.0, 1.0], [0.0, 0.0, 1.0]]
  table = table_of(rows.map(row => row.map(value => value * unit)))
  is_held = each(false, true)
  system = System.prepare(table, if is_held { [2] } else { [] })
  given = [-3.0 * unit, -4.0 * unit, if is_held { 3.0 } else { 3.0 * unit }]
  expect is_within(system.solve(given, 1e-9 * unit), [1.0, -1.0, 3.0], 1e-9)
}

test "a pivot that's smaller than any float isn't taken for zero" {
  unit = 5e-324
  table = table_of([[3.0 * unit, 2.0 * unit], [2.0 * unit, unit]])
  expect is_within(System.prepare(table).solve([unit, unit], 0.0), [1.0, -1.0], 1e-9)
}

test "tiny and huge F32s are solved too" {
  unit = 1.0.ldexp(each(-149, 127))
  table = table_in<F32>([[unit, unit], [-unit, unit]])
  expect System.prepare(table).solve([F32(unit), F32(-unit)], 0.0) == [1.0, 0.0]
}

test "a table may mix tiny and huge numbers" {
  table = table_of([[1e308, 0.0], [0.0, 5e-324]])
  expect System.prepare(table).solve([1e308, 5e-324], 0.0) == [1.0, 1.0]
}

test "rounding can hide that a table is singular, and then only the tolerance tells" {
  // In floats, 49 times 1/49 is just under 1.
  system = System.prepare(table_of([[49.0, 49.0], [1.0, 1.0]]))
  expect system.solve([49.0, 1.0], 1e-9) succeeds
  expect system.solve([49.0, 2.0], 1e-9) fails :misfit(_)
}
