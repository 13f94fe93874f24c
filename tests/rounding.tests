// Tables at the edges of what floats can tell.
import banded { System }
import random
import ./systems { is_within, table_in, table_of }

test "a table is solved however tiny or huge all of its numbers are" {
  unit = 1.0.ldexp(each(-1074, -1060, -1000, -600, 0, 600, 1000, 1021))

  // The second pivot is 9.25 units, which isn't a float at either end of that range.
  rows: List<List<F64>> = [[4.0, 7.0, 0.0], [-3.0, 4.0, 1.0], [0.0, 0.0, 1.0]]
  table = table_of(rows.map(row => row.map(value => value * unit)))
  is_held = each(false, true)
  system = System.prepare(table, if is_held { [2] } else { [] })
  given = [-3.0 * unit, -4.0 * unit, if is_held { 3.0 } else { 3.0 * unit }]
  expect is_within(system.solve(given, 1e-9 * unit), [1.0, -1.0, 3.0], 1e-9)
}

test "a pivot that's smaller than any float isn't taken for zero" {
  unit = 5e-324
  table = table_of([[3.0 * unit, 2.0 * unit], [2.0 * unit, unit]])
  expect is_within(System.prepare(table).solve([unit, unit], 0.0), [1.0, -1.0], 1e-9)
}

test "tiny and huge F32s are solved too" {
  unit = 1.0.ldexp(each(-149, 127))
  table = table_in<F32>([[unit, unit], [-unit, unit]])
  expect System.prepare(table).solve([F32(unit), F32(-unit)], 0.0) == [1.0, 0.0]
}

test "a table may mix tiny and huge numbers" {
  table = table_of([[1e308, 0.0], [0.0, 5e-324]])
  expect System.prepare(table).solve([1e308, 5e-324], 0.0) == [1.0, 1.0]
}

test "rounding can hide that a table is singular, and then only the tolerance tells" {
  // In floats, 49 times 1/49 is just under 1.
  system = System.prepare(table_of([[49.0, 49.0], [1.0, 1.0]]))
  expect system.solve([49.0, 1.0], 1e-9) succeeds
  expect system.solve([49.0, 2.0], 1e-9) fails :misfit(_)
}

test "the unknown that's named is undetermined, even if rounding gave it a pivot" {
  // The first two rows determine unknown 2, but rounding uses up the second on unknown 1.
  table = table_of([[49.0, 49.0, 0.0], [1.0, 1.0, 1.0], [0.0, 0.0, 0.0]])
  expect System.prepare(table) fails :undetermined(0 | 1)
}

// Returns how many of the rows are independent, exactly, by Bareiss's method.
fn rank(take rows: List<List<Int>>) -> Int {
  var found = 0, divisor = 1
  for column in 0..rows.size {
    row = rows[found..].find_where(cells => cells[column] != 0) else continue
    rows.swap(found, found + row)
    pivot = rows[found]
    for below in found + 1..rows.size {
      cells = rows[below]
      rows[below] = List.filled_by(
        rows.size,
        i => (cells[i] * pivot[column] - cells[column] * pivot[i]) / divisor,
      )
    }

    divisor = pivot[column]
    found += 1
  }

  found
}

test "the unknown that's named is undetermined in exact arithmetic, in any units" (seed: u16) {
  var rng = random.new(Int(seed))
  for _ in 0..200 {
    size = 2 + rng.below(6)
    var rows = List.filled_by(size, _ => List.filled_by(size, _ => if rng.below(5) < 2 {
      rng.below(15) - 7
    } else {
      0
    }))

    // A row that nearly repeats another leaves rounding errors where there should be zeros.
    if rng.below(2) == 0 {
      repeated = rows[rng.below(size)].map(n => 3 * n + if rng.below(5) == 0 { 1 } else { 0 })
      rows[rng.below(size)] = repeated
    }

    units = List.filled_by(size, _ => 1.0.ldexp(100 * rng.below(3)))
    var row_units = List.filled(size, 1.0)
    row_units[rng.below(size)] = 1.0.ldexp([0, 0, 60, 200][rng.below(4)])
    table = table_of(List.filled_by(size, r => {
      List.filled_by(size, c => F64(rows[r][c]) * row_units[r] * units[c])
    }))

    _ = System.prepare(table) catch problem {
      :undetermined(named) = problem else fail problem

      // An unknown is undetermined just when the other columns can make up for its own.
      others = rows.map(row => List.filled_by(size, i => if i == named { 0 } else { row[i] }))
      expect rank(others) == rank(rows)
    }
  }
}
