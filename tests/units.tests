// Tables whose rows or unknowns are in very different units.
import banded { Layout, System }
import random
import ./samples { at }
import ./systems { assembled, end_to_end, is_within, table_in, table_of }

test "one row in much larger units doesn't make a table look singular" {
  layout = each(Layout.all)
  wide = table_of([[2.0, 1e17, 1e17], [1.0, 1.0, 0.0], [1.0, 0.0, 1.0]], layout)
  expect is_within(System.prepare(wide).solve([2e17, 2.0, 2.0], 1000.0), [1.0, 1.0, 1.0], 1e-9)

  narrow = table_in<F32>([[2.0, 1e8, 1e8], [1.0, 1.0, 0.0], [1.0, 0.0, 1.0]], layout)
  answer = System.prepare(narrow).solve([F32(2e8), 2.0, 2.0], 1000.0)
  expect is_within(answer, [1.0, 1.0, 1.0], 1e-6)
}

test "one row in much larger units doesn't swamp another" {
  table = table_of([[2.0, 2e20], [1.0, 1.0]], each(Layout.all))
  expect is_within(System.prepare(table).solve([2e20, 2.0], 1e5), [1.0, 1.0], 1e-9)
}

test "several rows may be in much larger units, if they keep to columns of their own" {
  table = table_of(
    [[2.0, 2e20, 0.0, 0.0], [1.0, 1.0, 0.0, 0.0], [0.0, 0.0, 2.0, 2e20], [0.0, 0.0, 1.0, 1.0]],
    each(Layout.all),
  )
  answer = System.prepare(table).solve([2e20, 2.0, 2e20, 2.0], 1e5)
  expect is_within(answer, [1.0, 1.0, 1.0, 1.0], 1e-9)
}

// Rows that are far from singular, since each has one entry that outweighs the rest, in a column of
// its own. The rest are ordinary, or as tiny as 1e-20.
fn sound_rows(edit rng: random.Rng) -> List<List<F64>> {
  size = 2 + rng.below(8)
  var rows = List.filled_by(size, row => List.filled_by(size, column => {
    ordinary = F64(rng.below(15) - 7) / 7.0
    if column == row { 10.0 } else { [0.0, ordinary, 10.0.pow(-20.0 * rng.float())][rng.below(3)] }
  }))

  rng.shuffle(edit rows)
  rows
}

// Makes loads from a known answer, and expects it back to within 1e-11 of each unknown's unit.
fn check_solves(rows: [List<F64>], row_units: [F64], unknown_units: [F64]) {
  table = table_of(List.filled_by(rows.size, r => {
    List.filled_by(rows.size, c => rows[r][c] * row_units[r] / unknown_units[c])
  }))

  expected = List.filled_by(rows.size, i => 1.0 + F64(i) / 7.0)
  loads = table.multiply(List.filled_by(rows.size, i => expected[i] * unknown_units[i]))
  answer = System.prepare(table).solve(loads, F64.infinity())
  expect is_within(List.filled_by(rows.size, i => answer[i] / unknown_units[i]), expected, 1e-11)
}

fn any_unit(edit rng: random.Rng) -> F64 { 10.0.powi(rng.below(61) - 30) }

test "a sound table is solved however large one row's units are" (seed: u16) {
  var rng = random.new(Int(seed))
  are_unknowns_mixed = each(false, true)
  for _ in 0..20 {
    rows = sound_rows(edit rng)
    var row_units = rows.map(_ => 1.0)
    row_units[rng.below(rows.size)] = 10.0.powi(rng.below(40))
    unknown_units = rows.map(_ => if are_unknowns_mixed { any_unit(edit rng) } else { 1.0 })
    check_solves(rows, row_units, unknown_units)
  }
}

test "a sound table is solved whatever units its unknowns are in" (seed: u16) {
  var rng = random.new(Int(seed))
  for _ in 0..20 {
    rows = sound_rows(edit rng)
    check_solves(rows, rows.map(_ => 1.0), rows.map(_ => any_unit(edit rng)))
  }
}

test "a tiny entry isn't made a pivot just because its row lacks an unknown in other units" {
  rows: List<List<F64>> = [[1e-20, 1.0, 0.0], [1.0, 1.0, 1.0], [0.0, 1.0, 3.0]]
  check_solves(rows, [1.0, 1.0, 1.0], [1.0, 1.0, each(1e-30, 1e-10, 1e30)])
}

test "a steel beam in newtons and millimeters bends" {
  element: List<List<F64>> = [
    [2.4e5, 1.2e8, -2.4e5, 1.2e8],
    [1.2e8, 8e10, -1.2e8, 4e10],
    [-2.4e5, -1.2e8, 2.4e5, -1.2e8],
    [1.2e8, 4e10, -1.2e8, 8e10],
  ]

  system = System.prepare(assembled<F64>(22, end_to_end(element, 10), each(Layout.all)), [0, 1])
  answer = system.solve(List.filled_by(22, row => if row == 20 { -6000.0 } else { 0.0 }), 0.001)
  expect is_within(answer[20..], [-100.0, -0.015], 1e-7)
}

test "a queue's full row doesn't fill in, whatever units its rates are in" {
  (arrivals, services) = each((4.0, 3.0), (4e9, 3e9), (4e5, 3.0))
  size = 2000

  // Its chances balance in every row but the last, which adds them up.
  var parts = List.filled_by(size, column => (at(size - 1, column), 1.0))
  for row in 0..size - 1 {
    parts += [(at(row, row), -arrivals), (at(row, row + 1), services)]
    if row > 0 {
      parts += [(at(row, row - 1), arrivals), (at(row, row), -services)]
    }
  }

  expect System.prepare(assembled<F64>(size, parts), limit: 24 * size) succeeds
}
