import random

fn factors_of(rows: [List<F64>]) -> Factors {
  var columns = CellLists<F64>()
  for column in 0..rows.size {
    cells =
      List.filled_by(rows.size, row => Cell { index: Coordinate(row), value: rows[row][column] })
    columns.push(cells.filter(cell => cell.value != 0.0))
  }

  Factors(columns, List.filled(rows.size, false), Order.as_numbered(), Int.max_value(), 0.0)
}

test "rows are exchanged for a zero or a tiny pivot" {
  expect factors_of([[0.0, 2.0], [4.0, 0.0]]).solve([6.0, 4.0]) == [1.0, 3.0]
  expect factors_of([[1e-20, 1.0], [1.0, 1.0]]).solve([1.0, 2.0]) == [1.0, 1.0]
}

test "a column that cancels has no pivot" {
  expect factors_of([[1.0, 1.0], [1.0, 1.0]]) fails :undetermined(1)
}

// The most that a row's entry exceeds all the others in its column by, if that's over 1,000 times.
// It leaves out the column `except`.
fn towering(rows: [List<F64>], row: Int, except: Int) -> F64 {
  var most = 1.0
  for column in 0..rows.size {
    others = List.filled_by(rows.size, r => if r == row { 0.0 } else { rows[r][column].abs() })
    factor = rows[row][column].abs() / (others.max() else never)
    if column != except and factor > 1000.0 { most = max(most, factor) }
  }

  most
}

// Textbook elimination on every cell, or none if it finds no pivot. The rows that are left stay in
// their order, so a tie goes to the one that came first.
fn eliminate(take rows: List<List<F64>>, take loads: List<F64>) -> List<F64>? {
  size = rows.size
  table = rows
  var origins = List.filled_by(size, row => row)
  for k in 0..size {
    merits = List.filled_by(size, row => {
      (rows[row][k].abs() / towering(table, origins[row], k), rows[row][k].abs())
    })

    var best = k
    for row in k..size {
      if merits[row] > merits[best] { best = row }
    }

    if rows[best][k] == 0.0 { return none }
    for row in reverse k..best {
      rows.swap(row, row + 1)
      loads.swap(row, row + 1)
      origins.swap(row, row + 1)
    }

    for row in k + 1..size {
      multiple = rows[row][k] / rows[k][k]
      for column in k..size { rows[row][column] -= multiple * rows[k][column] }
      loads[row] -= multiple * loads[k]
    }
  }

  for row in reverse 0..size {
    for column in reverse row + 1..size { loads[row] -= rows[row][column] * loads[column] }
    loads[row] /= rows[row][row]
  }

  loads
}

type Rows = Int where 0 <= it <= 24
type Percent = Int where 0 <= it <= 100

test "it rounds just as elimination on the full table does" (
  size: Rows,
  filled: Percent,
  seed: u16,
) {
  var rng = random.new(Int(seed))
  rows = List.filled_by(size, _ => {
    unit = if rng.below(8) == 0 { 1e6 } else { 1.0 }
    List.filled_by(size, _ => if rng.below(100) < filled {
      unit * F64(rng.below(9) - 4) / 3.0
    } else {
      0.0
    })
  })

  loads = List.filled_by(size, _ => rng.float() - 0.5)
  if eliminate(rows, loads) is some(expected) {
    expect factors_of(rows).solve(loads) == expected
  } else {
    expect factors_of(rows) fails :undetermined(_)
  }
}
