// Products of tables that span several blocks of rows, and many levels of the background's sums.
import banded { Layout, Pattern, Table }
import random
import ./samples { ragged }

// Each entry is a whole number from -8 to 8, so that sums of them are exact in any order.
fn whole_numbers(pattern: Pattern, background: F64, layout: Layout) -> Table<F64> {
  var table = Table(pattern, background, layout)
  for n, cell in pattern.positions { table.set(cell.row, cell.column, F64(n % 17 - 8)) }
  table
}

// Multiplies whole numbers without visiting every cell: a table that's all background, corrected at
// each entry.
fn exact_product(pattern: Pattern, table: Table<F64>, vector: [F64]) -> List<F64> {
  var sums = List.filled(vector.size, table.background * vector.sum())
  for cell in pattern.positions {
    sums[cell.row] += (table.get(cell.row, cell.column) - table.background) * vector[cell.column]
  }

  sums
}

fn zeros_but(size: Int, column: Int, item: F64) -> List<F64> {
  List.filled_by(size, i => if i == column { item } else { 0.0 })
}

type Rows = Int where 1 <= it <= 2500
type Reach = Int where 0 <= it <= 40

test "the background counts wherever the vector's few items are" (
  size: Rows,
  reach: Reach,
  layout: Layout,
  background: i8,
  seed: u16,
) {
  pattern = ragged(size, reach, seed)
  table = whole_numbers(pattern, F64(background), layout)
  var rng = random.new(Int(seed)), vector = List.filled(size, 0.0)
  for _ in 0..=rng.below(3) { vector[rng.below(size)] = F64(rng.below(200) - 100) }
  expect table.multiply(vector) == exact_product(pattern, table, vector)
}

test "the background counts in a table whose rows don't fit in 16 bits" {
  size = 70_000
  pattern = ragged(size, 4, 2)
  table = whole_numbers(pattern, 3.0, each(Layout.all))
  for vector in [zeros_but(size, size - 1, 5.0), List.filled_by(size, i => F64(i + 1))] {
    expect table.multiply(vector) == exact_product(pattern, table, vector)
  }
}

test "an infinite or NaN item reaches every row, wherever it is" {
  size = 2100
  table = whole_numbers(ragged(size, 6, 3), each(0.0, -2.0), each(Layout.all))
  item = each(F64.infinity(), 0.0 / 0.0)
  for column in [0, 8, 255, 1024, 2047, size - 1] {
    product = table.multiply(zeros_but(size, column, item))
    expect product.size == size
    for row, sum in product {
      expected = table.get(row, column) * item
      expect if expected.is_nan() { sum.is_nan() } else { sum == expected }
    }
  }
}

test "on a zero background, long rows round as they would from left to right" {
  size = 2100
  pattern = ragged(size, 30, 4).plus(ragged(size, 30, 5).positions + ragged(size, 30, 6).positions)
  var table = Table(pattern, 0.0, each(Layout.all))
  for n, cell in pattern.positions {
    table.set(cell.row, cell.column, 1.0 / F64(3 + n % 97) - 0.2)
  }

  vector = List.filled_by(size, i => (-7.3).powi(i % 11))
  for row, sum in table.multiply(vector) {
    var expected = 0.0
    for column in max(row - 30, 0)..min(row + 31, size) {
      expected += table.get(row, column) * vector[column]
    }

    expect sum.bits() == expected.bits()
  }
}
