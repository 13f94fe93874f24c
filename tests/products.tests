import banded { Layout, Pattern, Table }
import ./samples { Sketch, at, chain, numbered, ring }

// Puts -1 beside the main diagonal and 2 on it.
fn springs(pattern: Pattern, background: F64, layout: Layout) -> Table<F64> {
  var table = Table(pattern, background, layout)
  for cell in pattern.positions {
    table.set(cell.row, cell.column, if cell.row == cell.column { 2.0 } else { -1.0 })
  }

  table
}

// Multiplies as a full table would, by adding up every cell of a row from left to right.
fn full_product(table: Table<F64>, vector: [F64]) -> List<F64> {
  List.filled_by(vector.size, row => {
    var sum = 0.0
    for column, item in vector { sum += table.get(row, column) * item }
    sum
  })
}

test "a chain of springs times a vector" {
  table = springs(chain(4), 0.0, each(Layout.all))
  expect table.multiply([1.0, 4.0, 9.0, 16.0]) == [-2.0, -2.0, -2.0, 23.0]
}

test "a background that isn't zero counts in every cell that isn't an entry" {
  table = springs(chain(4), 10.0, each(Layout.all))
  expect table.multiply([1.0, 4.0, 9.0, 16.0]) == [248.0, 158.0, 8.0, 73.0]
}

test "a huge item doesn't swallow the background's small ones" {
  var table = Table(Pattern(3, [at(0, 0)]), 1.0, each(Layout.all))
  table.set(0, 0, 0.0)
  expect table.multiply([1e30, 1.0, 2.0])[0] == 3.0
}

test "converting a table doesn't change its product" {
  ones = Table(Pattern(4, [at(0, 0), at(0, 2)]), 1.0, :band)
  vector = each([1e30, -1e30, 1.0, 0.0], [1e308, -1e308, 1e308, -1e308])
  expect ones.converted(each(Layout.all)).multiply(vector) == ones.multiply(vector)
}

test "an infinite item gives what a full table would, in every layout" {
  product = springs(chain(4), 0.0, each(Layout.all)).multiply([F64.infinity(), 1.0, 1.0, 1.0])
  expect product[..2] == [F64.infinity(), -F64.infinity()]
  expect product[2].is_nan() and product[3].is_nan()
}

test "a vector of the wrong length is refused" {
  length = each(0, 3, 5)
  table = springs(chain(4), 0.0, each(Layout.all))
  expect table.multiply(List.filled(length, 1.0)) fails :wrong_length(length)
}

test "on a zero background, floats round as in a full table" (sketch: Sketch, layout: Layout) {
  var table = Table(sketch.pattern(), 0.0, layout)
  for n, cell in sketch.positions() { table.set(cell.row, cell.column, 1.0 / F64(3 + n) - 0.2) }
  vector = List.filled_by(sketch.size, i => (-7.3).powi(i))
  expect table.multiply(vector).map(x => x.bits()) == full_product(table, vector).map(x => x.bits())
}

test "any background gives a full table's product" (
  sketch: Sketch,
  layout: Layout,
  background: i8,
) {
  table = springs(sketch.pattern(), F64(background), layout)
  vector = List.filled_by(sketch.size, i => F64(1 << (5 * i)))
  expect table.multiply(vector) == full_product(table, vector)
}

// Spans some 75 orders of magnitude, so a term can swallow another, but no sum overflows.
fn spread(seed: i8) -> F64 { F64(seed) / 7.0 * 0.5.powi(Int(seed) % 64 * 2) }

test "with any background, a row is off by no more than rounding its own terms allows" (
  sketch: Sketch,
  background: i8,
  cells: [i8; 5],
  items: [i8; 7],
) {
  var table = Table(sketch.pattern(), spread(background))
  for n, cell in sketch.positions() { table.set(cell.row, cell.column, spread(cells[n % 5])) }
  vector = items[..sketch.size].map(spread)
  full = full_product(table, vector)
  for row, sum in table.multiply(vector) {
    sizes = List.filled_by(sketch.size, column => (table.get(row, column) * vector[column]).abs())

    // Each addition, on each side, rounds by at most half an epsilon.
    expect (sum - full[row]).abs() <= F64(sketch.size) * F64.epsilon() * sizes.sum()
  }
}

test "floats give the same product in every layout, whatever the background" (
  sketch: Sketch,
  background: F64,
  cells: [F64; 5],
  items: [F64; 7],
) {
  var table = Table(sketch.pattern(), background)
  for n, cell in sketch.positions() { table.set(cell.row, cell.column, cells[n % 5]) }
  vector = items[..sketch.size]

  // These are compared as text, since a NaN isn't equal to itself.
  expect "{table.converted(each(Layout.all)).multiply(vector)}" == "{table.multiply(vector)}"
}

// Writes out each row's sum, with brackets that show its order and grouping.
fn formulas(table: Table<Text>) -> List<Text> {
  columns = List.filled_by(table.size(), column => column)
  table.multiply_with(columns, "0", (a, b) => "({a} + {b})", (cell, column) => "{cell}[{column}]")
}

test "every layout adds a row's terms in the same order and grouping" (sketch: Sketch) {
  var table = Table(sketch.pattern(), "background")
  for cell in sketch.positions() { table.set(cell.row, cell.column, "entry") }
  expect formulas(table.converted(each(Layout.all))) == formulas(table)
}

test "diagonals are right on each side of a block's edge" {
  size = each(1023, 1024, 1025, 2049)
  offsets = [1 - size, -1020, -1, 0, 1, 1000, size - 1]
  var table = Table(Pattern(size, offsets.map(d => at(max(0, -d), max(0, d)))), 0.0, :diagonals)
  var expected = List.filled(size, 0.0)
  for row in 0..size {
    for column in offsets.map(d => row + d).filter(c => 0 <= c < size) {
      table.set(row, column, F64(row + 2 * column + 1))
      expected[row] += F64((row + 2 * column + 1) * (column + 1))
    }
  }

  expect table.multiply(List.filled_by(size, i => F64(i + 1))) == expected
}

test "F32s multiply too" {
  var table = Table(Pattern(2, [at(0, 1)]), F32(0))
  table.set(0, 1, 1.5)
  expect table.multiply([F32(3), 4.0]) == [6.0, 0.0]
}

test "a caller's arithmetic can find shortest paths" {
  far = F64.infinity()
  var roads = Table(ring(4), far, each(Layout.all))
  for cell in ring(4).positions {
    roads.set(cell.row, cell.column, F64((cell.row - cell.column).abs()))
  }

  distances = roads.multiply_with([0.0, far, far, far], far, (a, b) => min(a, b), (a, b) => a + b)
  expect distances == [0.0, 1.0, far, 3.0]
}

data Overflow {}

fn checked_product(table: Table<Int>, vector: [Int]) -> List<Int> {
  table.multiply_with(
    vector,
    0,
    (a, b) => a.checked_add(b) else fail Overflow {},
    (a, b) => a.checked_mul(b) else fail Overflow {},
  )
}

test "a failure in a caller's arithmetic reaches the caller" {
  table = numbered(chain(3), each(Layout.all))
  expect checked_product(table, [1, 0, 2]) == [100, 334, 244]
  expect checked_product(table, [1, Int.max_value(), 2]) fails Overflow {}
}

test "a failure reaches the caller when the background counts too" {
  var table = Table(Pattern(4, [at(0, 0)]), 2, each(Layout.all))
  table.set(0, 0, 9)
  expect checked_product(table, [1, 2, 3, 4]) == [27, 20, 20, 20]

  // These overflow in an entry's term, the background's term, two of those, and a whole row.
  fifth = Int.max_value() / 5
  vector =
    each([fifth, 0, 0, 0], [0, 1, 0, 3 * fifth], [0, 0, 2 * fifth, fifth], [0, fifth, 0, 2 * fifth])
  expect checked_product(table, vector) fails Overflow {}
}
