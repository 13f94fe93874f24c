// Tables of floats that the tests of solving use.
import banded { Layout, Pattern, Position, SolveProblem, System, Table }
import ./samples { at, cells_of }

// A 0 isn't an entry.
pub fn table_in<T: Float + Ordered>(rows: [List<F64>], layout: Layout? = none) -> Table<T> {
  parts = cells_of(rows.size).map(cell => (cell, rows[cell.row][cell.column]))
  assembled(rows.size, parts.filter(part => part.1 != 0.0), layout)
}

pub fn table_of(rows: [List<F64>], layout: Layout? = none) -> Table<F64> { table_in(rows, layout) }

pub fn short_chain(layout: Layout) -> Table<F64> {
  table_of([[2.0, -1.0, 0.0], [-1.0, 2.0, -1.0], [0.0, -1.0, 2.0]], layout)
}

// The parts of `count` elements that are joined end to end. An element's first half of unknowns are
// those of its left node, and the rest are its right node's, which the next element shares.
pub fn end_to_end(element: [List<F64>], count: Int) -> List<(Position, F64)> {
  var parts = List<(Position, F64)>()
  cells = cells_of(element.size)
  for e in 0..count {
    first = e * element.size / 2
    for cell in cells {
      parts.push((at(first + cell.row, first + cell.column), element[cell.row][cell.column]))
    }
  }

  parts
}

// Each node has two unknowns, its deflection and its slope.
pub fn beam_element(length: F64) -> List<List<F64>> {
  (side, square) = (6.0 * length, length * length)
  [
    [12.0, side, -12.0, side],
    [side, 4.0 * square, -side, 2.0 * square],
    [-12.0, -side, 12.0, -side],
    [side, 2.0 * square, -side, 4.0 * square],
  ]
}

pub fn beam(elements: Int, layout: Layout? = none) -> Table<F64> {
  assembled(2 * elements + 2, end_to_end(beam_element(1.0), elements), layout)
}

pub fn bits_of(items: [F64]) -> List<u64> { items.map(item => item.bits()) }

pub fn refusal(
  system: System<F64>,
  given: [F64],
  tolerance: F64,
  cutoff: F64 = 0.0,
) -> SolveProblem? {
  _ = system.solve(given, tolerance, cutoff) catch problem { return problem }
  none
}

// Each row has `middle` on the main diagonal, and `left` and `right` beside it, which wrap around.
pub fn ring_of<T: Float + Ordered>(size: Int, left: F64, middle: F64, right: F64) -> Table<T> {
  parts = List.filled_by(3 * size, n => {
    (at(n / 3, (n / 3 + n % 3 - 1).floor_mod(size)), [left, middle, right][n % 3])
  })

  assembled(size, parts)
}

// Adds each value into its cell. A cell may be given more than once.
pub fn assembled<T: Float + Ordered>(
  size: Int,
  parts: [(Position, F64)],
  layout: Layout? = none,
) -> Table<T> {
  var table = Table(Pattern(size, parts.map(part => part.0)), T(0), layout)
  for (cell, value) in parts {
    table.set(cell.row, cell.column, table.get(cell.row, cell.column) + T(value))
  }

  table
}

pub fn is_within<T: Float + Ordered>(answer: [T], expected: [F64], gap: F64) -> Bool {
  answer.size == expected.size
    and List.filled_by(answer.size, i => (F64(answer[i]) - expected[i]).abs()).all(d => d <= gap)
}
