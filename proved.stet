// Laws about several calls. This file is only here for its proofs, and users can't import it.
import ./proofs/adding { is_order_free, is_zero }
import ./banded { Entry, Layout, Pattern, Position, System, Table }
import ./position { are_inside }
import ./shapes/shape { Shape }

pub fn convert_and_back(table: Table<F64>, layout: Layout) -> Table<F64> {
  claim if succeeds { result.layout() == table.layout() }
  claim if succeeds {
    every at: Position { result.agrees(table, at) }
  }

  table.converted(layout).converted(table.layout())
}

pub fn transpose_twice(table: Table<F64>, layout: Layout?) -> Table<F64> {
  claim if succeeds {
    every at: Position { result.agrees(table, at) }
  }

  table.transposed(layout).transposed()
}

// Whether a write is accepted, widens the table or is refused, no other cell reads differently.
pub fn write_then_read(
  edit table: Table<F64>,
  target: Position,
  other: Position,
  may_widen: Bool,
) -> F64 {
  require target != other
  claim identical(result, (old table).get(other.row, other.column))

  if may_widen {
    table.set_widening(target.row, target.column, 1.0) catch _ {}
  } else {
    table.set(target.row, target.column, 1.0) catch _ {}
  }

  table.get(other.row, other.column)
}

// A whole walk gives each entry of its column once, in order, and nothing else.
pub fn walk_column(table: Table<F64>, column: Int) -> List<Entry<F64>> {
  claim never panics
  claim terminates
  claim every entry in result {
    entry.column == column and table.holds(Position { row: entry.row, column }, entry.value)
  }

  claim every i in 1..result.size { result[i - 1].row < result[i].row }
  claim every row: Int {
    if table.has(row, column) {
      any entry in result { entry.row == row }
    }
  }

  var walk = table.column(column), entries = List<Entry<F64>>()
  while walk.next() is some(entry) {
    invariant every seen in entries {
      seen.row < walk.place()
        and seen.column == column
        and table.holds(Position { row: seen.row, column }, seen.value)
    }

    invariant every row in 0..walk.place() {
      if table.has(row, column) {
        any seen in entries { seen.row == row }
      }
    }

    decreases table.size() - walk.place()

    entries.push(entry)
  }

  entries
}

// By README.md's prices, nothing is saved by choosing another layout, or by storing more cells.
pub fn no_shape_is_cheaper(pattern: Pattern, more: [Position], layout: Layout) -> Bool {
  claim succeeds == are_inside(pattern.size, more)
  claim if succeeds {
    result
      and pattern.cheapest().slots(pattern.size, pattern.positions)
        <= layout.slots(pattern.size, pattern.positions + more)
  }

  chosen = Shape.cheapest(pattern.size, pattern.positions)
  other = Shape.covering(layout, pattern.size, pattern.plus(more).positions)
  chosen.price().slots() <= other.price().slots()
}

// A generic function is only proved for the types that it's called with, so this makes the calls
// that nothing above makes for a table of F64.
pub fn build_and_read(
  pattern: Pattern,
  background: F64,
  layout: Layout?,
  at: Position,
  vector: [F64],
) {
  claim never panics
  claim terminates

  table = Table(pattern, background, layout)
  _ = table.price()
  _ = table.has(at.row, at.column)
  _ = table.row(at.row)
  _ = table.entries_by_column()
  _ = table.multiply(vector)
}

// A table of zeros times finite items meets the condition in `multiply`'s claim.
pub proof fn zero_times_finite(background: F64, item: F64) {
  require background == 0.0, item.is_finite()
  claim background * item == 0.0
}

// With Ints that wrap, each row of a product is the exact sum of its cells times their items, as
// long as that fits, whatever the background is. This also shows that some arithmetic meets the
// conditions in `multiply_with`'s claim.
pub fn multiply_ints(table: Table<Int>, vector: [Int]) -> List<Int> {
  claim never panics
  claim terminates
  claim succeeds == (vector.size == table.size())
  claim if succeeds {
    result.size == table.size()
      and every row, sum in result { sum == Int.wrap(exact_row(table, row, vector.size, vector)) }
  } by {
    prove every row in 0..table.size() {
      table.row_sum(:all, row, vector.size, vector, 0, wrapping_add, wrapping_times)
        == Int.wrap(exact_row(table, row, vector.size, vector))
    } by {
      wraps_once(table, row, vector.size, vector)
    }
  }

  // These are the conditions that `multiply_with` puts on its arithmetic.
  prove is_order_free(wrapping_add) and is_zero(0, wrapping_add)
  table.multiply_with(vector, 0, wrapping_add, wrapping_times)
}

fn wrapping_add(a: Int, b: Int) -> Int { a +% b }

fn wrapping_times(a: Int, b: Int) -> Int { a *% b }

spec fn exact_row(table: Table<Int>, row: Int, end: Int, vector: [Int]) -> Int {
  require end <= vector.size

  range_list(0, end).sum(column => table.get(row, column) * vector[column])
}

proof fn wraps_once(table: Table<Int>, row: Int, end: Int, vector: [Int]) {
  require 0 <= end <= vector.size
  claim table.row_sum(:all, row, end, vector, 0, wrapping_add, wrapping_times)
    == Int.wrap(exact_row(table, row, end, vector))
  decreases end

  if end > 0 { wraps_once(table, row, end - 1, vector) }
}

// Any answer is finite, keeps the held values, and gives back each free row's load within the
// tolerance when the table multiplies it, whatever the cutoff is.
fn prepare_and_solve<T: Float + Ordered>(
  table: Table<T>,
  held: [Int],
  limit: Int,
  given: [T],
  tolerance: T,
  cutoff: T,
) -> List<T> {
  claim if succeeds {
    result.size == table.size()
      and given.size == table.size()
      and (every unknown in result { unknown.is_finite() })
      and (every row in held { identical(result[row], given[row]) })
      and table.multiply(result) returns product
      and every row, load in given { held.has(row) or (load - product[row]).abs() <= tolerance }
  }

  system = System.prepare(table, held, limit)
  answer = system.solve(given, tolerance, cutoff)
  proof system.multiplies_as(table, held, answer)
  answer
}

// A cutoff turns the free unknowns that are under it into 0, and leaves every other exactly as it
// is without one. The tolerances may differ, so this covers an answer that only fits with its
// zeros.
fn solve_both_ways<T: Float + Ordered>(
  table: Table<T>,
  held: [Int],
  given: [T],
  tolerance: T,
  other_tolerance: T,
  cutoff: T,
) -> (List<T>, List<T>) {
  claim if succeeds {
    (cut, uncut) = result
    cut.size == table.size() and uncut.size == table.size() and every row, unknown in uncut {
      identical(cut[row], if held.has(row) or unknown.abs() >= cutoff { unknown } else { T(0) })
    }
  }

  system = System.prepare(table, held)
  (system.solve(given, tolerance, cutoff), system.solve(given, other_tolerance))
}

// The two laws above are generic, so they're only proved for the types that they're called with.
// This and `solve_f32` are just here to call them, and so `prepare` and `solve`, for each float.
pub fn solve_f64(
  table: Table<F64>,
  held: [Int],
  limit: Int,
  given: [F64],
  tolerance: F64,
  other_tolerance: F64,
  cutoff: F64,
) {
  _ = prepare_and_solve(table, held, limit, given, tolerance, cutoff)
  _ = solve_both_ways(table, held, given, tolerance, other_tolerance, cutoff)
}

pub fn solve_f32(
  table: Table<F32>,
  held: [Int],
  limit: Int,
  given: [F32],
  tolerance: F32,
  other_tolerance: F32,
  cutoff: F32,
) {
  _ = prepare_and_solve(table, held, limit, given, tolerance, cutoff)
  _ = solve_both_ways(table, held, given, tolerance, other_tolerance, cutoff)
}
