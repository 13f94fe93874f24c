// A table that's been prepared, so that it can be solved for many sets of loads.
part proofs/solving

import ./cell_lists { Cell, CellLists, list_slots, slots_per_cell }
import ./factors { Factors }
import ./order { Order }
import ./position { Position, Side }
import ./problem { Misfit, PrepareProblem, SolveProblem }
import ./scale { Scale }
import ./storage { Table }

pub type System<T: Float + Ordered> {
  is_held: List<Bool>,
  rows: CellLists<T>,  // The table's free rows, to check each answer against. A held row is empty.
  scale: Scale,        // The factors are those of the table at this scale.
  factors: Factors,
}
  claim @rows.size() == @is_held.size and @rows.is_within(@is_held.size)
  claim @factors.size() == @is_held.size and @factors.is_within(@is_held.size)

// Prepares a table for solving. `held` lists the unknowns whose values will be given, in any order,
// and they may repeat. Later changes to the table don't affect the system.
// One that needs more slots than `limit` is refused before it takes much more memory than that.
pub fn System.prepare(table: Table<T>, held: [Int] = [], limit: Int = Int.max_value()) -> System<T>
    fails PrepareProblem {
  claim never panics
  claim terminates
  claim if succeeds { result.is_for(table, held) and result.slots() <= limit }

  check_input(table, held)

  // This comes before anything is made for each row, which may be too much already.
  max_cells = max_cells_within(limit, table.size())

  var is_held = List.filled(table.size(), false)
  for unknown in held { is_held[unknown] = true }
  rows = free_rows(table, is_held, max_cells)
  scale = Scale(rows.cells)
  room = limit - slots_besides_factors(table.size(), rows.cells.size)
  factors = factors_for(rows, is_held, scale, room)
  System { is_held, rows, scale, factors }
}

// Refuses a background that isn't zero, a held unknown outside the table or an entry that isn't
// finite, in that order.
fn check_input<T: Float + Ordered>(table: Table<T>, held: [Int]) fails PrepareProblem {
  claim if succeeds {
    table.background == T(0) and every unknown in held { 0 <= unknown < table.size() }
  }

  if table.background != T(0) { fail :background_not_zero }
  for unknown in held {
    if not 0 <= unknown < table.size() { fail :held_outside_table(unknown) }
  }

  for row in 0..table.size() {
    var walk = table.row(row)
    while walk.next() is some(entry) {
      decreases table.size() - walk.place()

      if not entry.value.is_finite() {
        fail :entry_not_finite(Position { row, column: entry.column })
      }
    }
  }
}

// Eliminates the free rows at this scale, in no more slots than `room`.
fn factors_for<T: Float + Ordered>(
  rows: CellLists<T>,
  is_held: [Bool],
  scale: Scale,
  room: Int,
) -> Factors fails PrepareProblem {
  proved require rows.size() == is_held.size and rows.is_within(is_held.size)

  columns = rows.map_transposed(value => scale.apply(value))
  Factors(columns, is_held, Order(rows, columns, is_held), room, scale.negligible(rows.cells))
}

// The slots that the system takes, counting its indexes and what it keeps of the table. They're the
// same for every layout.
pub fn System.slots(self) -> Int {
  slots_besides_factors(@is_held.size, @rows.cells.size) + @factors.slots()
}

// These are a flag for each row, the free rows with their `cells`, and the scale.
fn slots_besides_factors(size: Size, cells: Size) -> Int { size + list_slots(size, cells) + 1 }

// Returns how many cells the free rows may have, and still leave room for the smallest factors.
fn max_cells_within(limit: Int, size: Side) -> Int fails PrepareProblem {
  least = slots_besides_factors(size, 0) + Factors.least_slots(size)
  if least > limit { fail :over_limit }
  (limit - least) / slots_per_cell
}

// Walks give the same entries in every layout, so nothing after this can depend on it.
fn free_rows<T: Float + Ordered>(table: Table<T>, is_held: [Bool], max_cells: Int) -> CellLists<T>
    fails PrepareProblem {
  require is_held.size == table.size(), table.background == T(0), max_cells >= 0
  claim if succeeds {
    are_free_rows(result, table, is_held) and result.cells.size <= max_cells
  }

  var rows = CellLists<T>(), cells = List<Cell<T>>()
  for row in 0..table.size() {
    invariant rows.size() == row and rows.is_within(table.size())
    invariant every done in 0..row {
      is_held[done] or is_row(rows.at(done), table, done, table.size())
    }

    cells.clear()
    if not is_held[row] { add_row(edit cells, table, row) }
    if rows.cells.size + cells.size > max_cells { fail :over_limit }
    rows.push(cells)
  }

  rows
}

fn add_row<T: Float + Ordered>(edit cells: List<Cell<T>>, table: Table<T>, row: Int) {
  require cells.is_empty(), table.background == T(0)
  claim is_row(cells, table, row, table.size())

  var walk = table.row(row)
  while walk.next() is some(entry) {
    invariant walk.place() <= table.size() and is_row(cells, table, row, walk.place())
    decreases table.size() - walk.place()

    if entry.value != T(0) { cells.push(Cell { index: entry.column, value: entry.value }) }
  }
}

// Returns every unknown. `given` has an item for each row: its load if its unknown is free, or else
// that unknown's value. No free row of the table times the answer is further than `tolerance` from
// its load. A free unknown whose absolute value is less than `cutoff` is given as 0.
pub fn System.solve(self, given: [T], tolerance: T, cutoff: T = T(0)) -> List<T>
    fails SolveProblem {
  claim never panics
  claim terminates
  claim if succeeds { @is_answer(result, given, tolerance) }
  claim if succeeds { @is_cut_off(result, @free_unknowns_for(given), cutoff) }

  claim if succeeds { T(0) <= cutoff <= T.max_value() }

  if given.size != @is_held.size { fail :wrong_length(given.size) }
  if given.find_where(item => not item.is_finite()) is some(i) { fail :item_not_finite(i) }
  if tolerance.is_nan() or tolerance < T(0) { fail :bad_tolerance }
  if not cutoff.is_finite() or cutoff < T(0) { fail :bad_cutoff }

  var answer = @free_unknowns_for(given)
  for row, is_held in @is_held {
    if is_held {
      answer[row] = given[row]
    } else if answer[row].abs() < cutoff {
      answer[row] = T(0)
    }
  }

  // This comes after the cutoff, since a tiny unknown may carry a large load.
  @check(answer, given, tolerance)
  answer
}

// Returns what elimination finds for the free unknowns. A held row's item means nothing, and the
// caller has to replace it. Nothing is rounded to the table's floats until the end.
fn System.free_unknowns_for(self, given: [T]) -> List<T> {
  @factors.solve(@free_loads(given)).map(unknown => T(unknown))
}

// Returns what's left of each load for the free unknowns to balance, at the factors' scale.
fn System.free_loads(self, given: [T]) -> List<F64> {
  List.filled_by(given.size, row => {
    var load = @scale.apply(given[row])
    for cell in @rows.at(row) {
      if @is_held[cell.index] { load -= @scale.apply(cell.value) * F64(given[cell.index]) }
    }

    load
  })
}

// Refuses an answer that isn't finite, or whose largest misfit exceeds the tolerance.
fn System.check(self, answer: [T], given: [T], tolerance: T) fails SolveProblem {
  require answer.size == @is_held.size, given.size == @is_held.size, tolerance >= T(0)
  claim succeeds == @fits(answer, given, tolerance)

  if answer.any(unknown => not unknown.is_finite()) { fail :not_finite }
  var worst_row = 0, worst = T(0)
  for row, is_held in @is_held {
    invariant every done in 0..row { @is_held[done] or @misfit(done, answer, given) <= worst }
    invariant worst.is_finite()

    if is_held { continue }
    misfit = (given[row] - dot(@rows.at(row), answer)).abs()
    if not misfit.is_finite() { fail :not_finite }
    if misfit > worst {
      worst_row = row
      worst = misfit
    }
  }

  if worst > tolerance { fail :misfit(Misfit { row: worst_row, amount: F64(worst) }) }
}

// This adds from left to right, so that it rounds just as `Table.multiply` does.
fn dot<T: Float + Ordered>(cells: [Cell<T>], vector: [T]) -> T {
  claim identical(result, sum_of(cells, cells.size, vector))

  var sum = T(0)
  for cell in cells { sum += cell.value * vector[cell.index] }
  sum
}
