// Gaussian elimination with row exchanges. It skips the zeros, so its time and slots follow the
// cells that fill in and not the width of a band. It's always done in F64s, since rounding adds up
// along a chain until F32s have no digits left.
import ./cell_lists { Cell, CellLists, list_slots, slots_per_cell }
import ./order { Order }
import ./position { Coordinate, Side, max_size }
import ./problem { PrepareProblem }
import ./units { Towers, towers_of }

// Each step eliminates one unknown. Rows are never moved, so it says which row was its pivot's.
pub type Factors {
  order: Order,
  pivots: List<Cell<F64>>,
  lower: CellLists<F64>,  // For each step, the multiple of its pivot's row that other rows lost.
  // For each step, what its column has in the rows of earlier steps, by step.
  upper: CellLists<F64>,
}

// Eliminates a table a column at a time. A held unknown's row has to be empty. It gives up as soon
// as it has more slots than `room`, and drops a cell whose size is under `negligible`.
pub fn Factors.new(
  columns: CellLists<F64>,
  is_held: [Bool],
  take order: Order,
  room: Int,
  negligible: F64,
) -> Factors fails PrepareProblem {
  require room >= Factors.least_slots(0)
  require is_held.size == columns.size(), columns.size() <= max_size
  proved require columns.is_within(is_held.size) and order.is_for(is_held.size)
  claim if succeeds { result.slots() <= room }
  claim if succeeds {
    result.size() == is_held.size and result.is_within(is_held.size)
  }

  size = Side(columns.size())
  towers = towers_of(columns, is_held)
  var factors = Factors { order, pivots: [], lower: CellLists(), upper: CellLists() }
  var column = Column(size), above = List<Cell<F64>>(), below = List<Cell<F64>>()
  for step in 0..size {
    invariant factors.size() == step and column.steps.size == size
    invariant factors.is_within(size)
    invariant column.is_at(step)

    unknown = factors.order.unknown_of(step)
    column.load(step, unknown, columns, is_held)
    column.catch_up(step, factors.lower, negligible, edit above, edit below)
    pivot = take_pivot(edit below, unknown, towers)
      else fail :undetermined(factors.loosest(above, columns, towers))
    column.steps[pivot.index] = step
    factors.add_step(pivot, above, edit below)
    if factors.slots() > room { fail :over_limit }
  }

  factors
}

// Takes the best pivot out of an unknown's cells in the rows that haven't been a pivot's yet. It's
// accepted however small it is, since a least size for pivots would refuse some table for its
// units. So this is none only if there are no cells.
fn take_pivot(edit below: List<Cell<F64>>, unknown: Int, towers: [Towers]) -> Cell<F64>? {
  best = try below.find_max_by(cell => towers[cell.index].merit(unknown, cell.value))
  below.remove(best)
}

// Records a step. The cells `below` become the multiples of the pivot's row that their rows lose.
fn Factors.add_step(edit self, pivot: Cell<F64>, above: [Cell<F64>], edit below: [Cell<F64>]) {
  for edit cell in below { cell.value /= pivot.value }
  @pivots.push(pivot)
  @lower.push(below)
  @upper.push(above)
}

pub spec fn Factors.size(self) -> Int { @pivots.size }

// Each step has its lists, and they only name rows of a table of this size, and steps that are
// done.
pub spec fn Factors.is_within(self, size: Int) -> Bool {
  @order.is_for(size)
    and @lower.size() == @size()
    and @upper.size() == @size()
    and @lower.is_within(size)
    and @upper.is_within(@size())
    and every pivot in @pivots { pivot.index < size }
}

pub fn Factors.slots(self) -> Int {
  @order.slots() + step_slots(@pivots.size, @lower.cells.size, @upper.cells.size)
}

// The factors of a table of this size take at least this many slots.
pub fn Factors.least_slots(size: Side) -> Int { step_slots(size, 0, 0) }

// Each step has a pivot, and a list in each of `lower` and `upper`.
fn step_slots(steps: Size, lower_cells: Size, upper_cells: Size) -> Int {
  slots_per_cell * steps + list_slots(steps, lower_cells) + list_slots(steps, upper_cells)
}

// Returns the unknowns for which the table gives these loads, apart from rounding.
pub fn Factors.solve(self, take loads: List<F64>) -> List<F64> {
  claim result.size == @size()

  var unknowns = List<F64>()
  for step, pivot in @pivots {
    load = loads[pivot.index]
    for cell in @lower.at(step) { loads[cell.index] -= cell.value * load }
    unknowns.push(load)
  }

  @substitute_back(edit unknowns)
  @order.by_unknown(unknowns)
}

// Turns the load that's left in each step's row into that step's unknown.
fn Factors.substitute_back(self, edit items: [F64]) {
  for step, pivot in reverse @pivots {
    unknown = items[step] / pivot.value
    for cell in @upper.at(step) { items[cell.index] -= cell.value * unknown }
    items[step] = unknown
  }
}

// Names an undetermined unknown, when the next column has only the cells `above` and so no pivot.
// Its own unknown isn't a safe choice, since rounding may have given its row to an earlier column
// that should have had none. So this finds how the earlier unknowns would move to make up for it,
// and takes the one that moves most. A move is weighed by the largest entry in its column, with
// each row in its own units, so that neither the unknowns' units nor one row's matter.
fn Factors.loosest(self, above: [Cell<F64>], columns: CellLists<F64>, towers: [Towers]) -> Int {
  var moves = List.filled(@pivots.size, 0.0)
  for cell in above { moves[cell.index] = cell.value }
  @substitute_back(edit moves)
  moves.push(1.0)

  var loosest = @order.unknown_of(@pivots.size), most = 0.0
  for step, move in reverse moves {
    unknown = @order.unknown_of(step)
    for cell in columns.at(unknown) {
      weight = (move * cell.value).abs() / towers[cell.index].unit()
      if weight > most {
        loosest = unknown
        most = weight
      }
    }
  }

  loosest
}

// The column that's being eliminated. Its cells come out in the order of the steps that their rows
// were pivots of, so each is final when it's taken. The other rows follow, from top to bottom.
type Column {
  steps: List<Coordinate?>,  // For each row, the step that it was the pivot of.
  reached_in: List<Int>,     // For each row, the last step whose column had a cell there.
  values: List<F64>,         // For each row, what that cell holds.
  queue: Heap<Turn>,
}
  claim @reached_in.size == @steps.size and @values.size == @steps.size
  claim every turn in @queue.items() { turn.row < @steps.size }

type Turn { rank: Int, row: Coordinate }

fn is_sooner(a: Turn, b: Turn) -> Bool { a.rank < b.rank }

fn Column.new(size: Side) -> Column {
  Column {
    steps: List.filled(size, none),
    reached_in: List.filled(size, -1),
    values: List.filled(size, 0.0),
    queue: Heap(),
  }
}

// Starts a step with its unknown's column. A held unknown's counts as just a 1 in its own row. That
// row is otherwise empty, so this sets it apart from the free ones.
fn Column.load(edit self, step: Int, unknown: Int, columns: CellLists<F64>, is_held: [Bool]) {
  if is_held[unknown] {
    @add(step, unknown, 1.0)
  } else {
    for cell in columns.at(unknown) { @add(step, cell.index, cell.value) }
  }
}

// A column isn't touched until its turn, and then catches up on just the earlier steps that reach
// it. This leaves its cells in those steps' rows in `above`, by step, and the rest in `below`.
fn Column.catch_up(
  edit self,
  step: Int,
  lower: CellLists<F64>,
  negligible: F64,
  edit above: List<Cell<F64>>,
  edit below: List<Cell<F64>>,
) {
  proved require @is_at(step)
  claim @steps == old @steps
  claim every kept in above { kept.index < step }
  claim every kept in below { kept.index < @steps.size }

  above.clear()
  below.clear()
  while @take_next() is some(cell) {
    invariant every kept in above { kept.index < step }
    invariant every kept in below { kept.index < @steps.size }
    decreases @rows_left(step)

    if is_gone(cell.value, negligible) { continue }
    if @steps[cell.index] is some(earlier) {
      above.push(Cell { index: earlier, value: cell.value })
      for lost in lower.at(earlier) { @add(step, lost.index, -lost.value * cell.value) }
    } else {
      below.push(cell)
    }
  }
}

// Says whether a cell has canceled or faded away. Zero needs a test of its own, since `negligible`
// may be 0 too, and a zero that was kept could become a pivot.
fn is_gone(value: F64, negligible: F64) -> Bool { value == 0.0 or value.abs() < negligible }

fn Column.add(edit self, step: Int, row: Coordinate, amount: F64) {
  require row < @steps.size
  claim @steps == old @steps and @rows_left(step) == (old self).rows_left(step)

  if @reached_in[row] == step {
    @values[row] += amount
  } else {
    @reached_in[row] = step
    @values[row] = amount
    @queue.push(Turn { rank: @steps[row] else (@steps.size + row), row }, is_sooner)
  }
}

fn Column.take_next(edit self) -> Cell<F64>? {
  row = (try @queue.pop(is_sooner)).row
  Cell { index: row, value: @values[row] }
}

// Each row that's been a pivot's was so before this step.
spec fn Column.is_at(self, step: Int) -> Bool {
  every known in @steps {
    if known is some(earlier) { earlier < step }
  }
}

// How many more cells a step could take, since it queues each row at most once.
spec fn Column.rows_left(self, step: Int) -> Int {
  @queue.size + @reached_in.count(last => last != step)
}
