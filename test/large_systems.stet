// Prepares and solves tables of a million rows. A step that took n² time wouldn't finish.
import banded { Pattern, Position, System, Table }

const size = 1_000_000

// `entries_of` gives a row's columns and their values. Those outside the table are left out.
fn table_by_rows<T: Float + Ordered>(entries_of: fn(Int) -> List<(Int, F64)>) -> Table<T> {
  var positions = List<Position>(), values = List<T>()
  for row in 0..size {
    for (column, value) in entries_of(row) {
      if not 0 <= column < size { continue }
      positions.push(Position { row, column })
      values.push(T(value))
    }
  }

  var table = Table(Pattern(size, positions), T(0))
  for n, at in positions { table.set(at.row, at.column, values[n]) }
  table
}

// Has 4 on the main diagonal, and -1 in each of a row's `neighbors`.
fn network_of(neighbors: fn(Int) -> List<Int>) -> Table<F64> {
  table_by_rows(row => [(row, 4.0)] + neighbors(row).map(column => (column, -1.0)))
}

// Each row has `middle` on the main diagonal, and `left` and `right` beside it, which wrap around.
fn ring_of(left: F64, middle: F64, right: F64) -> Table<F64> {
  table_by_rows(row => [
    ((row - 1).floor_mod(size), left),
    (row, middle),
    ((row + 1) % size, right),
  ])
}

fn ensure(holds: Bool, rule: Str) {
  if not holds { panic("expected that {rule}") }
}

fn is_over(table: Table<F64>, limit: Int) -> Bool {
  _ = System.prepare(table, [], limit) catch :over_limit { return true }
  false
}

fn are_ones(answer: [F64]) -> Bool {
  answer.size == size and answer.all(unknown => (unknown - 1.0).abs() <= 1e-9)
}

// Prepares a table within `limit`, and checks that the least limit it's accepted with is its slots.
fn prepare_within(table: Table<F64>, limit: Int) -> System<F64> {
  system = System.prepare(table, [], limit)
  ensure(not is_over(table, system.slots()), "a limit of just its slots is accepted")
  ensure(is_over(table, system.slots() - 1), "a limit of one less than its slots is refused")
  system
}

// Rounding adds up along this chain, since elimination carries one row past many pivots.
fn solve_f32_chain() {
  chain = table_by_rows<F32>(row => [(row - 1, -1.0), (row, 1.5), (row + 1, -1.0)])
  loads = List.filled_by(size, row => F32(if row == 0 or row == size - 1 { 0.5 } else { -0.5 }))
  answer = System.prepare(chain).solve(loads, 1e-5)
  ensure(answer.all(unknown => (unknown - 1.0).abs() <= 1e-5), "the F32 chain's unknowns are all 1")
}

// Heat is carried round this ring, so its table isn't symmetric.
fn solve_carried_ring(left: F64, right: F64) {
  system = prepare_within(ring_of(left, 2.0, right), 50_000_000)
  ensure(are_ones(system.solve(List.filled(size, 1.0), 1e-9)), "the heat is 1 all the way round")
}

fn solve_symmetric_ring() {
  system = prepare_within(ring_of(-1.0, 4.0, -1.0), 30_000_000)
  ensure(are_ones(system.solve(List.filled(size, 2.0), 1e-9)), "the ring's unknowns are all 1")

  one_load = List.filled_by(size, row => if row == 0 { 1.0 } else { 0.0 })
  answer = system.solve(one_load, 1e-9, cutoff: 1e-12)
  ensure((answer[0] - 0.2886751346).abs() <= 1e-9, "the loaded unknown is 0.2886751346")
  for row, unknown in answer {
    is_near = row <= 20 or row >= 999_980
    ensure(is_near == (unknown.bits() != 0), "a cutoff leaves just the 41 unknowns near the load")
  }
}

fn refuse_grid() {
  grid = network_of(row => {
    beside = [row - 1, row + 1].filter(column => column.floor_div(1000) == row / 1000)
    beside + [row - 1000, row + 1000]
  })

  // The first limit is too small for the table, and the second for what elimination fills in.
  ensure(is_over(grid, 10_000_000), "a grid needs more than 10 million slots")
  ensure(is_over(grid, 17_000_000), "a grid needs more than 17 million slots")
}

// This is a skyline whose columns are slow to walk, since its last row reaches the far corner.
fn solve_hub() {
  hub = network_of(row => if row == size - 1 { List.filled_by(row, i => i) } else { [row - 1] })
  loads = hub.multiply(List.filled(size, 1.0))
  ensure(are_ones(System.prepare(hub).solve(loads, 1e-3)), "the hub's unknowns are all 1")
}

fn main() {
  solve_f32_chain()
  solve_carried_ring(2.0, -3.0)
  solve_carried_ring(-3.0, 2.0)
  solve_symmetric_ring()
  refuse_grid()
  solve_hub()
}
