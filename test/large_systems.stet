// Prepares and solves tables of a million rows. A step that took n² time wouldn't finish.
import banded { Pattern, Position, System, Table }

const size = 1_000_000

// Has 4 on the main diagonal, and -1 in each of a row's `neighbors` that's inside the table.
fn table_of(neighbors: fn(Int) -> List<Int>) -> Table<F64> {
  var positions = List<Position>()
  for row in 0..size {
    positions.push(Position { row, column: row })
    for column in neighbors(row) {
      if 0 <= column < size { positions.push(Position { row, column }) }
    }
  }

  var table = Table(Pattern(size, positions), 0.0)
  for at in positions {
    table.set(at.row, at.column, if at.row == at.column { 4.0 } else { -1.0 })
  }

  table
}

fn ensure(holds: Bool, rule: Str) {
  if not holds { panic("expected that {rule}") }
}

fn is_over(table: Table<F64>, limit: Int) -> Bool {
  _ = System.prepare(table, [], limit) catch :over_limit { return true }
  false
}

fn are_ones(answer: [F64]) -> Bool {
  answer.size == size and answer.all(unknown => (unknown - 1.0).abs() <= 1e-9)
}

// Rounding adds up along this chain, since elimination carries one row past many pivots.
fn solve_f32_chain() {
  positions = List
    .filled_by(3 * size, n => Position { row: n / 3, column: n / 3 + n % 3 - 1 })
    .filter(at => 0 <= at.column < size)
  var chain = Table(Pattern(size, positions), F32(0))
  for at in positions {
    chain.set(at.row, at.column, if at.row == at.column { 1.5 } else { -1.0 })
  }

  loads = List.filled_by(size, row => F32(if row == 0 or row == size - 1 { 0.5 } else { -0.5 }))
  answer = System.prepare(chain).solve(loads, 1e-5)
  ensure(answer.all(unknown => (unknown - 1.0).abs() <= 1e-5), "the F32 chain's unknowns are all 1")
}

// Heat is carried round this ring, so its table isn't symmetric.
fn solve_carried_ring(left: F64, right: F64) {
  var ring = table_of(row => [(row - 1).floor_mod(size), (row + 1) % size])
  for row in 0..size {
    ring.set(row, (row - 1).floor_mod(size), left)
    ring.set(row, row, 2.0)
    ring.set(row, (row + 1) % size, right)
  }

  system = System.prepare(ring, [], 50_000_000)
  ensure(are_ones(system.solve(List.filled(size, 1.0), 1e-9)), "the heat is 1 all the way round")
  ensure(not is_over(ring, system.slots()), "a limit of just its slots is accepted")
  ensure(is_over(ring, system.slots() - 1), "a limit of one less than its slots is refused")
}

fn main() {
  solve_f32_chain()
  solve_carried_ring(2.0, -3.0)
  solve_carried_ring(-3.0, 2.0)

  grid = table_of(row => {
    beside = [row - 1, row + 1].filter(column => column.floor_div(1000) == row / 1000)
    beside + [row - 1000, row + 1000]
  })

  // The first limit is too small for the table, and the second for what elimination fills in.
  ensure(is_over(grid, 10_000_000), "a grid needs more than 10 million slots")
  ensure(is_over(grid, 17_000_000), "a grid needs more than 17 million slots")

  ring = table_of(row => [(row - 1).floor_mod(size), (row + 1) % size])
  system = System.prepare(ring, [], 30_000_000)
  ensure(are_ones(system.solve(List.filled(size, 2.0), 1e-9)), "the ring's unknowns are all 1")
  ensure(not is_over(ring, system.slots()), "a limit of just the ring's slots is accepted")
  ensure(is_over(ring, system.slots() - 1), "a limit of one less is refused")

  one_load = List.filled_by(size, row => if row == 0 { 1.0 } else { 0.0 })
  answer = system.solve(one_load, 1e-9, cutoff: 1e-12)
  ensure((answer[0] - 0.2886751346).abs() <= 1e-9, "the loaded unknown is 0.2886751346")
  for row, unknown in answer {
    is_near = row <= 20 or row >= 999_980
    ensure(is_near == (unknown.bits() != 0), "a cutoff leaves just the 41 unknowns near the load")
  }

  // This is a skyline whose columns are slow to walk, since its last row is full.
  hub = table_of(row => if row == size - 1 { List.filled_by(row, i => i) } else { [row - 1] })
  loads = hub.multiply(List.filled(size, 1.0))
  ensure(are_ones(System.prepare(hub).solve(loads, 1e-3)), "the hub's unknowns are all 1")
}
