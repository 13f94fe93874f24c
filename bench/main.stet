// Times each call on tables of a million rows, or of as many as the first argument says.
import banded { Pattern, Position, System, Table }

// Returns a pattern whose rows each have the columns that `columns_of` gives, if they exist.
fn pattern_of(size: Int, columns_of: fn(Int) -> List<Int>) -> Pattern {
  var positions = List<Position>()
  for row in 0..size {
    for column in columns_of(row) {
      if 0 <= column < size { positions.push(Position { row, column }) }
    }
  }

  Pattern(size, positions)
}

// Prints the answer too, so that the work can't be optimized away.
fn timed<R: Shown, E>(name: Str, work: fn() -> R fails E) fails E {
  start = Clock.monotonic()
  answer = work()
  ms = (Clock.monotonic() - start).float_seconds() * 1000.0
  Console.print("  {name.pad_end(24)}{ms.to_fixed(1).pad_start(8)} ms   {answer}")
}

fn filled(pattern: Pattern, background: F64) -> Table<F64> {
  var table = Table(pattern, background)
  for at in pattern.positions { table.set(at.row, at.column, 2.0) }
  table
}

fn measure(name: Str, pattern: Pattern) {
  size = pattern.size
  var table = filled(pattern, 0.0)
  Console.print(
    "{name}: {pattern.positions.size} entries, {table.layout()}, {table.price().slots()} slots"
  )

  vector = List.filled(size, 1.0)
  on_ones = filled(pattern, 1.0)
  timed("build and set", () => filled(pattern, 0.0).size())
  timed("get every entry", () => pattern.positions.sum(at => table.get(at.row, at.column)))
  timed("walk every row", () => List.filled_by(size, i => table.row(i).count()).sum())
  timed("walk every column", () => List.filled_by(size, i => table.column(i).count()).sum())
  timed("entries by column", () => table.entries_by_column().size)
  timed("multiply", () => table.multiply(vector).sum())
  timed("multiply, background 1", () => on_ones.multiply(vector).sum())
  timed("convert", () => table.converted().layout())
  timed("transpose", () => table.transposed().layout())
  timed("widen to a corner", () => {
    table.set_widening(size - 1, 0, 2.0)
    table.layout()
  })
}

fn measure_solving(name: Str, pattern: Pattern) {
  var table = filled(pattern, 0.0)
  for row in 0..pattern.size { table.set(row, row, 9.0) }
  Console.print("solving a {name}")

  timed("prepare", () => System.prepare(table).slots())
  system = System.prepare(table)
  loads = table.multiply(List.filled(pattern.size, 1.0))
  timed("solve", () => system.solve(loads, 1e-9).sum())

  one_load = List.filled_by(pattern.size, row => if row == 0 { 1.0 } else { 0.0 })
  timed("solve one load", () => system.solve(one_load, 1e-9).count(x => x != 0.0))
  timed("solve with a cutoff", () => system.solve(one_load, 1e-9, 1e-12).count(x => x != 0.0))
}

fn main() {
  size =
    Env.args().first().map(arg => arg.to_int() else panic("the size isn't a number")) else 1_000_000
  side = size.isqrt()
  measure("beam", pattern_of(size, row => List.filled_by(5, i => row + i - 2)))
  measure("grid", pattern_of(size, row => [row - side, row - 1, row, row + 1, row + side]))
  measure(
    "pipes",
    pattern_of(size, row => List.filled_by(if row % 100 == 0 { 100 } else { 3 }, i => row - i)),
  )

  measure_solving("beam", pattern_of(size, row => List.filled_by(5, i => row + i - 2)))
  measure_solving(
    "ring",
    pattern_of(size, row => List.filled_by(3, i => (row + i - 1).floor_mod(size))),
  )
}
