// What choosing F32 costs.
import banded { Layout, Position, System, Table }
import random
import ./samples { at }
import ./systems { assembled, end_to_end, is_within, table_in, table_of }

fn pipe(nodes: Int) -> Table<F32> {
  assembled(nodes, end_to_end([[1.0, -1.0], [-1.0, 1.0]], nodes - 1))
}

// Returns the pressures in a pipe that's held at both ends.
fn pressures(nodes: Int, first: F32, last: F32) -> List<F32> {
  var given = List.filled(nodes, F32(0))
  given[0] = first
  given[nodes - 1] = last
  System.prepare(pipe(nodes), [0, nodes - 1]).solve(given, 1e-6)
}

test "a long pipe of F32s has its ends' pressure all along it" {
  nodes = each(10_000, 100_000)
  expect is_within(pressures(nodes, 1.0, 1.0), List.filled(nodes, 1.0), 1e-6)
}

test "pressure rises evenly along a long pipe of F32s" {
  expect is_within(pressures(10_001, 0.0, 1.0), List.filled_by(10_001, i => F64(i) / 1e4), 1e-6)
}

test "an answer that only an F64 could hold is refused in F32s" {
  layout = each(Layout.all)
  narrow = System.prepare(table_in<F32>([[1e-30]], layout))
  expect narrow.solve([F32(1e30)], F32.infinity()) fails :not_finite

  wide = System.prepare(table_of([[1e-30]], layout))
  expect is_within(wide.solve([1e30], F64.infinity()), [1e60], 1e45)
}

// The bits of the answer once it's rounded to F32s, or else the refusal.
fn rounded_or_refusal<T: Float + Ordered>(
  parts: [(Position, F64)],
  held: [Int],
  given: [F64],
) -> Text {
  system = System.prepare(assembled<T>(given.size, parts), held) catch e { return "{e}" }
  answer = system.solve(given.map(item => T(item)), T.infinity())
  "{answer.map(unknown => F32(F64(unknown)).bits())}"
}

test "F32s get the refusal that F64s would, or their answer rounded" (seed: u16) {
  var rng = random.new(Int(seed)), parts = List<(Position, F64)>()
  size = 1 + rng.below(40)
  reach = 1 + rng.below(3)

  // These numbers, and their sums, are the same in both kinds of float.
  for row in 0..size {
    for column in row - reach..=row + reach {
      if rng.below(4) > 0 {
        parts.push((at(row, column.floor_mod(size)), F64(rng.below(201) - 100) / 8.0))
      }
    }
  }

  held = List.filled_by(rng.below(3), _ => rng.below(size))
  given = List.filled_by(size, _ => F64(F32(rng.float() - 0.5)))
  expect rounded_or_refusal<F32>(parts, held, given) == rounded_or_refusal<F64>(parts, held, given)
}
