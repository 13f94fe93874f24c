// What choosing F32 costs.
import banded { System, Table }
import ./samples { at }
import ./systems { assembled, is_within }

fn pipe(nodes: Int) -> Table<F32> {
  parts = List.filled_by(nodes - 1, e => [
    (at(e, e), 1.0),
    (at(e, e + 1), -1.0),
    (at(e + 1, e), -1.0),
    (at(e + 1, e + 1), 1.0),
  ])
  assembled(nodes, parts.flat_map(element => copy element[..]))
}

// Returns the pressures in a pipe that's held at both ends.
fn pressures(nodes: Int, first: F32, last: F32) -> List<F32> {
  var given = List.filled(nodes, F32(0))
  given[0] = first
  given[nodes - 1] = last
  System.prepare(pipe(nodes), [0, nodes - 1]).solve(given, 1e-6)
}

test "a long pipe of F32s has its ends' pressure all along it" {
  nodes = each(10_000, 100_000)
  expect is_within(pressures(nodes, 1.0, 1.0), List.filled(nodes, 1.0), 1e-6)
}

test "pressure rises evenly along a long pipe of F32s" {
  expect is_within(pressures(10_001, 0.0, 1.0), List.filled_by(10_001, i => F64(i) / 1e4), 1e-6)
}
