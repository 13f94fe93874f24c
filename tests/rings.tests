// Rings that are far from singular. test/large_systems.stet has those of a million rows.
import banded { Layout, System }
import ./systems { is_within, ring_of }

test "heat is carried round a ring, whichever way it's numbered" {
  (left, right) = each((2.0, -3.0), (-3.0, 2.0))
  size = each(100, 200, 400, 10_000)
  ring = ring_of<F64>(size, left, 2.0, right)
  ones = List.filled(size, 1.0)
  system = System.prepare(if size <= 400 { ring.converted(each(Layout.all)) } else { ring })
  expect is_within(system.solve(ones, 1e-9), ones, 1e-9)
}

test "heat is carried round a ring of F32s" {
  (left, right) = each((2.0, -3.0), (-3.0, 2.0))
  system = System.prepare(ring_of<F32>(400, left, 2.0, right).converted(each(Layout.all)))
  expect is_within(system.solve(List.filled(400, F32(1)), 1e-4), List.filled(400, 1.0), 1e-4)
}

test "one load on a ring spreads to both sides" {
  system = System.prepare(ring_of<F64>(200, 2.0, 2.0, -3.0).converted(each(Layout.all)))
  answer = system.solve(List.filled_by(200, row => if row == 0 { 1.0 } else { 0.0 }), 1e-9)
  expected = [0.1889822365, -0.1036725878, 0.1555088817]
  expect is_within([answer[0], answer[1], answer[199]], expected, 1e-9)
}
