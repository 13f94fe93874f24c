// Rings that are far from singular. test/large_systems.stet has those of a million rows.
import banded { Layout, Position, System }
import math { tau }
import random
import ./samples { at }
import ./systems { assembled, is_within, ring_of }

test "heat is carried round a ring, whichever way it's numbered" {
  (left, right) = each((2.0, -3.0), (-3.0, 2.0))
  size = each(100, 200, 400, 10_000)
  ring = ring_of<F64>(size, left, 2.0, right)
  ones = List.filled(size, 1.0)
  system = System.prepare(if size <= 400 { ring.converted(each(Layout.all)) } else { ring })
  expect is_within(system.solve(ones, 1e-9), ones, 1e-9)
}

test "heat is carried round a ring of F32s" {
  (left, right) = each((2.0, -3.0), (-3.0, 2.0))
  system = System.prepare(ring_of<F32>(400, left, 2.0, right).converted(each(Layout.all)))
  expect is_within(system.solve(List.filled(400, F32(1)), 1e-4), List.filled(400, 1.0), 1e-4)
}

test "one load on a ring spreads to both sides" {
  system = System.prepare(ring_of<F64>(200, 2.0, 2.0, -3.0).converted(each(Layout.all)))
  answer = system.solve(List.filled_by(200, row => if row == 0 { 1.0 } else { 0.0 }), 1e-9)
  expected = [0.1889822365, -0.1036725878, 0.1555088817]
  expect is_within([answer[0], answer[1], answer[199]], expected, 1e-9)
}

test "heat is carried round a ring that's held in two places" {
  ring = ring_of<F64>(400, 2.0, 2.0, -3.0).converted(each(Layout.all))
  ones = List.filled(400, 1.0)
  expect is_within(System.prepare(ring, [100, 300]).solve(ones, 1e-9), ones, 1e-9)
}

test "heat is carried round a ring with 25 neighboring entries in each row" {
  var parts = List<(Position, F64)>()
  for row in 0..400 {
    for offset in -12..=12 {
      value = if offset.abs() <= 1 { [2.0, 2.0, -3.0][offset + 1] } else { 0.001 }
      parts.push((at(row, (row + offset).floor_mod(400)), value))
    }
  }

  system = System.prepare(assembled<F64>(400, parts, each(Layout.all)))
  expect is_within(system.solve(List.filled(400, 1.022), 1e-9), List.filled(400, 1.0), 1e-9)
}

// Whether every ring that has these entries in each row has eigenvalues within a factor of
// about 20.
fn is_far_from_singular(entries: [F64]) -> Bool {
  sizes = List.filled_by(128, k => {
    var real = 0.0, imaginary = 0.0
    for i, entry in entries {
      real += entry * (tau * F64(i * k) / 128.0).cos()
      imaginary += entry * (tau * F64(i * k) / 128.0).sin()
    }

    real.hypot(imaginary)
  })

  20.0 * (sizes.min() else never) > (sizes.max() else never)
}

// Adds a ring of these unknowns that's far from singular, with two to seven entries in each row.
fn add_ring(edit parts: List<(Position, F64)>, unknowns: [Int], edit rng: random.Rng) {
  var entries: List<F64> = [0.0]
  while not is_far_from_singular(entries) {
    entries = List.filled_by(2 + rng.below(6), _ => F64(rng.below(25) - 12))
  }

  for place, row in unknowns {
    weight = 1.0 + rng.float()
    for i, entry in entries {
      column = unknowns[(place + i - entries.size / 2).floor_mod(unknowns.size)]
      parts.push((at(row, column), weight * entry))
    }
  }
}

// A chain that's far from singular, since its main diagonal outweighs the rest or its neighbors
// pull opposite ways.
fn add_chain(edit parts: List<(Position, F64)>, unknowns: [Int], edit rng: random.Rng) {
  is_carried = rng.below(2) == 0
  for place, unknown in unknowns {
    parts.push((at(unknown, unknown), if is_carried { 1.0 } else { 21.0 }))
    if place == 0 { continue }
    pull = F64(rng.below(21) - 10)
    parts.push((at(unknown, unknowns[place - 1]), pull))
    parts.push((at(unknowns[place - 1], unknown), if is_carried { -pull } else { pull }))
  }
}

type Numbering = forward | backward | shuffled

test "sound rings and chains are solved, however they're numbered" (seed: u16) {
  var rng = random.new(Int(seed)), parts = List<(Position, F64)>()
  size = 1 + rng.below(each(40, 500))
  var unknowns = List.filled_by(size, i => i)
  match each(Numbering.all) {
    :forward => {}
    :backward => unknowns.reverse()
    :shuffled => rng.shuffle(edit unknowns)
  }

  // Half of the tables have two parts. Every row also touches one more unknown, which is held.
  split = rng.below(2) * rng.below(size)
  for piece in [unknowns[..split], unknowns[split..]] {
    if rng.below(4) == 0 {
      add_chain(edit parts, piece, edit rng)
    } else {
      add_ring(edit parts, piece, edit rng)
    }
  }

  for row in 0..size { parts.push((at(row, size), 1.0)) }

  table = assembled<F64>(size + 1, parts)
  expected = List.filled_by(size + 1, _ => rng.float() - 0.5)
  var given = table.multiply(expected)
  given[size] = expected[size]
  system = System.prepare(table, [size], limit: 70 * (size + 1))
  expect is_within(system.solve(given, 1e-11), expected, 1e-11)
}
