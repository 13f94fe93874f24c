// Which unknown a refusal names.
import banded { Layout, Position, System }
import random
import ./samples { at }
import ./systems { assembled, beam_element, end_to_end, ring_of, table_in, table_of }

// A beam of 2 * elements + 3 unknowns. Element `hinge` starts with a slope of its own, which is
// unknown 2 * hinge + 2. If the beam's left end is clamped, just that and those after it can swing.
fn hinged_beam(elements: Int, hinge: Int, length: F64) -> List<(Position, F64)> {
  element = beam_element(length)
  swinging = end_to_end(element, elements - hinge).map(((cell, value)) => {
    (at(past_hinge(hinge, cell.row), past_hinge(hinge, cell.column)), value)
  })

  end_to_end(element, hinge) + swinging
}

// Numbers an unknown of the swinging part, which only shares its first deflection with the rest.
fn past_hinge(hinge: Int, unknown: Int) -> Int {
  if unknown == 0 { 2 * hinge } else { 2 * hinge + unknown + 1 }
}

test "a hinged beam's refusal names an unknown that can swing" {
  parts = hinged_beam(151, 150, 5.0)
  layout = each(Layout.all)
  expect System.prepare(assembled<F64>(305, parts, layout), [0, 1]) fails :undetermined(302..=304)
  expect System.prepare(assembled<F32>(305, parts, layout), [0, 1]) fails :undetermined(302..=304)
}

test "however long a hinged beam is, a refusal names an unknown past the hinge" (seed: u16) {
  var rng = random.new(Int(seed))
  elements = 2 + rng.below(400)
  hinge = elements - 1 - rng.below(min(elements - 1, 4))
  parts = hinged_beam(elements, hinge, F64(1 + rng.below(30)))

  // Rounding may hide that it's singular, and then there's no refusal.
  _ = System.prepare(assembled<F32>(2 * elements + 3, parts), [0, 1]) catch problem {
    expect problem is :undetermined(named) and named >= 2 * hinge + 2
  }
}

test "a refusal names an unknown by the caller's numbering, even in a ring" {
  loose = each(0, 1, 37, 99)
  var ring = ring_of<F64>(100, -1.0, 4.0, -1.0)
  for row in loose - 1..=loose + 1 { ring.set(row.floor_mod(100), loose, 0.0) }
  expect System.prepare(ring) fails :undetermined(loose)
}

test "a row in much larger units doesn't get a determined unknown named" {
  layout = each(Layout.all)
  wide = table_of(
    [[1e17, 1e17, 0.0, 0.0], [0.0, 1.0, 0.0, 0.0], [0.0, 5.0, 5.0, -3.0], [0.0, 0.0, 0.0, 0.0]],
    layout,
  )
  expect System.prepare(wide) fails :undetermined(2 | 3)

  narrow = table_in<F32>(
    [[5.0, 0.0, 0.0, 0.0], [7.0, 0.0, 3.0, 9.0], [0.0, 0.0, 0.0, 0.0], [9e8, -3e8, 1e8, 0.0]],
    layout,
  )
  expect System.prepare(narrow) fails :undetermined(1 | 2 | 3)
}

test "the unknown that's named is undetermined, even if rounding gave it a pivot" {
  // The first two rows determine unknown 2, but rounding uses up the second on unknown 1.
  table = table_of([[49.0, 49.0, 0.0], [1.0, 1.0, 1.0], [0.0, 0.0, 0.0]])
  expect System.prepare(table) fails :undetermined(0 | 1)
}

// Returns how many of the rows are independent, exactly, by Bareiss's method.
fn rank(take rows: List<List<Int>>) -> Int {
  var found = 0, divisor = 1
  for column in 0..rows.size {
    row = rows[found..].find_where(cells => cells[column] != 0) else continue
    rows.swap(found, found + row)
    pivot = rows[found]
    for below in found + 1..rows.size {
      cells = rows[below]
      rows[below] = List.filled_by(
        rows.size,
        i => (cells[i] * pivot[column] - cells[column] * pivot[i]) / divisor,
      )
    }

    divisor = pivot[column]
    found += 1
  }

  found
}

test "the unknown that's named is undetermined in exact arithmetic, in any units" (seed: u16) {
  var rng = random.new(Int(seed))
  for _ in 0..200 {
    size = 2 + rng.below(6)
    var rows = List.filled_by(size, _ => List.filled_by(size, _ => if rng.below(5) < 2 {
      rng.below(15) - 7
    } else {
      0
    }))

    // A row that nearly repeats another leaves rounding errors where there should be zeros.
    if rng.below(2) == 0 {
      repeated = rows[rng.below(size)].map(n => 3 * n + if rng.below(5) == 0 { 1 } else { 0 })
      rows[rng.below(size)] = repeated
    }

    units = List.filled_by(size, _ => 1.0.ldexp(100 * rng.below(3)))
    var row_units = List.filled(size, 1.0)
    row_units[rng.below(size)] = 1.0.ldexp([0, 0, 60, 200][rng.below(4)])
    table = table_of(List.filled_by(size, r => {
      List.filled_by(size, c => F64(rows[r][c]) * row_units[r] * units[c])
    }))

    _ = System.prepare(table) catch problem {
      :undetermined(named) = problem else fail problem

      // An unknown is undetermined just when the other columns can make up for its own.
      others = rows.map(row => List.filled_by(size, i => if i == named { 0 } else { row[i] }))
      expect rank(others) == rank(rows)
    }
  }
}
