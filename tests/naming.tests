// Which unknown a refusal names.
import banded { Layout, Position, System }
import random
import ./samples { at }
import ./systems { assembled, beam_element, end_to_end, ring_of, table_in, table_of }

// A beam of 2 * elements + 3 unknowns. Element `hinge` starts with a slope of its own, which is
// unknown 2 * hinge + 2. If the beam's left end is clamped, just that and those after it can swing.
fn hinged_beam(elements: Int, hinge: Int, length: F64) -> List<(Position, F64)> {
  element = beam_element(length)
  swinging = end_to_end(element, elements - hinge).map(((cell, value)) => {
    (at(past_hinge(hinge, cell.row), past_hinge(hinge, cell.column)), value)
  })

  end_to_end(element, hinge) + swinging
}

// Numbers an unknown of the swinging part, which only shares its first deflection with the rest.
fn past_hinge(hinge: Int, unknown: Int) -> Int {
  if unknown == 0 { 2 * hinge } else { 2 * hinge + unknown + 1 }
}

test "a hinged beam's refusal names an unknown that can swing" {
  parts = hinged_beam(151, 150, 5.0)
  layout = each(Layout.all)
  expect System.prepare(assembled<F64>(305, parts, layout), [0, 1]) fails :undetermined(302..=304)
  expect System.prepare(assembled<F32>(305, parts, layout), [0, 1]) fails :undetermined(302..=304)
}

test "however long a hinged beam is, a refusal names an unknown past the hinge" (seed: u16) {
  var rng = random.new(Int(seed))
  elements = 2 + rng.below(400)
  hinge = elements - 1 - rng.below(min(elements - 1, 4))
  parts = hinged_beam(elements, hinge, F64(1 + rng.below(30)))

  // Rounding may hide that it's singular, and then there's no refusal.
  _ = System.prepare(assembled<F32>(2 * elements + 3, parts), [0, 1]) catch problem {
    expect problem is :undetermined(named) and named >= 2 * hinge + 2
  }
}

test "a refusal names an unknown by the caller's numbering, even in a ring" {
  loose = each(0, 1, 37, 99)
  var ring = ring_of<F64>(100, -1.0, 4.0, -1.0)
  for row in loose - 1..=loose + 1 { ring.set(row.floor_mod(100), loose, 0.0) }
  expect System.prepare(ring) fails :undetermined(loose)
}

test "a row in much larger units doesn't get a determined unknown named" {
  layout = each(Layout.all)
  wide = table_of(
    [[1e17, 1e17, 0.0, 0.0], [0.0, 1.0, 0.0, 0.0], [0.0, 5.0, 5.0, -3.0], [0.0, 0.0, 0.0, 0.0]],
    layout,
  )
  expect System.prepare(wide) fails :undetermined(2 | 3)

  narrow = table_in<F32>(
    [[5.0, 0.0, 0.0, 0.0], [7.0, 0.0, 3.0, 9.0], [0.0, 0.0, 0.0, 0.0], [9e8, -3e8, 1e8, 0.0]],
    layout,
  )
  expect System.prepare(narrow) fails :undetermined(1 | 2 | 3)
}
