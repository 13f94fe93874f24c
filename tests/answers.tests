// What has to hold of every answer, tried on generated tables.
import banded { Layout, Misfit, Pattern, System, Table }
import ./samples { Sketch, at }
import ./systems { bits_of, refusal }

// These take none of an ordinary model's unknowns, its dust, many of them, and all of them.
const cutoffs: [F64; 4] = [0.0, 1e-12, 1.0, F64.max_value()]

// A table, its held unknowns and a list. Each row has an entry in the column `shift` to the right
// of the main diagonal, so that most tables can be solved, often only by exchanging rows.
data Model<Number> {
  sketch: Sketch,
  shift: u8,
  cells: [Number; 11],
  picks: List<u8>,
  items: [Number; 7],
}

fn floats(model: Model<i8>) -> Model<F64> {
  var cells = [0.0; 11], items = [0.0; 7]
  for i, n in model.cells { cells[i] = (F64(n) + 0.5) / 7.0 }
  for i, n in model.items { items[i] = F64(n) / 3.0 }
  Model { sketch: model.sketch, shift: model.shift, cells, picks: model.picks, items }
}

fn table_for(model: Model<F64>, layout: Layout? = none) -> Table<F64> {
  size = model.sketch.size
  shifted = List.filled_by(size, row => at(row, (row + model.shift) % size))
  pattern = Pattern(size, model.sketch.positions() + shifted)
  var table = Table(pattern, 0.0, layout)
  for n, cell in pattern.positions { table.set(cell.row, cell.column, model.cells[n % 11]) }
  table
}

fn held_for(model: Model<F64>) -> List<Int> {
  model.picks.first_items(3).map(n => Int(n) % 8).filter(n => n < model.sketch.size)
}

// The answer's bits, or else the refusal.
fn bits_or_refusal(model: Model<F64>, layout: Layout?, tolerance: F64, cutoff: F64) -> Text {
  system = System.prepare(table_for(model, layout), held_for(model)) catch e { return "{e}" }
  "{bits_of(system.solve(model.items[..model.sketch.size], tolerance, cutoff))}" catch e { "{e}" }
}

// Works out the misfits with `multiply`, and expects the largest to be just where refusals begin.
fn check_answer(model: Model<F64>, cutoff: F64) {
  table = table_for(model)
  held = held_for(model)
  given = model.items[..table.size()]
  system = System.prepare(table, held) catch _ { return }
  answer = system.solve(given, F64.infinity(), cutoff) catch _ { return }
  expect answer.size == given.size and answer.all(unknown => unknown.is_finite())
  expect held.all(row => answer[row].bits() == given[row].bits())

  product = table.multiply(answer)
  misfits = List.filled_by(given.size, row => if held.has(row) {
    0.0
  } else {
    (given[row] - product[row]).abs()
  })

  expect misfits.all(misfit => misfit.is_finite())
  amount = misfits.max() else return
  if amount > 0.0 {
    row = misfits.find(amount) else never
    expect refusal(system, given, amount.nextafter(0.0), cutoff) == :misfit(Misfit { row, amount })
  }

  expect bits_of(system.solve(given, amount, cutoff)) == bits_of(answer)
}

test "an answer keeps the held values, and is refused just when it misses a load" (
  ordinary: Model<i8>,
  extreme: Model<F64>,
) {
  for cutoff in cutoffs {
    check_answer(floats(ordinary), cutoff)
    check_answer(extreme, cutoff)
  }
}

test "a cutoff zeroes the free unknowns that are under it, and changes no other" (
  ordinary: Model<i8>,
) {
  model = floats(ordinary)
  held = held_for(model)
  given = model.items[..model.sketch.size]
  system = System.prepare(table_for(model), held) catch _ { return }
  uncut = system.solve(given, F64.infinity()) catch _ { return }

  // Each unknown is tried as a tie with the cutoff, and as just under it.
  for tie in uncut {
    for cutoff in [tie.abs(), tie.abs().nextafter(F64.infinity())] {
      expected = List.filled_by(uncut.size, row => {
        if -cutoff < uncut[row] < cutoff and not held.has(row) { 0.0 } else { uncut[row] }
      })

      expect bits_of(system.solve(given, F64.infinity(), cutoff)) == bits_of(expected)
    }
  }
}

test "every layout gives the same answer or refusal" (ordinary: Model<i8>, extreme: Model<F64>) {
  layout = each(Layout.all)
  for model in [floats(ordinary), extreme] {
    for tolerance in [0.0, F64.infinity()] {
      for cutoff in cutoffs {
        expect bits_or_refusal(model, layout, tolerance, cutoff)
          == bits_or_refusal(model, none, tolerance, cutoff)
      }
    }
  }
}

test "a table whose rows each have one large entry is always solved" (ordinary: Model<i8>) {
  model = floats(ordinary)
  held = held_for(model)
  var table = table_for(model)

  // The free rows' large entries are in the free columns, in reverse order.
  free = List.filled_by(table.size(), row => row).filter(row => not held.has(row))
  for i, row in free { table.set_widening(row, free[free.size - 1 - i], 1000.0) }
  expect System.prepare(table, held).solve(model.items[..table.size()], 1e-9) succeeds
}

test "a limit of just a system's slots is accepted in every layout, and less is refused" (
  ordinary: Model<i8>,
  shortfall: u8,
) {
  model = floats(ordinary)
  held = held_for(model)
  slots = (System.prepare(table_for(model), held) catch _ { return }).slots()
  table = table_for(model, each(Layout.all))
  expect System.prepare(table, held, slots).slots() == slots
  for limit in [slots - 1, slots - 1 - shortfall, Int.min_value()] {
    expect System.prepare(table, held, limit) fails :over_limit
  }
}
