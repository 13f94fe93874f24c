// Tables whose rows or unknowns are in very different units.
import banded { Layout, System }
import ./systems { is_close, is_within, table_in, table_of }

test "one row in much larger units doesn't make a table look singular" {
  layout = each(Layout.all)
  wide = table_of([[2.0, 1e17, 1e17], [1.0, 1.0, 0.0], [1.0, 0.0, 1.0]], layout)
  expect is_close(System.prepare(wide).solve([2e17, 2.0, 2.0], 1000.0), [1.0, 1.0, 1.0])

  narrow = table_in<F32>([[2.0, 1e8, 1e8], [1.0, 1.0, 0.0], [1.0, 0.0, 1.0]], layout)
  answer = System.prepare(narrow).solve([F32(2e8), 2.0, 2.0], 1000.0)
  expect is_within(answer, [1.0, 1.0, 1.0], 1e-6)
}

test "one row in much larger units doesn't swamp another" {
  table = table_of([[2.0, 2e20], [1.0, 1.0]], each(Layout.all))
  expect is_close(System.prepare(table).solve([2e20, 2.0], 1e5), [1.0, 1.0])
}
