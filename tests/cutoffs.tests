// Answers are compared by their bits, since `==` can't tell 0 from -0.
import banded { Layout, Misfit, SolveProblem, System, Table }
import ./systems { beam, bits_of, is_within, refusal, table_in, table_of }

fn identity(layout: Layout) -> Table<F64> {
  table_of([[1.0, 0.0, 0.0], [0.0, 1.0, 0.0], [0.0, 0.0, 1.0]], layout)
}

test "a beam that's loaded in the middle is exactly level there" {
  system = System.prepare(beam(4, each(Layout.all)), [0, 8])
  loads = [0.0, 0.0, 0.0, 0.0, -6.0, 0.0, 0.0, 0.0, 0.0, 0.0]
  answer = system.solve(loads, 1e-9, cutoff: 1e-12)
  expect is_within(answer, [0.0, -6.0, -5.5, -4.5, -8.0, 0.0, -5.5, 4.5, 0.0, 6.0], 1e-9)

  var expected = system.solve(loads, 1e-9)
  expect expected[5] != 0.0
  expected[5] = 0.0
  expect bits_of(answer) == bits_of(expected)
}

test "just the unknowns under the cutoff become 0, and just in that solve" {
  system = System.prepare(identity(each(Layout.all)))
  tiny = [1e-13, -1e-13, 5.0]
  expect bits_of(system.solve(tiny, 1e-9, 1e-12)) == bits_of([0.0, 0.0, 5.0])
  expect bits_of(system.solve([1e-12, -1e-12, 9e-13], 1e-9, 1e-12)) == bits_of([1e-12, -1e-12, 0.0])
  expect bits_of(system.solve(tiny, 1e-9)) == bits_of(tiny)
  expect bits_of(system.solve(tiny, 1e-9, each(0.0, -0.0))) == bits_of(tiny)
}

test "an unknown of -0 only loses its sign to a cutoff above 0" {
  system = System.prepare(table_of([[-1.0]], each(Layout.all)))
  expect bits_of(system.solve([0.0], 0.0)) == bits_of([-0.0])
  expect bits_of(system.solve([0.0], 0.0, each(0.0, -0.0))) == bits_of([-0.0])
  expect bits_of(system.solve([0.0], 0.0, 5e-324)) == bits_of([0.0])
}

test "a bad cutoff is refused, after the length, the items and the tolerance" {
  system = System.prepare(identity(each(Layout.all)))
  cutoff = each(-1.0, -5e-324, F64.infinity(), -F64.infinity(), F64.nan())
  expect system.solve([1.0, 2.0, 3.0], 1e-9, cutoff) fails :bad_cutoff
  expect system.solve([1.0, 2.0, 3.0], -1.0, cutoff) fails :bad_tolerance
  expect system.solve([1.0, F64.nan(), 3.0], 1e-9, cutoff) fails :item_not_finite(1)
  expect system.solve([1.0, 2.0], 1e-9, cutoff) fails :wrong_length(2)
  expect "{SolveProblem.bad_cutoff}" == "a cutoff can't be negative, infinite or NaN"
}

test "F32s are cut off too" {
  table = table_in<F32>([[2.0, 0.0], [0.0, 2.0]], each(Layout.all))
  answer = System.prepare(table).solve([F32(2e-8), 3.0], 0.001, 1e-6)
  expect bits_of(answer.map(unknown => F64(unknown))) == bits_of([0.0, 1.5])
}

test "the cutoff applies to an unknown once it's rounded to an F32" {
  third = F32(0.33333334)  // This is rounded up, so a third is under it until that's rounded too.
  system = System.prepare(table_in<F32>([[3.0]], each(Layout.all)))
  expect system.solve([F32(1)], 1e-6, third) == [third]
}

test "the cutoff is in the unknowns' units, even if the table is scaled" {
  unit = each(1e-200, 1e200)
  system = System.prepare(table_of([[unit, 0.0], [0.0, unit]], each(Layout.all)))
  expect system.solve([0.5 * unit, 2.0 * unit], unit, 1.0) == [0.0, 2.0]
}

test "an unknown that's cut off still counts toward the others" {
  system = System.prepare(table_of([[1.0, -1024.0], [0.0, 1.0]], each(Layout.all)))
  expect system.solve([0.0, 0.5], 512.0, 1.0) == [512.0, 0.0]
}

test "a held value is kept, however tiny" {
  system = System.prepare(identity(each(Layout.all)), [0, 1])
  expect bits_of(system.solve([1e-13, -0.0, 1e-13], 1e-9, 1e-12)) == bits_of([1e-13, -0.0, 0.0])
}

test "an answer is refused if its zeros make it miss a load" {
  system = System.prepare(table_of([[1e12]], each(Layout.all)))
  expect system.solve([0.1], 1e-9) succeeds
  expect refusal(system, [0.1], 1e-9, 1e-12) == :misfit(Misfit { row: 0, amount: 0.1 })
  expect system.solve([0.1], 0.1, 1e-12) == [0.0]
}

test "an answer that only fits with its zeros is given" {
  // The last row says that unknown 0 is 0, but rounding leaves it at 3.7e-17.
  table = table_of([[1.0, 1.0, 1.0], [3.0, 1.0, 2.0], [1.0, 0.0, 0.0]], each(Layout.all))
  system = System.prepare(table)
  loads = [2.0, 3.0, 0.0]
  expect system.solve(loads, 0.0) fails :misfit(_)
  expect system.solve(loads, 0.0, 1e-12) == [0.0] + system.solve(loads, 1e-9)[1..]
}

test "a cutoff doesn't hide an answer that overflows" {
  system = System.prepare(table_of([[1e-200]], each(Layout.all)))
  expect system.solve([1e200], F64.infinity(), F64.max_value()) fails :not_finite
}
