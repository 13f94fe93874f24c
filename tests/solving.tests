import banded { Layout, Misfit, Pattern, PrepareProblem, SolveProblem, System, Table }
import ./samples { at }
import ./systems { beam, bits_of, is_within, refusal, short_chain, table_in, table_of }

test "one system solves many lists, and a later write to the table doesn't reach it" {
  var table = short_chain(each(Layout.all))
  system = System.prepare(table)
  expect is_within(system.solve([1.0, 0.0, 1.0], 1e-9), [1.0, 1.0, 1.0], 1e-9)
  expect is_within(system.solve([0.0, 0.0, 4.0], 1e-9), [1.0, 2.0, 3.0], 1e-9)
  table.set(0, 0, 100.0)
  expect is_within(system.solve([1.0, 0.0, 1.0], 1e-9), [1.0, 1.0, 1.0], 1e-9)
}

test "with every unknown held, the answer is the list" {
  system = System.prepare(short_chain(each(Layout.all)), [0, 1, 2])
  expect system.solve([7.0, 8.0, 9.0], 1e-9) == [7.0, 8.0, 9.0]
  expect bits_of(system.solve([-0.0, 5e-324, 1e308], 0.0)) == bits_of([-0.0, 5e-324, 1e308])
}

test "a table of no rows has an empty answer" {
  expect System.prepare(table_of([], each(Layout.all))).solve([], 1e-9).is_empty()
}

test "a clamped beam bends, and its product gives the reactions" {
  table = beam(2, each(Layout.all))
  answer = System.prepare(table, [0, 1]).solve([0.0, 0.0, 0.0, 0.0, -6.0, 0.0], 1e-9)
  expect is_within(answer, [0.0, 0.0, -5.0, -9.0, -16.0, -12.0], 1e-9)
  expect is_within(table.multiply(answer), [6.0, 12.0, 0.0, 0.0, -6.0, 0.0], 1e-9)
}

test "a beam with no support is refused" {
  expect System.prepare(beam(2, each(Layout.all))) fails :undetermined(_)
}

test "a beam of 1,000 elements bends to within 0.1%" {
  loads = List.filled_by(2002, row => if row == 2000 { -6.0 } else { 0.0 })
  answer = System.prepare(beam(1000, each(Layout.all)), [0, 1]).solve(loads, 0.001)
  expect (answer[2000] + 2e9).abs() <= 2e6
}

test "held unknowns may repeat, in any order" {
  pipes = table_of([[1.0, -1.0, 0.0], [-1.0, 4.0, -3.0], [0.0, -3.0, 3.0]], each(Layout.all))
  answer = System.prepare(pipes, [2, 0, 2]).solve([10.0, 0.0, 2.0], 1e-9)
  expect is_within(answer, [10.0, 4.0, 2.0], 1e-9)
  expect is_within(pipes.multiply(answer), [6.0, 0.0, -6.0], 1e-9)
}

test "the main diagonal may hold zeros, in any units" {
  unit = each(1.0, 1e-30)
  table =
    table_of([[0.0, 2.0 * unit, 0.0], [unit, 0.0, unit], [0.0, unit, 3.0 * unit]], each(Layout.all))
  answer = System.prepare(table).solve([4.0 * unit, 4.0 * unit, 11.0 * unit], 1e-9 * unit)
  expect is_within(answer, [1.0, 2.0, 3.0], 1e-9)
}

test "the main diagonal may hold tiny numbers" {
  table = table_of([[1e-20, 1.0], [1.0, 1.0]], each(Layout.all))
  expect is_within(System.prepare(table).solve([1.0, 2.0], 1e-9), [1.0, 1.0], 1e-9)
}

test "F32s solve too" {
  table = table_in<F32>([[0.0, 2.0], [4.0, 0.0]])
  expect System.prepare(table).solve([F32(6), 4.0], 0.0) == [1.0, 3.0]
}

test "a misfit may equal the tolerance but not exceed it" {
  system = System.prepare(table_of([[1.0, 1.0], [0.0, 1.0]], each(Layout.all)), [1])
  expect refusal(system, [1.0, 1e20], 0.5) == :misfit(Misfit { row: 0, amount: 1.0 })
  expect system.solve([1.0, 1e20], 1.0) == [-1e20, 1e20]
}

test "the largest misfit is named, and the first of equals" {
  // The held unknown swallows every load, so each misfit is its row's load.
  rows = List.filled_by(5, r => List.filled_by(5, c => if c == r or c == 4 { 1.0 } else { 0.0 }))
  system = System.prepare(table_of(rows, each(Layout.all)), [4])
  expect refusal(system, [1.0, -3.0, 3.0, 2.0, 1e20], 0.5)
    == :misfit(Misfit { row: 1, amount: 3.0 })
}

test "an answer that overflows is refused, whatever the tolerance" {
  system = System.prepare(table_of([[1e-200]], each(Layout.all)))
  expect system.solve([1e200], each(0.0, F64.infinity())) fails :not_finite
}

test "a misfit that overflows is refused, even after a row that misses" {
  // Row 1 starts with 1e308 + 1e308, though its answer is finite.
  table = table_of(
    [[1.0, 0.0, 1.0, 0.0], [0.0, 1.0, 1.0, 1.0], [0.0, 0.0, 1.0, 0.0], [0.0, 0.0, 0.0, 1.0]],
    each(Layout.all),
  )
  system = System.prepare(table, [2, 3])
  expect system.solve([1.0, 1e308, 1e308, -1e308], each(0.0, F64.infinity())) fails :not_finite
}

test "a held row's reaction may overflow without a refusal" {
  table = table_of([[1e308, 1e308], [0.0, 1.0]], each(Layout.all))
  answer = System.prepare(table, [0]).solve([10.0, 2.0], 0.0)
  expect answer == [10.0, 2.0]
  expect table.multiply(answer) == [F64.infinity(), 2.0]
}

test "an unknown that nothing determines is named, unless it's held" {
  table = table_of([[1.0, 0.0, 0.0], [0.0, 0.0, 0.0], [0.0, 0.0, 1.0]], each(Layout.all))
  expect System.prepare(table) fails :undetermined(1)
  expect System.prepare(table, [1]).solve([5.0, 6.0, 7.0], 1e-9) == [5.0, 6.0, 7.0]
}

test "a bad list or tolerance is refused, and the next solve works" {
  table = table_of([[1.0, 0.0, 0.0], [0.0, 0.0, 0.0], [0.0, 0.0, 1.0]], each(Layout.all))
  system = System.prepare(table, [1])
  expect system.solve([5.0, 6.0], 1e-9) fails :wrong_length(2)
  expect system.solve([5.0, 6.0, 7.0, 8.0], 1e-9) fails :wrong_length(4)
  expect system.solve([5.0, F64.infinity(), F64.nan()], 1e-9) fails :item_not_finite(1)
  expect system.solve([5.0, 6.0, 7.0], -1.0) fails :bad_tolerance
  expect system.solve([5.0, 6.0, 7.0], F64.nan()) fails :bad_tolerance
  expect system.solve([5.0, 6.0, 7.0], -0.0) == [5.0, 6.0, 7.0]
}

test "a held unknown that's outside the table is named" {
  outside = each(3, -1)
  expect System.prepare(short_chain(each(Layout.all)), [0, outside, 9]) fails :held_outside_table(
    outside
  )
}

test "the background has to be zero" {
  table = short_chain(each(Layout.all))
  expect System.prepare(
    Table(table.pattern(), each(1.0, F64.nan()), table.layout())
  ) fails :background_not_zero
  expect System.prepare(Table(table.pattern(), -0.0), [0, 1, 2]) succeeds
}

test "the first entry that isn't finite is named, even in a held row" {
  var table = short_chain(each(Layout.all))
  table.set(1, 2, each(F64.nan(), -F64.infinity()))
  table.set(2, 1, F64.nan())
  expect System.prepare(table) fails :entry_not_finite(at(1, 2))
  expect System.prepare(table, [1]) fails :entry_not_finite(at(1, 2))
}

test "preparing looks at the background, the held unknowns, the entries and the limit, in order" {
  layout = each(Layout.all)
  corner = Pattern(2, [at(0, 0)])
  var on_ones = Table(corner, 1.0, layout), table = Table(corner, 0.0, layout)
  on_ones.set(0, 0, F64.nan())
  table.set(0, 0, F64.nan())
  expect System.prepare(on_ones, [7], limit: 0) fails :background_not_zero
  expect System.prepare(table, [7], limit: 0) fails :held_outside_table(7)
  expect System.prepare(table, limit: 0) fails :entry_not_finite(at(0, 0))

  table.set(0, 0, 1.0)
  expect System.prepare(table, limit: 0) fails :over_limit
  expect System.prepare(table) fails :undetermined(1)
}

test "a refusal's message names what was wrong" {
  expect "{PrepareProblem.entry_not_finite(at(1, 2))}" == "row 1, column 2 is infinite or NaN"
  expect "{SolveProblem.misfit(Misfit { row: 4, amount: 0.5 })}"
    == "row 4 misses its load by 0.5, which is over the tolerance"
}
