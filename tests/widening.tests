import banded { Layout, Pattern, Table }
import ./samples { at, chain, numbered }

test "a write just outside a band widens it" {
  var table = numbered(chain(10))
  table.set_widening(2, 4, 5)
  expect (table.layout(), table.price().values) == (:band, 40)
  expect table.row(2).map(entry => entry.value) == [121, 122, 123, 5]
  expect table.stores(3, 5) and not table.has(3, 5)
}

test "a write in a far corner changes the layout, unless one is named" {
  var free = numbered(chain(10)), held = numbered(chain(10))
  free.set_widening(0, 9, 5)
  held.set_widening(0, 9, 5, :band)
  expect (free.layout(), free.price().slots()) == (:diagonals, 37)
  expect (held.layout(), held.price().slots()) == (:band, 112)
}

test "a write inside the shape leaves the layout alone" {
  var table = numbered(chain(10), :skyline)
  table.set_widening(2, 3, 5)
  expect (table.layout(), table.get(2, 3)) == (:skyline, 5)
}

test "a table that starts empty ends in the cheapest layout for what was written" {
  var table = Table(Pattern(20, []), 0)
  for i in 0..20 { table.set_widening(i, i, 1) }
  for i in 0..20 { table.set_widening(19, 19 - i, 1) }
  expect (table.layout(), table.price().values) == (:skyline, 39)
}

test "widening makes room for several positions, and keeps the values of those it already had" {
  var table = numbered(chain(4), each(Layout.all))
  table.widen([at(0, 3), at(0, 1), at(3, 0), at(0, 3)], each(Layout.all))
  expect table.row(0).map(entry => (entry.column, entry.value)) == [(0, 100), (1, 101), (3, 0)]
  expect table.set(3, 0, 9) succeeds
}

test "nothing widens a table past its edge" {
  var table = numbered(chain(4))
  expect table.set_widening(0, 4, 5) fails :outside_table(at(0, 4))
  expect table.widen([at(0, 3), at(-1, 0)]) fails :outside_table(at(-1, 0))
  expect table.pattern().positions == chain(4).positions and not table.stores(0, 3)
}

test "a widening that no list could hold leaves the table as it was" {
  size = 1 << 24
  var table = Table(Pattern(size, [at(0, size - 1)]), 0)
  table.set(0, size - 1, 5)
  expect table.set_widening(size - 1, 0, 6, :band) fails :too_large(_)
  expect table.get(0, size - 1) == 5 and table.price().slots() == 3
}
