# banded
Square tables whose entries cluster near the diagonal, as in models of beams, pipes and chains. You supply the occupied positions, and the package stores them in whichever of three layouts takes the fewest slots. It also [solves](#solving) a table of floats for its unknowns.

Add it to a program with `stet add PATH/TO/THIS/FOLDER local/banded`.

```stet
import local/banded { Pattern, Position, Table }

fn main() {
  // A chain of 100 links, each of which touches itself and its neighbors.
  var positions = List<Position>()
  for row in 0..100 {
    for column in max(row - 1, 0)..min(row + 2, 100) { positions.push(Position { row, column }) }
  }

  var table = Table(Pattern(100, positions), 0.0)  // 0.0 is the background.
  for at in positions { table.set(at.row, at.column, if at.row == at.column { 2.0 } else { -1.0 }) }
  Console.print("{table.layout()}, {table.price().slots()} slots")  // band, 302 slots
  Console.print("{table.get(0, 1)} {table.get(0, 99)}")  // -1 0

  // `set` would refuse this cell, since it's outside the band.
  table.set_widening(0, 99, -1.0)
  Console.print("{table.layout()}, {table.price().slots()} slots")  // diagonals, 307 slots

  Console.print("{table.row(0).map(entry => entry.column)}")  // [0, 1, 99]
  Console.print("{table.multiply(List.filled(100, 1.0))[99]}")  // 1
}
```

demo/main.stet is a longer example, which draws its tables.

## The layouts
A slot holds one value, or one number of a layout's index. For a table of n rows:

| Layout | Stores | Values | Index | Suits |
|-|-|-|-|-|
| `:band` | every diagonal from the lowest in use to the highest | n for each diagonal | 2 | chains and beams |
| `:diagonals` | each diagonal that's in use, whole | the diagonals' lengths | 2 for each diagonal | rings and grids |
| `:skyline` | each row, from its first entry to its last | the rows' lengths | 2n + 3 | rows of uneven length |

A tie goes to the one that's listed first.

An *entry* is a position that you supplied or wrote to, whatever it holds. Every other cell holds the *background*. A layout may store some of those cells too, as *padding*, and a bit beside each value says which it is. Widening into another layout keeps the entries but may drop padding, so `set` can then refuse a cell that it would have accepted.

## Calls
Rows and columns count from 0. Values can be of any type that can be copied and holds no borrow. Where a call takes a `layout`, leave it out to get the cheapest.

| Call | What it does |
|-|-|
| `Pattern(size, positions)` | Takes the occupied positions, in any order. They may repeat. |
| `pattern.price(layout)`, `pattern.cheapest()` | Prices a layout, which has to be named, or picks one, without making room for values. |
| `pattern.transposed()`, `pattern.plus(positions)` | Returns the pattern that transposing or widening would give. |
| `Table(pattern, background, layout)` | Builds a table whose entries all start as the background. |
| `size()`, `layout()`, `price()`, `pattern()`, `background` | Describe the table. |
| `get(row, column)` | Returns a value. Outside the stored shape, even past the table's edge, that's the background. |
| `has(row, column)`, `stores(row, column)` | Say whether a cell is an entry, and whether it's inside the stored shape. |
| `set(row, column, value)` | Writes inside the stored shape, and refuses any other cell. |
| `set_widening(row, column, value, layout)` | Writes anywhere in the table, and first widens it if it has to. |
| `widen(positions, layout)` | Adds many entries at once. Pass `table.layout()` to keep the layout. |
| `row(row)`, `column(column)` | Return an iterator over a line's entries, in order. Each is an `Entry { row, column, value }`. |
| `entries()`, `entries_by_column()` | List every entry. |
| `converted(layout)`, `transposed(layout)` | Return a new table. |
| `multiply(vector)` | Multiplies a table of floats by a column vector, as if every cell were stored. |
| `multiply_with(vector, zero, add, times)` | Does so with your own arithmetic, as in `table.multiply_with(vector, 0, (a, b) => a + b, (a, b) => a * b)` for Ints. A sum's order and grouping mustn't matter to `add`, and adding `zero` has to change nothing. |

A product is the same in every layout. But when the background counts, a row isn't added up from left to right. So floats may round differently from a full table, and by a lot if huge items cancel or overflow. With a background of 1 and no entries, `[0, 1, 1e30, -1e30]` gives 1 and not 0, and `[-1e308, 0, 1e308, 1e308]` gives Infinity. The background is also multiplied by every item, and runs of those terms are added up ahead of time, so your arithmetic may overflow on a term or a sum that no row needs. Plain Ints then panic, and Ints that wrap give the exact answer.

A call that's refused changes nothing, and fails with a `Problem`:

| Problem | When |
|-|-|
| `:bad_size(size)` | The size isn't from 0 to 2^31. Past that, a price might not fit in an Int. |
| `:outside_table(position)` | The position is past the table's edge. Widening never changes the size. |
| `:outside_shape(position)` | `set` was given a cell that isn't stored. |
| `:wrong_length(length)` | The vector doesn't have one item for each column. |
| `:too_large(values)` | The layout needs more than the 2^48 values that a list can hold. |

Memory runs out long before that last limit. Entries that are scattered, or fill a long column, can take about n² slots in every layout, and running out stops the program, as it does if you transpose a million rows with one of them full. So if you aren't sure of a pattern, price it before you build, widen or transpose.

## Solving
Prepare a table of F64 or F32 once, and then solve it for each set of loads. Unknowns that are *held*, such as supports or known pressures, have values that you give. The others are *free*.

```stet
import local/banded { Pattern, Position, System, Table }

// One element of a beam. Each of its two ends has a deflection and a slope.
const element: [[F64; 4]; 4] = [
  [12.0, 6.0, -12.0, 6.0],
  [6.0, 4.0, -6.0, 2.0],
  [-12.0, -6.0, 12.0, -6.0],
  [6.0, 2.0, -6.0, 4.0],
]

fn main() {
  // Two elements share their middle node, so there are six unknowns.
  var positions = List<Position>(), values = List<F64>()
  for e in 0..2 {
    for i in 0..4 {
      for j in 0..4 {
        positions.push(Position { row: 2 * e + i, column: 2 * e + j })
        values.push(element[i][j])
      }
    }
  }

  var beam = Table(Pattern(6, positions), 0.0)
  for n, at in positions { beam.set(at.row, at.column, beam.get(at.row, at.column) + values[n]) }

  // A wall supports the left end, and holds its deflection and its slope.
  system = System.prepare(beam, [0, 1], limit: 1000)

  // The first two items are the held values. The rest are loads: 6 downward at the right end.
  answer = system.solve([0.0, 0.0, 0.0, 0.0, -6.0, 0.0], 1e-9)
  Console.print("{answer.map(x => x.round())}")  // [0, 0, -5, -9, -16, -12]

  // The held rows of the product are the wall's force and moment.
  Console.print("{beam.multiply(answer)[..2].map(x => x.round())}")  // [6, 12]
}
```

| Call | What it does |
|-|-|
| `System.prepare(table, held, limit)` | Returns a system, which later changes to the table don't affect. `held` may be in any order, and may repeat. Leave it out to hold nothing, and leave out `limit` to allow any number of slots. |
| `system.slots()` | Says how many slots it takes, counting its indexes and what it keeps of the table. That's the same in every layout. |
| `system.solve(given, tolerance, cutoff)` | Returns every unknown. `given` has an item for each row: its load if its unknown is free, or else that unknown's value. Leave out the [`cutoff`](#tiny-unknowns) to keep tiny unknowns. |

A free row's *misfit* is the absolute difference between its load and its item in `table.multiply(answer)`. You only get an answer if it's finite and no misfit exceeds the tolerance. The tolerance is in the loads' units, and has to allow for rounding, which is about an epsilon of the largest term in a row.

The method is elimination with row exchanges, so the table needn't be symmetric, and its main diagonal may hold zeros. A table whose numbers are all tiny or all huge is scaled first.

A ring is eliminated round both sides at once, which keeps its numbers from growing, so it doesn't matter how it's numbered. That's done by renumbering the unknowns inside the system, whenever a search from neighbor to neighbor brings each row's free unknowns within a span of 64, and shortens the longest span by 4 or more. Other tables are taken as you numbered them. So a sound ring can still be refused if its rows reach across more than about 30 unknowns, or if it shares its table with a full free row or column, or with a wide grid.

Elimination is always done in F64s. So a table of F32s gets the unknowns that the same numbers would as F64s, rounded once at the end. To save slots, it only drops cells that fill in at under about 1e-45 of its smallest entry. The cutoff applies to those rounded unknowns, and misfits are worked out in the table's own floats.

**Unknowns may be in any units, and one row may be in much larger ones.** If a row's entry is over 1,000 times every other in its column, or is the only one there, the row counts for that many times less when other columns choose their pivots. So `[2, 2e20], [1, 1]` is solved accurately, as are several such rows that keep to columns of their own. The limit is that large rows which share their large columns look just like unknowns in other units, and are taken for that. They can then swamp the smaller rows, so that a sound table is refused, or gets a poor answer under a tolerance that suits the large rows. Scale such rows, and their loads, yourself. A row that's under 1,000 times larger can cost about three digits.

**Rounding can hide that a table is singular,** and the tolerance is the only rule for that. Preparing only refuses a table if an unknown has nothing but exact zeros, or cells that were dropped as above, left to determine it. `[49, 49], [1, 1]` is singular, but is prepared. The loads `[49, 2]` are then refused for their misfit, and `[49, 1]` get one of their many answers. So an answer doesn't show that a model is properly supported, and on a table that's nearly singular, a small misfit doesn't mean a small error. Rounding can also make such a table look singular.

**The unknown that a refusal names can be wrong.** It's the one that moves most, weighed by its column's largest entry, in a motion that the free rows don't resist. A row in larger units is allowed for, as above. Rounding also moves determined unknowns a little, so one of those can be named if the supported part is itself nearly singular, or if several rows that share columns are in much larger units than the rest.

| `PrepareProblem` | When |
|-|-|
| `:background_not_zero` | The table's background isn't zero. |
| `:held_outside_table(unknown)` | A held unknown is outside the table. |
| `:entry_not_finite(position)` | An entry is infinite or NaN. This is the first, in row order. |
| `:over_limit` | The system needs more slots than `limit`. |
| `:undetermined(unknown)` | The free rows don't determine the free unknowns, such as this one. |

| `SolveProblem` | When |
|-|-|
| `:wrong_length(length)` | The list doesn't have one item for each row. |
| `:item_not_finite(index)` | An item is infinite or NaN. This is the first. |
| `:bad_tolerance` | The tolerance is negative or NaN. |
| `:bad_cutoff` | The cutoff is negative, infinite or NaN. |
| `:not_finite` | The answer or a misfit is infinite or NaN. |
| `:misfit(Misfit { row, amount })` | A misfit exceeds the tolerance. This is the largest, and the first of equals. |

A system of n rows takes 6n + 4 slots, and two more for each number that it keeps: the free rows' entries that aren't zero, and the cells that elimination leaves on either side of its pivots. One that's renumbered takes n more. A ring with three entries in each row takes up to about 24n. A wide grid isn't renumbered, so it takes about 4n times its width, and scattered entries or a full row can take n². Running out of memory stops the program, so give a limit if you aren't sure. Accepted or refused, preparing takes at most about 2.5 times the limit in memory, at 8 bytes for a slot.

### Tiny unknowns
Rounding leaves dust in an answer, such as a slope of 1.4e-15 where a beam is level. Give a *cutoff*, and each free unknown whose absolute value is less than that comes back as exactly 0, with no minus sign. The others are just what they'd be without it.

```stet
  // The same beam, supported at both ends and loaded in the middle, where unknown 3 is its slope.
  supported = System.prepare(beam, [0, 4])
  loads = [0.0, 0.0, -7.0, 0.0, 0.0, 0.0]
  Console.print("{supported.solve(loads, 1e-9)[3]}")  // 6.938893903907228e-17
  Console.print("{supported.solve(loads, 1e-9, cutoff: 1e-12)[3]}")  // 0
```

The cutoff is in the unknowns' units, and applies to that one solve. Leaving it out is the same as giving 0 or -0, which changes nothing.
- A held value is kept exactly, however tiny it is.
- The tolerance applies to the answer that you get, with its zeros. In a stiff model, a tiny unknown can carry a large load: `[1e12]` with a load of 0.1 has the answer 1e-13, so a cutoff of 1e-12 makes it miss by 0.1, and it's refused with `:misfit`. Lower the cutoff or raise the tolerance. The zeros can also bring an answer within a tolerance that it would have missed.

## Speed
`get` and `set` take constant time, apart from a binary search among the diagonals. Converting, transposing and widening rebuild the table, so give `widen` all of your new positions at once. A skyline's column walk asks each row that's within reach of its longest, so use `entries_by_column` to go through every column.

Don't fill an empty table with `set_widening`, since it may rebuild for nearly every row. A chain of 100,000 links took almost three minutes that way. Supply the positions first, as in the example. If you know that the entries form a band, you can pass `:band` instead, which filled a million links in under a second.

Empty rows aren't free. Listing and rebuilding visit every row, and pricing a skyline takes at least 8 bytes for every row. `cheapest` prices one too, unless another layout costs no more than a skyline's index.

bench/main.stet times each call. With a million rows and five entries in each, one run took about 8 ms to multiply, 4 to 7 ms for each million reads, and 120 to 240 ms to rebuild. A background that isn't zero made multiplying take 250 to 450 ms. Preparing such a table, or a ring, took about 400 ms, and each solve about 60 ms, with or without a cutoff.

## What's proved
These hold for every size, pattern and layout, given enough memory. They're proved for tables of F64, and those about solving for F32 too. Other types run the same code.

**Reading and writing**
- A new table's entries are exactly the positions that you supplied.
- A cell that's outside the stored shape, or isn't an entry, reads as the background.
- A write changes its own cell and no other. `set` accepts exactly the cells that are stored.
- A write or a widening that's refused changes nothing.
- A walk gives each entry of its row or column once, in order, and nothing else. `pattern()`, `entries` and `entries_by_column` do the same for the whole table.

**Layouts**
- Prices and stored cells are as [The layouts](#the-layouts) says, and a table holds as many values as its price says.
- Unless you name a layout, a table gets the cheapest whenever it's built or rebuilt, and a tie goes to the one that's listed first. No band, list of diagonals or skyline could hold its entries in fewer slots. `set_widening` only rebuilds for a cell that isn't stored.
- Converting, transposing and widening keep every entry and its value, and add none but those that you ask for. They fail only for a position that's outside the table, or a layout that needs more than 2^48 values.

**Products**
- With a background of zero and a vector of finite items, `multiply` gives exactly what adding up each row of a full table from left to right would, rounding included.
- With any background, `multiply_with` on Ints that wrap (`+%` and `*%`) gives the exact answer whenever it fits in an Int.

**Solving**

It isn't proved that you get an answer, or that a refusal is right. Some tables that have an answer are refused, as [Solving](#solving) describes. What's proved is about the answers and systems that you do get.
- An answer is finite and keeps your held values exactly. Multiplied by the table as it was when prepared, it gives back each free row's load within your tolerance. That's checked on every call, after any cutoff, and the proof is that no answer escapes the check. It doesn't show that the unknowns are close to the true ones.
- A cutoff turns each free unknown that's under it into 0, with no minus sign, and leaves every other exactly as it would be without one. So a cutoff of 0 changes no unknown.
- A cutoff that's negative, infinite or NaN never gets an answer.
- The number that `slots()` gives is never over your limit. That it counts all of a system's slots is only tested.
- Preparing doesn't change the table, and no solve affects a later one. The compiler checks that they only read.

**No panics or endless loops**
- Making and pricing a pattern, and building, reading, writing, converting, transposing, widening, listing, walking, `multiply`, preparing and solving all end without a panic.
- So does `multiply_with`, with a float's `+` and `*` or with Ints that wrap. Other arithmetic may panic, as plain Ints do when they overflow.

## What's only tested
- A product of floats when the background isn't zero, or an item is infinite or NaN, on tables of up to 70,000 rows. The large tests use whole numbers, whose sums are exact.
- That such a product is the same in every layout, and that unless a sum overflows, a row of n terms is within n epsilons of a full table's, relative to the total size of its terms. Both are tested on up to 7 rows.
- A product with any other arithmetic, such as `+` on Ints, and that its failure reaches you.
- That widening within a layout keeps every cell that was stored, padding included.
- That elimination rounds just as it would on the full table, given the same order and the same rule for pivots, on up to 24 rows, and that some sample beams and tables of tiny or huge numbers get their answers.
- That chains and rings which are far from singular get their answers, numbered forward, backward or at random, on up to 500 rows. A few rings are tried on a million.
- That tables get accurate answers with their unknowns in mixed units, and with one row in much larger ones, on up to 9 rows.
- That F32s get the same refusal to prepare as F64s, or their answer rounded, on up to 40 rows, and that long pipes and chains of F32s get accurate answers.
- That an answer, a refusal to solve and a system's slots are the same in every layout, on up to 7 rows.
- That a solve is refused for its misfit just when the answer, with any zeros from its cutoff, misses a load by more than the tolerance, on up to 7 rows.
- That `slots()` counts what's described above, that a limit of just that many is accepted, and that a ring's and a beam's slots grow with their rows. A script tries tables of a million rows. Memory was only measured by hand.
- That the unknown that a refusal names is undetermined, by comparing with exact arithmetic on up to 7 rows. Those tests mix the unknowns' units, and put one row in much larger ones. Hinged beams are tried on up to 400 elements.
- That preparing and solving refuse bad input, and with which problem, and that a good cutoff is accepted.
- Which `Problem` any other refusal gives, and its message.
