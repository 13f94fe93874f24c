# banded
This package stores and solves square tables whose entries cluster near the diagonal, as in models of beams, pipes and chains. You say which positions are occupied, and it stores them in whichever of three layouts takes the fewest slots. You can then read, write, transpose and multiply the table, and solve a table of floats for its unknowns.

This page shows how to [build a table](#building-a-table) and [solve it](#solving). It then says [what's proved](#whats-proved) and [what's only tested](#whats-only-tested), and ends with the package's [limits](#limits).

## Running the examples
Make a program, and add this package to it. Put the path of this package's folder in place of `../banded`.

```sh
stet new example tool empty
cd example
stet add ../banded local/banded
```

Each example below is a whole program. Save one as src/main.stet, and run it:

```sh
stet run
```

## Building a table
List the occupied positions in a `Pattern`, build a `Table` from it, and then set the values.

```stet
import local/banded { Pattern, Position, Table }

fn main() {
  // A chain has 100 links, each of which touches itself and its neighbors.
  var positions = List<Position>()
  for row in 0..100 {
    for column in max(row - 1, 0)..min(row + 2, 100) { positions.push(Position { row, column }) }
  }

  var table = Table(Pattern(100, positions), 0.0)  // Every other cell holds this 0.0.
  for at in positions { table.set(at.row, at.column, if at.row == at.column { 2.0 } else { -1.0 }) }
  Console.print("{table.layout()}, {table.price().slots()} slots")
  Console.print("{table.get(0, 1)} {table.get(0, 99)}")

  // `set` would refuse this cell, since it's outside the band.
  table.set_widening(0, 99, -1.0)
  Console.print("{table.layout()}, {table.price().slots()} slots")

  Console.print("{table.row(0).map(entry => entry.column)}")
  Console.print("{table.multiply(List.filled(100, 1.0))[99]}")
}
```

`stet run` prints:

```text
band, 302 slots
-1 0
diagonals, 307 slots
[0, 1, 99]
1
```

### The layouts
A *slot* holds one value, or one number of a layout's index. These are the layouts for a table of n rows.

| Layout | Stores | Values | Index | Suits |
|-|-|-|-|-|
| `:band` | every diagonal from the lowest in use to the highest | n for each diagonal | 2 | chains and beams |
| `:diagonals` | each diagonal that's in use, whole | the diagonals' lengths | 2 for each diagonal | rings and grids |
| `:skyline` | each row, from its first entry to its last | the rows' lengths | 2n + 3 | rows of uneven length |

A tie goes to the one that's listed first.

An *entry* is a position that you supplied or wrote to, whatever it holds. Every other cell holds the *background*. A layout may store some of those cells too, as *padding*, and a bit beside each value says which it is. Widening into another layout keeps the entries but may drop padding, so `set` can then refuse a cell that it would have accepted.

### A table's calls
Rows and columns count from 0. Values can be of any type that can be copied and holds no borrow. Where a call takes a `layout`, leave it out to get the cheapest.

| Call | What it does |
|-|-|
| `Pattern(size, positions)` | Takes the occupied positions, in any order. They may repeat. |
| `pattern.price(layout)`, `pattern.cheapest()` | Prices a layout, which has to be named, or picks one, without making room for values. |
| `pattern.transposed()`, `pattern.plus(positions)` | Returns the pattern that transposing or widening would give. |
| `Table(pattern, background, layout)` | Builds a table whose entries all start as the background. |
| `size()`, `layout()`, `price()`, `pattern()`, `background` | Describe the table. |
| `get(row, column)` | Returns a value. Outside the stored shape, even past the table's edge, that's the background. |
| `has(row, column)`, `stores(row, column)` | Say whether a cell is an entry, and whether it's inside the stored shape. |
| `set(row, column, value)` | Writes inside the stored shape, and refuses any other cell. |
| `set_widening(row, column, value, layout)` | Writes anywhere in the table, and first widens it if it has to. |
| `widen(positions, layout)` | Adds many entries at once. Pass `table.layout()` to keep the layout. |
| `row(row)`, `column(column)` | Return an iterator over a line's entries, in order. Each is an `Entry { row, column, value }`. |
| `entries()`, `entries_by_column()` | List every entry. |
| `converted(layout)`, `transposed(layout)` | Return a new table. |
| `multiply(vector)` | Multiplies a table of floats by a column vector, as if every cell were stored. |
| `multiply_with(vector, zero, add, times)` | Does so with your own arithmetic, as in `table.multiply_with(vector, 0, (a, b) => a + b, (a, b) => a * b)` for Ints. A sum's order and grouping mustn't matter to `add`, and adding `zero` has to change nothing. |

The background counts in a product, and a product is the same in every layout.

### When a call is refused
A call that's refused changes nothing, and fails with a `Problem`.

| Problem | When |
|-|-|
| `:bad_size(size)` | The size isn't from 0 to 2^31. Past that, a price might not fit in an Int. |
| `:outside_table(position)` | The position is past the table's edge. Widening never changes the size. |
| `:outside_shape(position)` | `set` was given a cell that isn't stored. |
| `:wrong_length(length)` | The vector doesn't have one item for each column. |
| `:too_large(values)` | The layout needs more than the 2^48 values that a list can hold. |

## Solving
Prepare a table of F64 or F32 once, and then solve it for each set of loads. Unknowns that are *held*, such as supports or known pressures, have values that you give. The others are *free*, and solving finds them.

```stet
import local/banded { Pattern, Position, System, Table }

// This is one element of a beam. Each of its two ends has a deflection and a slope.
const element: [[F64; 4]; 4] = [
  [12.0, 6.0, -12.0, 6.0],
  [6.0, 4.0, -6.0, 2.0],
  [-12.0, -6.0, 12.0, -6.0],
  [6.0, 2.0, -6.0, 4.0],
]

fn main() {
  // Two elements share their middle node, so there are six unknowns.
  var positions = List<Position>(), values = List<F64>()
  for e in 0..2 {
    for i in 0..4 {
      for j in 0..4 {
        positions.push(Position { row: 2 * e + i, column: 2 * e + j })
        values.push(element[i][j])
      }
    }
  }

  var beam = Table(Pattern(6, positions), 0.0)
  for n, at in positions { beam.set(at.row, at.column, beam.get(at.row, at.column) + values[n]) }

  // A wall supports the left end, and holds its deflection and its slope.
  system = System.prepare(beam, [0, 1], limit: 1000)

  // The first two items are the held values. The rest are loads: 6 downward at the right end.
  answer = system.solve([0.0, 0.0, 0.0, 0.0, -6.0, 0.0], 1e-9)
  Console.print("{answer.map(x => x.round())}")

  // The held rows of the product are the wall's force and moment.
  Console.print("{beam.multiply(answer)[..2].map(x => x.round())}")
}
```

`stet run` prints the deflection and the slope of each node, and then the wall's force and moment:

```text
[0, 0, -5, -9, -16, -12]
[6, 12]
```

| Call | What it does |
|-|-|
| `System.prepare(table, held, limit)` | Returns a system, which later changes to the table don't affect. `held` may be in any order, and may repeat. Leave it out to hold nothing, and leave out `limit` to allow any number of slots. |
| `system.slots()` | Says how many slots it takes, counting its indexes and what it keeps of the table. That's the same in every layout. |
| `system.solve(given, tolerance, cutoff)` | Returns every unknown. `given` has an item for each row: its load if its unknown is free, or else that unknown's value. Leave out the [`cutoff`](#tiny-unknowns) to keep tiny unknowns. |

A free row's *misfit* is the absolute difference between its load and its item in `table.multiply(answer)`. You only get an answer if it's finite and no misfit exceeds the tolerance. The tolerance is in the loads' units, and has to allow for rounding. Keep it as tight as you can, since [a small misfit doesn't always mean an accurate answer](#accuracy).

The table needn't be symmetric, its main diagonal may hold zeros, and its unknowns may be in any units.

### When preparing or solving is refused
Preparing fails with a `PrepareProblem`, and solving fails with a `SolveProblem`.

| `PrepareProblem` | When |
|-|-|
| `:background_not_zero` | The table's background isn't zero. |
| `:held_outside_table(unknown)` | A held unknown is outside the table. |
| `:entry_not_finite(position)` | An entry is infinite or NaN. This is the first, in row order. |
| `:over_limit` | The system needs more slots than `limit`. |
| `:undetermined(unknown)` | The free rows don't determine the free unknowns, such as this one. |

| `SolveProblem` | When |
|-|-|
| `:wrong_length(length)` | The list doesn't have one item for each row. |
| `:item_not_finite(index)` | An item is infinite or NaN. This is the first. |
| `:bad_tolerance` | The tolerance is negative or NaN. |
| `:bad_cutoff` | The cutoff is negative, infinite or NaN. |
| `:not_finite` | The answer or a misfit is infinite or NaN. |
| `:misfit(Misfit { row, amount })` | A misfit exceeds the tolerance. This is the largest, and the first of equals. |

### Tiny unknowns
Rounding leaves dust in an answer, such as a slope of 1.4e-15 where a beam is level. Give a *cutoff*, and each free unknown whose absolute value is less than that comes back as exactly 0, with no minus sign. The others are just what they'd be without it.

```stet
import local/banded { Pattern, Position, System, Table }

fn main() {
  // Three links are joined in a chain.
  var positions = List<Position>()
  for row in 0..3 {
    for column in max(row - 1, 0)..min(row + 2, 3) { positions.push(Position { row, column }) }
  }

  var chain = Table(Pattern(3, positions), 0.0)
  for at in positions { chain.set(at.row, at.column, if at.row == at.column { 3.0 } else { -1.0 }) }

  // Its ends are pushed in opposite ways, so the middle link shouldn't move.
  system = System.prepare(chain)
  loads = [7.0, 0.0, -7.0]
  Console.print("{system.solve(loads, 1e-9)[1]}")
  Console.print("{system.solve(loads, 1e-9, cutoff: 1e-12)[1]}")
}
```

`stet run` prints:

```text
-1.6653345369377348e-16
0
```

The cutoff is in the unknowns' units, and applies to that one solve. Leaving it out is the same as giving 0 or -0, which changes nothing. A held value is kept exactly, however tiny it is. The tolerance applies to the answer that you get, with its zeros, so [a cutoff can cost a stiff model its answer](#accuracy).

## What's proved
These hold for every size, pattern and layout, given enough memory. They're proved for tables of F64, and those about solving for F32 too. Other types run the same code.

**Reading and writing**
- A new table's entries are exactly the positions that you supplied.
- A cell that's outside the stored shape, or isn't an entry, reads as the background.
- A write changes its own cell and no other. `set` accepts exactly the cells that are stored.
- A write or a widening that's refused changes nothing.
- A walk gives each entry of its row or column once, in order, and nothing else. `pattern()`, `entries` and `entries_by_column` do the same for the whole table.

**Layouts**
- Prices and stored cells are as [The layouts](#the-layouts) says, and a table holds as many values as its price says.
- Unless you name a layout, a table gets the cheapest whenever it's built or rebuilt, and a tie goes to the one that's listed first. No band, list of diagonals or skyline could hold its entries in fewer slots. `set_widening` only rebuilds for a cell that isn't stored.
- Converting, transposing and widening keep every entry and its value, and add none but those that you ask for. They fail only for a position that's outside the table, or a layout that needs more than 2^48 values.

**Products**
- With a background of zero and a vector of finite items, `multiply` gives exactly what adding up each row of a full table from left to right would, rounding included.
- With any background, `multiply_with` on Ints that wrap (`+%` and `*%`) gives the exact answer whenever it fits in an Int.

**Solving**

It isn't proved that you get an answer, or that a refusal is right. Some tables that have an answer are refused, as [Limits](#limits) describes. What's proved is about the answers and systems that you do get.
- An answer is finite and keeps your held values exactly. Multiplied by the table as it was when prepared, it gives back each free row's load within your tolerance. That's checked on every call, after any cutoff, and the proof is that no answer escapes the check. It doesn't show that the unknowns are close to the true ones.
- A cutoff turns each free unknown that's under it into 0, with no minus sign, and leaves every other exactly as it would be without one. So a cutoff of 0 changes no unknown.
- A cutoff that's negative, infinite or NaN never gets an answer.
- The number that `slots()` gives is never over your limit. That it counts all of a system's slots is only tested.
- Preparing doesn't change the table, and no solve affects a later one. The compiler checks that they only read.

**No panics or endless loops**
- Making and pricing a pattern, and building, reading, writing, converting, transposing, widening, listing, walking, `multiply`, preparing and solving all end without a panic.
- So does `multiply_with`, with a float's `+` and `*` or with Ints that wrap. Other arithmetic may panic, as plain Ints do when they overflow.
- Even so, your own program [can't say `must not panic`](#must-not-panic).

## What's only tested
**Tables and products**
- A product of floats is right when the background isn't zero, or an item is infinite or NaN. That's tested on up to 70,000 rows. The large tests use whole numbers, whose sums are exact.
- Such a product is the same in every layout. Unless a sum overflows, a row of n terms is within n epsilons of a full table's, relative to the total size of its terms. Both are tested on up to 7 rows.
- A product is right with any other arithmetic, such as `+` on Ints, and that arithmetic's failure reaches you.
- Widening within a layout keeps every cell that was stored, padding included.
- A refusal gives the right `Problem`, and the right message.

**Solving**
- Elimination rounds just as it would on the full table, given the same order and the same rule for pivots. That's tested on up to 24 rows.
- Some sample beams, and tables of tiny or huge numbers, get their answers.
- Chains and rings that are far from singular get their answers, numbered forward, backward or at random. That's tested on up to 500 rows, and a few rings are tried on a million. The widest ring has 25 entries in each row.
- Tables get accurate answers with their unknowns in mixed units, and with one row in much larger ones. That's tested on up to 9 rows.
- F32s get the same refusal to prepare as F64s, or their answer rounded. That's tested on up to 40 rows. Long pipes and chains of F32s get accurate answers.
- An answer, a refusal to solve and a system's slots are the same in every layout. That's tested on up to 7 rows.
- A solve is refused for its misfit just when the answer, with any zeros from its cutoff, misses a load by more than the tolerance. That's tested on up to 7 rows.
- `slots()` counts what [Slots and memory](#slots-and-memory) describes, a limit of just that many is accepted, and a ring's and a beam's slots grow with their rows. A script tries tables of a million rows. Memory was only measured by hand.
- The unknown that a refusal names is undetermined. That's compared with exact arithmetic on up to 7 rows, with the unknowns in mixed units and one row in much larger ones. Hinged beams are tried on up to 400 elements.
- Preparing and solving refuse bad input with the right problem, and accept a good cutoff.

## Limits
### Accuracy
The method is elimination with row exchanges, and it's always done in F64s. So a table of F32s gets the unknowns that the same numbers would as F64s, rounded once at the end. To save slots, it only drops cells that fill in at under about 1e-45 of its smallest entry. The cutoff applies to those rounded unknowns, and misfits are worked out in the table's own floats. A table whose numbers are all tiny or all huge is scaled first.

**A long chain can miss by far more than an epsilon.** Rounding usually leaves a misfit of about an epsilon of the largest term in a row, but it can add up along a chain. A million rows of -1, 1.5, -1 miss by 2e-14 when every unknown is 1.

**A small misfit doesn't mean a small error** if a table is nearly singular, as a long beam's is. Take the beam in [Solving](#solving), clamped and 100,000 elements long, with the same load of 6 at its tip. It's accepted at a tolerance of 0.02, which is about 0.3% of that load, with a tip deflection that's 570 times too small. A tight tolerance refuses it.

**Rounding can hide that a table is singular,** and the tolerance is the only rule for that. Preparing only refuses a table if an unknown has nothing but exact zeros, or cells that were dropped as above, left to determine it. `[49, 49], [1, 1]` is singular, but is prepared. The loads `[49, 2]` are then refused for their misfit, and `[49, 1]` get one of their many answers. So an answer doesn't show that a model is properly supported. Rounding can also make a table that's nearly singular look singular.

**A cutoff can cost a stiff model its answer,** since a tiny unknown can carry a large load. `[1e12]` with a load of 0.1 has the answer 1e-13, so a cutoff of 1e-12 makes it miss by 0.1, and it's refused with `:misfit`. Lower the cutoff or raise the tolerance. The zeros can also bring an answer within a tolerance that it would have missed.

### Rings
A ring is eliminated round both sides at once, which keeps its numbers from growing, so it doesn't matter how it's numbered. That's done by renumbering the unknowns inside the system. It happens whenever a search from neighbor to neighbor can show that it brings each row's free unknowns within a span of 64, and shortens the longest span by 4 or more. Other tables are taken as you numbered them.

**A sound ring that isn't renumbered can be refused.** One with 27 neighboring entries in each row is already too wide to be renumbered, though one with 25 isn't. Nor is a ring renumbered if it shares its table with a full free row or column, or with a wide grid.

### Units
Unknowns may be in any units, and one row may be in much larger ones. If a row's entry is over 1,000 times every other in its column, or is the only one there, the row counts for that many times less when other columns choose their pivots. So `[2, 2e20], [1, 1]` is solved accurately, as are several such rows that keep to columns of their own. A row that's under 1,000 times larger can cost about three digits.

**Large rows that share their large columns aren't allowed for.** They look just like unknowns in other units, and are taken for that. They can then swamp the smaller rows, so that a sound table is refused, or gets a poor answer under a tolerance that suits the large rows. Scale such rows, and their loads, yourself.

**The unknown that a refusal names can be wrong.** It's the one that moves most, weighed by its column's largest entry, in a motion that the free rows don't resist. A row in larger units is allowed for, as above. Rounding also moves determined unknowns a little, so one of those can be named if the supported part is itself nearly singular, or if several rows that share columns are in much larger units than the rest.

### Products
When the background counts, a row isn't added up from left to right. So floats may round differently from a full table, and by a lot if huge items cancel or overflow. With a background of 1 and no entries, `[0, 1, 1e30, -1e30]` gives 1 and not 0, and `[-1e308, 0, 1e308, 1e308]` gives Infinity.

The background is also multiplied by every item, and runs of those terms are added up ahead of time, so your arithmetic may overflow on a term or a sum that no row needs. Plain Ints then panic, and Ints that wrap give the exact answer.

### Slots and memory
**Running out of memory stops the program.** Building or rebuilding a table takes no limit on slots, and memory runs out long before `:too_large` applies. Entries that are scattered, or fill a long column, can take about n² slots in every layout, as they do if you transpose a million rows with one of them full. So if you aren't sure of a pattern, price it before you build, widen or transpose.

A system of n rows takes 6n + 4 slots, and two more for each number that it keeps. Those are the free rows' entries that aren't zero, and the cells that elimination leaves on either side of its pivots. One that's renumbered takes n more. A ring with three entries in each row takes up to about 24n. A wide grid isn't renumbered, so it takes about 4n times its width, and scattered entries or a full row can take n².

**The pattern doesn't show whether a full row takes n² slots to solve,** since that depends on the values. Take a queue whose rows have 4, -7 and 3 around the main diagonal, and whose last row is all ones. It takes about 20n slots, but with the 4 and the 3 swapped it takes about n². So give `prepare` a limit if you aren't sure. Accepted or refused, preparing takes at most about 2.5 times the limit in memory, at 8 bytes for a slot.

### Speed
`get` and `set` take constant time, apart from a binary search among the diagonals. Converting, transposing and widening rebuild the table, so give `widen` all of your new positions at once.

**Walking every column of a skyline can take n² steps.** A column walk asks each row that a band round all of the entries would reach. So one entry in a far corner is enough, even if every row is short. Use `entries_by_column` to go through every column.

**Don't fill an empty table with `set_widening`,** since it may rebuild for nearly every row. A chain of 100,000 links took almost three minutes that way. Supply the positions first, as in the examples. If you know that the entries form a band, you can pass `:band` instead, which filled a million links in under a second.

**Empty rows aren't free.** Listing and rebuilding visit every row, and pricing a skyline takes at least 8 bytes for every row. `cheapest` prices one too, unless another layout costs no more than a skyline's index.

bench/main.stet times each call. With a million rows and five entries in each, one run took about 8 ms to multiply, 4 to 7 ms for each million reads, and 120 to 240 ms to rebuild. A background that isn't zero made multiplying take 250 to 450 ms. Preparing such a table, or a ring, took about 400 ms, and each solve about 60 ms, with or without a cutoff.

### `must not panic`
A program that says `must not panic` isn't released if it builds a table, or calls `get` or `set`. The release counts this package's run-time guards as places that may panic, despite the proofs above. Say `must only panic explicitly` instead, which covers just your own code.

## Working on the package
Run these commands in this package's folder. The demo is a longer example, which draws its tables.

```sh
stet run demo/main.stet
stet prove --thorough
stet test --thorough --scripts
stet build bench/main.stet -o tmp/bench && tmp/bench
```

banded.stet lists the public names. storage.stet and shapes/ hold a table, and solving.stet prepares and solves one. Nothing in proved.stet or proofs/ ever runs, since they only hold laws, the terms that claims use, and their proofs. NOTES.md has the rules that must always hold.
