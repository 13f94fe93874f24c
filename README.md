# banded
Square tables whose entries cluster near the diagonal, as in models of beams, pipes and chains. You supply the occupied positions, and the package stores them in whichever of three layouts takes the fewest slots.

Add it to a program with `stet add PATH/TO/THIS/FOLDER local/banded`.

```stet
import local/banded { Pattern, Position, Table }

fn main() {
  // A chain of 100 links, each of which touches itself and its neighbors.
  var positions = List<Position>()
  for row in 0..100 {
    for column in max(row - 1, 0)..min(row + 2, 100) { positions.push(Position { row, column }) }
  }

  var table = Table(Pattern(100, positions), 0.0)  // 0.0 is the background.
  for at in positions { table.set(at.row, at.column, if at.row == at.column { 2.0 } else { -1.0 }) }
  Console.print("{table.layout()}, {table.price().slots()} slots")  // band, 302 slots
  Console.print("{table.get(0, 1)} {table.get(0, 99)}")  // -1 0

  // `set` would refuse this cell, since it's outside the band.
  table.set_widening(0, 99, -1.0)
  Console.print("{table.layout()}, {table.price().slots()} slots")  // diagonals, 307 slots

  Console.print("{table.row(0).map(entry => entry.column)}")  // [0, 1, 99]
  Console.print("{table.multiply(List.filled(100, 1.0))[99]}")  // 1
}
```

demo/main.stet is a longer example, which draws its tables.

## The layouts
A slot holds one value, or one number of a layout's index. For a table of n rows:

| Layout | Stores | Values | Index | Suits |
|-|-|-|-|-|
| `:band` | every diagonal from the lowest in use to the highest | n for each diagonal | 2 | chains and beams |
| `:diagonals` | each diagonal that's in use, whole | the diagonals' lengths | 2 for each diagonal | rings and grids |
| `:skyline` | each row, from its first entry to its last | the rows' lengths | 2n + 3 | rows of uneven length |

A tie goes to the one that's listed first.

An *entry* is a position that you supplied or wrote to, whatever it holds. Every other cell holds the *background*. A layout may store some of those cells too, as *padding*, and a bit beside each value says which it is.

## Calls
Rows and columns count from 0. Values can be of any type that can be copied and holds no borrow. Where a call takes a `layout`, leave it out to get the cheapest.

| Call | What it does |
|-|-|
| `Pattern(size, positions)` | Takes the occupied positions, in any order. They may repeat. |
| `pattern.price(layout)`, `pattern.cheapest()` | Prices a layout, which has to be named, or picks one, without making room for values. |
| `pattern.transposed()`, `pattern.plus(positions)` | Returns the pattern that transposing or widening would give. |
| `Table(pattern, background, layout)` | Builds a table whose entries all start as the background. |
| `size()`, `layout()`, `price()`, `pattern()`, `background` | Describe the table. |
| `get(row, column)` | Returns a value. Outside the stored shape, even past the table's edge, that's the background. |
| `has(row, column)`, `stores(row, column)` | Say whether a cell is an entry, and whether it's inside the stored shape. |
| `set(row, column, value)` | Writes inside the stored shape, and refuses any other cell. |
| `set_widening(row, column, value, layout)` | Writes anywhere in the table, and first widens it if it has to. |
| `widen(positions, layout)` | Adds many entries at once. Pass `table.layout()` to keep the layout. |
| `row(row)`, `column(column)` | Return an iterator over a line's entries, in order. Each is an `Entry { row, column, value }`. |
| `entries()`, `entries_by_column()` | List every entry. |
| `converted(layout)`, `transposed(layout)` | Return a new table. |
| `multiply(vector)` | Multiplies a table of floats by a column vector, as if every cell were stored. |
| `multiply_with(vector, zero, add, times)` | Does so with your own arithmetic, as in `table.multiply_with(vector, 0, (a, b) => a + b, (a, b) => a * b)` for Ints. A sum's order and grouping mustn't matter to `add`, and adding `zero` has to change nothing. |

A product is the same in every layout. But when the background counts, a row isn't added up from left to right. So floats may round differently from a full table, and by a lot if huge items cancel or overflow. The background is also multiplied by every item, and runs of those terms are added up ahead of time, so your arithmetic may overflow on a term or a sum that no row needs.

A call that's refused changes nothing, and fails with a `Problem`:

| Problem | When |
|-|-|
| `:bad_size(size)` | The size isn't from 0 to 2^31. Past that, a price might not fit in an Int. |
| `:outside_table(position)` | The position is past the table's edge. Widening never changes the size. |
| `:outside_shape(position)` | `set` was given a cell that isn't stored. |
| `:wrong_length(length)` | The vector doesn't have one item for each column. |
| `:too_large(values)` | The layout needs more than the 2^48 values that a list can hold. |

Memory runs out long before that last limit. Entries that are scattered, or fill a long column, can take about n² slots in every layout, and running out stops the program. So if you aren't sure of a pattern, price it before you build, widen or transpose.

## Speed
`get` and `set` take constant time, apart from a binary search among the diagonals. Converting, transposing and widening rebuild the table, so give `widen` all of your new positions at once. A skyline's column walk asks each row that's within reach of its longest, so use `entries_by_column` to go through every column.

Don't fill an empty table with `set_widening`, since it may rebuild for nearly every row. A chain of 100,000 links took almost three minutes that way. Supply the positions first, as in the example. If you know that the entries form a band, you can pass `:band` instead, which filled a million links in under a second.

Empty rows aren't free. Listing and rebuilding visit every row, and pricing a skyline takes at least 8 bytes for every row. `cheapest` prices one too, unless another layout costs no more than a skyline's index.

bench/main.stet times each call. With a million rows and five entries in each, one run took about 8 ms to multiply, 4 to 7 ms for each million reads, and 120 to 240 ms to rebuild. A background that isn't zero made multiplying take 250 to 450 ms.

## What's proved
These hold for every size, pattern and layout. The proofs are checked for tables of F64, apart from the one about Ints, and other types run the same code.
- A write changes its own cell and no other. `set` accepts exactly the cells that are stored, and a write or a widening that's refused changes nothing.
- A cell that's outside the stored shape, or isn't an entry, reads as the background.
- A new table's entries are exactly the positions that were supplied.
- A pattern's prices follow the table of layouts above. So do the price and the stored cells of a table that's built or rebuilt, and it holds as many values as its price says. shapes/layout.stet states that table for the proofs, apart from the code that works out prices.
- Unless you name a layout, a table that's built or rebuilt gets the cheapest by those prices, and a tie goes to the one that's listed first. No band, list of diagonals or skyline that holds its entries takes fewer slots. That includes a rebuild by `set_widening`, which leaves the shape alone if the cell is already stored.
- Converting, transposing and widening keep every entry and its value, and add none but those that you ask for. They fail only for a position that's outside the table, or a layout that needs more than 2^48 values by the table above.
- Each step of a walk gives the next entry of its row or column, and the walk ends only when there are no more. `pattern()`, `entries` and `entries_by_column` give each entry once, in order, and nothing else.
- With a background of zero and a vector of finite items, `multiply` gives exactly what adding up each row of a full table from left to right would, rounding included.
- With any background, `multiply_with` on Ints with `+%` and `*%` counts each cell of a row once, times its own item, and gives the exact answer whenever it fits in an Int. Other arithmetic runs the same code, but isn't proved.
- Making and pricing a pattern, and building, reading, writing, converting, transposing, widening, listing, walking and `multiply` never panic, given enough memory, and their loops all end. For `multiply_with`, that's proved with floats and with Ints that wrap. Your own arithmetic may still panic.

## What's only tested
- A product of floats when the background isn't zero, or an item is infinite or NaN, on tables of up to 70,000 rows. The large tests use whole numbers, whose sums are exact.
- That such a product is the same in every layout, and that unless a sum overflows, a row of n terms is within n epsilons of a full table's, relative to the total size of its terms. Both are tested on up to 7 rows.
- A product with any other arithmetic, such as `+` on Ints, and that its failure reaches you.
- That widening within a layout keeps every cell that was stored, padding included.
- Which `Problem` a refusal gives, and its message.
