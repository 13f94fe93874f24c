# Notes

## Open questions about the spec
- **What is an entry?** Here it's a position that the user supplied or wrote to, whatever it holds. So a position that still holds the background value survives a conversion and can be written afterward. Telling entries from padding takes one bit beside each value, which is counted as part of its slot.
- **May widening change the layout?** Here it takes the cheapest layout for all of the entries, since one far corner would turn a narrow band into a full table. If that's another layout, a cell that was only padding may no longer be stored. A caller who wants to keep the layout, and with it every stored cell, names it.
- **Does the background count in a product?** Here it does, as it would in a full table, so that the answer doesn't depend on the layout.
- **How exact is rule 6 when the background counts?** Here the same terms are added, but in another grouping, which keeps a product from taking n² steps. So floats can round differently: a background of 1 times `[1, 1e30, -1e30]` gives 1, where adding from left to right gives 0. And Ints can overflow in a partial sum that no row needs, as with a background of 1, zeros on the main diagonal of 2 rows, and a vector of two `Int.max_value()`s. Ints that wrap give the exact answer.

## Rules that must always hold
1. A write never lands in another cell, and one that's refused changes nothing.
2. Reading outside the stored shape gives the background value.
3. I get the layout with the fewest slots, counting its index, and it has room for every position that I supplied.
4. Converting, transposing and widening never lose, change or invent an entry.
5. A walk gives me each entry of its row or column once, in order.
6. Multiplying by a vector gives what the full table would.
7. A product doesn't depend on the layout, even in its rounding.

## Other rules
- A band needn't include the main diagonal, and one with no entries has no values.
- A layout that's named isn't remembered, so the next rebuild takes the cheapest unless it's named again.
- `set_widening` leaves the layout alone if the cell is already stored, even if it names another.
- Writing the background to a cell makes it an entry like any other. Nothing removes an entry.
- A row or a column that's outside the table is walked as empty.
- An infinite or NaN item in a vector reaches every row of the product, as in a full table, since zero times either is NaN.
