# Notes

## Open questions about the spec
- **What is an entry?** Here it's a position that the user supplied or wrote to, whatever it holds. So a position that still holds the background value survives a conversion and can be written afterward. Telling entries from padding takes one bit beside each value, which is counted as part of its slot.
- **May widening change the layout?** Here it takes the cheapest layout for all of the entries, since one far corner would turn a narrow band into a full table. If that's another layout, a cell that was only padding may no longer be stored. A caller who wants to keep the layout, and with it every stored cell, names it.
- **Must every widening be as tight as it can be?** Here it is, as the spec asks for the fewest slots. But a half-filled chain is cheapest as a skyline, which has no room for the next row, so filling an empty table with `set_widening` takes n² steps. The alternative is to leave room to grow, so that a table isn't the smallest until it's converted.
- **Should a rebuild refuse to grow a table enormously?** Here it only refuses what no list could hold. So transposing a table of a million rows, one of them full, runs out of memory and stops the program. The alternative is a limit on slots that the caller passes.
- **Does the background count in a product?** Here it does, as it would in a full table, so that the answer doesn't depend on the layout.
- **How exact is rule 6 for floats when the background counts?** Here the same terms are added, but in another order and grouping, which keeps a product from taking n² steps. A table with no entries and a background of 1, times `[0, 1, 1e30, -1e30]`, gives 1, where adding from left to right gives 0. Times `[-1e308, 0, 1e308, 1e308]`, it gives Infinity instead of 1e308.
- **May a product overflow on a term or a sum that no row needs?** Here it may, since the background's terms are all added up ahead of time. With plain Ints, a background of 1 and zeros on the main diagonal of 2 rows, `[Int.max_value(), 1]` panics, though the answer fits. Ints that wrap give the exact answer. The alternative is to work out each term and sum when a row first needs it, which takes more memory and a check at each step.

## Rules that must always hold
1. A write never lands in another cell, and one that's refused changes nothing.
2. Reading outside the stored shape gives the background value.
3. I get the layout with the fewest slots, counting its index, and it has room for every position that I supplied.
4. Converting, transposing and widening never lose, change or invent an entry.
5. A walk gives me each entry of its row or column once, in order.
6. Multiplying by a vector gives what the full table would.
7. A product doesn't depend on the layout, even in its rounding.

## Other rules
- A band needn't include the main diagonal, and one with no entries has no values.
- A layout that's named isn't remembered, so the next rebuild takes the cheapest unless it's named again.
- `set_widening` leaves the layout alone if the cell is already stored, even if it names another.
- Writing the background to a cell makes it an entry like any other. Nothing removes an entry.
- A row or a column that's outside the table is walked as empty.
- An infinite or NaN item in a vector reaches every row of the product, as in a full table, since zero times either is NaN.
