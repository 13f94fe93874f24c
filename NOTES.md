# Notes

## Rules that must always hold
1. A write never lands in another cell, and one that's refused changes nothing.
2. Reading outside the stored shape gives the background value.
3. I get the layout with the fewest slots, counting its index, and it has room for every position that I supplied.
4. Converting, transposing and widening never lose, change or invent an entry.
5. A walk gives me each entry of its row or column once, in order.
6. Multiplying by a vector gives what the full table would, apart from the rounding and the overflow that README.md allows when the background counts.
7. Neither a product nor an answer depends on the layout, even in its rounding.
8. Any answer that I get is finite, keeps my held values exactly, and, multiplied by the table as it was when prepared, gives back each free row's load within my tolerance.
9. Preparing and solving never change the table, and no solve, refused or not, affects a later one.
10. In any answer that I get, an unknown that's at least as large as my cutoff is exactly what it would be without one, given a tolerance that's loose enough to get an answer. So a cutoff of 0 cuts nothing off.
11. A chain or a ring that's far from singular gets its answer, at any size and whichever way round it's numbered, so long as my tolerance allows for rounding and my limit for its slots. This doesn't cover a ring that's too wide to be renumbered, or one that shares its table with a full free row or column or a wide grid.
12. Choosing 32-bit floats costs me little more accuracy than rounding my numbers and my answer to them does.

## Other rules
Of tables:
- The bit that tells an entry from padding counts as part of its slot.
- A band needn't include the main diagonal, and one with no entries has no values.
- Every widening is as tight as it can be, and leaves no room to grow.
- Nothing removes an entry, not even writing the background to it.
- A row or a column that's outside the table is walked as empty.
- An infinite or NaN item in a vector reaches every row of the product, as in a full table, since zero times either is NaN.

Of solving:
- If several refusals apply, preparing looks at the background, then the held unknowns, then the entries. After those it gives the limit or an undetermined unknown, whichever it meets first. Solving looks at the length, then the items, then the tolerance, then the cutoff.
- If several held unknowns are outside the table, the first in the list is named.
- An infinite or NaN entry is refused even in a held row, which solving never reads.
- A background of -0 is zero, and a tolerance of -0 isn't negative.
- An infinite tolerance accepts any finite misfit.
- A held row has no misfit, so its reaction may overflow without a refusal.
