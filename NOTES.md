# Notes

## Open questions about the spec
- Does rule 13 cover a ring whose rows reach across more than about 30 unknowns, or one that shares its table with a full free row or column, or with a wide grid? For now it doesn't. Those are eliminated as they're numbered, so a sound one may be refused. Renumbering them could take far more slots than they do now.

## Rules that must always hold
1. A write never lands in another cell, and one that's refused changes nothing.
2. Reading outside the stored shape gives the background value.
3. I get the layout with the fewest slots, counting its index, and it has room for every position that I supplied.
4. Converting, transposing and widening never lose, change or invent an entry.
5. A walk gives me each entry of its row or column once, in order.
6. Multiplying by a vector gives what the full table would, apart from the rounding and the overflow that the settled rules allow.
7. A product doesn't depend on the layout, even in its rounding.
8. Any answer that I get is finite, keeps my held values exactly, and, multiplied by the table as it was when prepared, gives back each free row's load within my tolerance.
9. An answer doesn't depend on the layout, even in its rounding.
10. Preparing and solving never change the table, and no solve, refused or not, affects a later one.
11. Without a cutoff, or with a cutoff of 0, no unknown is cut off: I get exactly the answer or the refusal that elimination and rule 8 give.
12. In any answer that I get, an unknown that's at least as large as my cutoff is exactly what it would be without one.
13. A chain or a ring that's far from singular gets its answer, at any size and whichever way round it's numbered, so long as my tolerance allows for rounding and my limit for its slots.
14. Choosing 32-bit floats costs me little more accuracy than rounding my numbers and my answer to them does.

## Other rules
The owner has settled these seven, and README.md gives their limits.
- An entry is a position that the user supplied or wrote to, whatever it holds. The bit that tells it from padding counts as part of its slot.
- Widening takes the cheapest layout for all of the entries, unless one is named. In another layout, a cell that was only padding may no longer be stored.
- Every widening is as tight as it can be, and leaves no room to grow, even though filling an empty table with `set_widening` then takes n² steps.
- A rebuild only refuses what no list could hold. It takes no limit on slots, and may run out of memory.
- The background counts in a product, as it would in a full table.
- When the background counts, floats are added in another order and grouping than from left to right, so they may round or overflow differently.
- When the background counts, a product may overflow on a term or a sum that no row needs.

The owner has settled these five of solving as well.
- A system's slots don't depend on the layout, so neither does whether it fits its limit.
- If several refusals apply, preparing looks at the background, then the held unknowns, then the entries. After those it gives the limit or an undetermined unknown, whichever it meets first. Solving looks at the length, then the items, then the tolerance, then the cutoff.
- A cutoff keeps a tiny held value. Only free unknowns are cut off.
- If a cutoff's zeros make a row miss its load by more than the tolerance, the solve is refused for that misfit.
- A cutoff may turn a refusal into an answer, since only the answer with its zeros is checked. Rule 12 then means the unknowns that a looser tolerance would give.

Of tables:
- A band needn't include the main diagonal, and one with no entries has no values.
- A layout that's named isn't remembered, so the next rebuild takes the cheapest unless it's named again.
- `set_widening` leaves the layout alone if the cell is already stored, even if it names another.
- Writing the background to a cell makes it an entry like any other. Nothing removes an entry.
- A row or a column that's outside the table is walked as empty.
- An infinite or NaN item in a vector reaches every row of the product, as in a full table, since zero times either is NaN.

Of solving:
- A free unknown whose absolute value is less than the cutoff comes back as 0, with no minus sign. The cutoff is in the unknowns' units, and applies to one solve.
- A cutoff that's negative, infinite or NaN is refused.
- A background of -0 is zero, and a tolerance or a cutoff of -0 isn't negative.
- An infinite or NaN entry is refused even in a held row, which solving never reads.
- If several held unknowns are outside the table, the first in the list is named.
- An infinite tolerance accepts any finite misfit.
- A misfit is worked out in the table's own floats. A held row has none, so its reaction may overflow without a refusal.
- Every system takes some slots, so a limit of 0 or less is always refused.
