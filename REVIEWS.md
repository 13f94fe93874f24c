# Reviews
Each review is of the commit that it names. Bugs 1 to 3 have since been mended, and so have the gaps about a pipe and a chain in F32 and about one row in much larger units. README.md gives the limits that remain.

## 2027-01-07, of 8f82580
Two bugs, both in solving. Neither gives an answer that misses its tolerance. None was found in storage, products or the cutoff.

Tables are given by rows. Unless it says otherwise, an example has F64s, a background of 0, nothing held and a tolerance of 1e-9.

### Bug 1: a ring that's far from singular is called undetermined, or gets no answer
**Input.** A ring of n rows, numbered in order. Row i has 2 in column i - 1, 2 in column i and -3 in column i + 1, wrapping around at the corners. Every load is 1. This is one implicit time step of heat carried round a closed pipe, with central differences, a diffusion number of 0.5 and a Courant number of 5.

**Right answer.** Every unknown is 1, since each row adds up to 1. There's no other answer, and the table is nowhere near singular: at any n, its eigenvalues have sizes from 1 to 5.4. README.md says that `:undetermined` means that the free rows don't determine the unknowns, and only warns of a false one for a table that's nearly singular. It also says that a tolerance has to allow for about an epsilon of a row's largest term, which here is under 1e-15.

**What it did,** alike in all three layouts (10,000 rows were only tried in the cheapest):

| n | Result |
|-|-|
| 50 | The right answer. |
| 100 | `:misfit`, by 7e-8. |
| 200 | `prepare` fails with `:undetermined(199)`. |
| 400 | `:misfit`, by 3.3e18. |
| 10,000 | `:not_finite`. |

The same ring numbered the other way round (-3, 2, 2) is solved to within 1e-15 at all of those sizes. Of 5,275 rings of 400 rows, each with three whole numbers from -12 to 12 and a condition number under 20, 378 were refused at a tolerance of 1e-6. No symmetric ring that was tried failed this way.

The solving ticket only asks for the accuracy of elimination with row exchanges on the full table, and that finds no pivot at 200 rows either. This counts as a bug anyway, since rings are a main use, and the refusal tells the user that a sound model isn't.

### Bug 2: `:undetermined` can name an unknown that's determined
**Input.** Prepare `[1e17, 1e17, 0, 0], [0, 1, 0, 0], [0, 5, 5, -3], [0, 0, 0, 0]`. Its first row is in much larger units than the rest, as a penalty constraint would be.

**Right answer.** `:undetermined(2)` or `:undetermined(3)`. Row 1 fixes unknown 1, and then row 0 fixes unknown 0. README.md and the solving ticket both say that the unknown that's named is undetermined.

**What it did.** `:undetermined(0)`, in all three layouts. Holding unknown 0, as that suggests, gets another refusal. With 1 or 1e8 in place of 1e17, it rightly names 3.

In F32, a ratio of 1e8 between rows is enough. `[5, 0, 0, 0], [7, 0, 3, 9], [0, 0, 0, 0], [9e8, -3e8, 1e8, 0]` names unknown 0, which row 0 fixes alone.

### Gaps for the owner to decide
README.md or NOTES.md admits each of these. They were tried, and could hurt a user.
- **A long beam can get a very wrong answer.** Take README's element 100,000 times, with unknowns 0 and 1 held, a load of -6 at the tip and a tolerance of 0.02. The tip moves -3.5e12, and should move -2e15. With 10,000 elements it's 3% off. A tight tolerance refuses both, but nothing tells a user that loosening it to 0.3% of the load isn't safe.
- **A beam that lacks a support can get an answer.** Three of README's elements, with only unknown 0 held, can swing freely. They're prepared anyway, and `[0, 1, 0, 0, 0, 0, 0, -1]` gets one of its many answers. Two elements are refused.
- **A cutoff can cost a stiff model its answer** (an open question in NOTES.md). A ring of 1,000 rows with 4e6 on the main diagonal, -1e6 beside it and one load of 1 is solved without a cutoff. With one of 1e-12, it's refused for a misfit of 2e-6.
- **A held value under the cutoff isn't zeroed** (also open), so a report can still show 1e-13.
- **Walking every column of a skyline with one full row takes n² steps.** That was 1.6 s for 100,000 rows, so a million would take minutes. `entries_by_column` took 5 ms.

The owner has already settled four more, which are as README.md says. A product can round or overflow differently when the background counts, plain Ints can panic on a sum that no row needs, filling by `set_widening` takes n² steps, and a transpose can need more memory than there is (only priced, at 5e11 slots).

### What was tried
All of it used callers that aren't committed.
- About 700,000 generated tables, in F64 and F32, with each `:undetermined` compared with exact fractions. They included rows and columns in mixed units, and hinged beams.
- Thousands of rings and 220 beams on springs, with loads made from known answers.
- 20,000 solves with and without a cutoff, compared bit for bit, with ties, -0, held values and every layout.
- Chains and rings of a million rows, including tiny and huge numbers. Preparing took at most 0.5 s and a solve under 0.05 s, with or without a cutoff. Preparing's memory peaked at 1.4 to 2.2 times the limit.
- 3,000 runs of writes, widenings, conversions and transposes against a full table, with sums and shortest paths as products. A table of 2^31 rows, and indexes at the ends of Int.
- README's examples, and tables of Int, F32 and Text, in a program that adds the package and is released.
- Slips planted in a scratch copy, to see what the proofs cover. They caught panics and an ignored limit, even in F32 alone, and a default cutoff that isn't 0. They allowed refusing every table over 50 rows, refusing a cutoff of 0, naming the wrong unknown, and a `slots()` that counts too few.

## 2027-01-07, of 40276c0
A second review of the same code, which looked where the first didn't. It found one bug, which has bug 2's symptom but not its mixed units. Bugs 1 and 2 are still open. Examples have the same defaults as above.

### Bug 3: a hinged beam's refusal names an unknown on its supported side
**Input.** In F32, take a table of 305 rows and the element `[12, 30, -12, 30], [30, 100, -30, 50], [-12, -30, 12, -30], [30, 50, -30, 100]`, which is a beam's of length 5. Add it into rows and columns 2e to 2e + 3, for e from 0 to 149. Add it once more into rows and columns 300, 302, 303 and 304. Prepare it with unknowns 0 and 1 held. That's a clamped beam with one more element hinged to its tip, and every number is exact in F32.

**Right answer.** `:undetermined` with 302, 303 or 304. Only the last element can swing, and exact arithmetic finds just those three loose. README.md and the solving ticket both say that the unknown that's named is undetermined.

**What it did.** `:undetermined(300)`, in all three layouts. That's the deflection of the clamped beam's tip, which the wall fixes. A user who holds 300, as that suggests, then gets a system, though the last element still swings.

With 100 elements or fewer, no beam that was tried got a wrong name. With 200 elements of length 25, it names 342, well inside the clamped part. F64 gave no wrong name on up to 100,000 elements. It's a small bug, since F32 is too coarse for this beam anyway: with 303 held, the tip's deflection is 58% off.

### More gaps for the owner to decide
README.md admits each of these, at least in general terms. They were tried, and could hurt a user. The worst is first.
- **A plain pipe in F32 gets a very wrong answer, and no tolerance would show it.** Join 10,000 nodes in a line by `[1, -1], [-1, 1]`, and hold both ends at 1, with no loads. Every pressure should be 1, but the middle one is 0.51. With 100,000 nodes it's 8e-7. The largest misfit is under 2e-7, which is just rounding, so a tolerance of 1e-6 accepts both. That's worse than the long beam above, which a tight tolerance refuses. F64 is right to within 1e-9.
- **A chain with one full row can take n² slots to solve,** though its skyline is small. A queue's steady state is one such: row i has 3, -7 and 4 in columns i - 1 to i + 1, row 0 has -3 and 4, and the last row is all ones. With 16,000 rows it took 256 million slots and 20 s, so 100,000 would need about 80 GB. With the 3 and the 4 swapped, 100,000 rows took 20 slots each and under 0.5 s. So a user can't tell from the pattern, and by default there's no limit.
- **One row in much larger units can spoil a sound table.** `[2, 1e17, 1e17], [1, 1, 0], [1, 0, 1]` is refused as `:undetermined(2)`, but is solved exactly once its first row is divided by 1e17. In F32, 1e8 is enough. `[2, 2e20], [1, 1]` with the loads `[2e20, 2]` should give `[1, 1]`. It's refused at 1e-9, and at 5e4, the epsilon of 2e20 that README suggests, it gives `[0, 1]`.
- **A long chain can need a far looser tolerance than README's "about an epsilon".** In F32, take a million rows of -1, 1.5, -1, with loads that make every unknown 1. It misses by 1e-4, which is 550 epsilons of its largest term, so a tolerance of 1e-5 is refused.
- **A skyline's column walks can take n² steps even if every row is short.** One entry in the far corner is enough, though README blames the longest row. With 100,000 rows of at most 10 cells, walking every column took 2.9 s.

README doesn't mention one more. **An importer can't use all of the proof that nothing panics.** A program that says `must not panic` isn't released if it calls `set`, `set_widening`, `multiply` or `prepare`. A function that says `claim never panics` is proved if it builds, writes, transposes, prepares and solves, but not if it also calls `multiply`. No panic was seen, and the cause may lie in the toolchain.

### What was tried
All of it used callers that aren't committed. Only what's listed above went wrong.
- 154 closed beams on springs, and 4,230 symmetric rings with five entries in a row, with loads made from known answers. None showed bug 1.
- 30,000 chains, bands and pipe networks of 10 to 300 rows, and about 1,400 hinged beams, in F64 and F32. Each unknown that a refusal named was compared with the ones that are really loose.
- Pipe networks with both pressures and flows as unknowns, and resistances from 1e3 to 3e13, against exact fractions. Beams in meters and in millimeters, against their formulas.
- Rings with a held unknown, scaled by powers of two across the whole range of both floats, including the subnormal numbers.
- Products, transposes and column walks of complex tables with up to 40 scattered diagonals, at sizes around 64, 1,024 and 2,048, against a full table.
- A released importer with tables of Bool, u8, optionals, lists, records and tables, products of Bools and Sets, and eight tasks that solve one system. `stet prove deps` passes there. Writing to a table during a walk doesn't compile.
- The demo and the benchmark, whose times are close to README's.

Builds for JavaScript and Wasm weren't tried.
