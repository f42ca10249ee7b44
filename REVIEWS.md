# Reviews

## 2027-01-07, of edebb71
I found no wrong mesh, wrong answer from the map or panic. There's one bug, and it's about time.

### Bug: without a tolerance, flushing after each batch takes minutes
**Input.** Make a `Welder()`, or a `Welder.within(0.0)`, and add ten million triangles 4,000 at a time.
Call `flush` after each batch, as a caller would to log `wasted_comparisons` while it reads a file.

**Right answer.** Seconds, with few comparisons wasted. NOTES.md's rule 5 says so "with any tolerance or
none". README.md says to "call `flush` first for the full count", and the worst time that it gives for
flushing every 4,000 triangles is 13 s. The same calls do take seconds with a tolerance of 1e-5.

**What it did,** on four cores. Waste is per corner.

| Triangles | No tolerance, one flush | No tolerance, a flush per batch | 1e-5, a flush per batch |
|-|-:|-:|-:|
| A flat sheet of unit squares, in order | 0.2 s | **48 s**, waste 3.6 | 1.5 s, waste 0.03 |
| Random corners in a cube 300 wide | 0.7 s | **297 s**, waste 16 | 13 s, waste 0.13 |

With a flush after every triangle, sheets of only 20,000, 40,000 and 80,000 triangles took 2.8, 13 and
43 s. With 1e-5 the last took 0.17 s. The comment on `Welder.flush` does say to call it seldom, so the
owner may accept this, but README.md and NOTES.md give no such warning.

### For the owner to decide
1. **Triangles still turn over.** That was the ticket's complaint, and its rule only makes it rarer. I
   made a flat sheet of 100 by 100 unit squares, moved each shared point by up to 0.24 in x and y, and
   welded it with tolerance 1. Taking the lowest-numbered vertex turns 295 of its 20,000 triangles over,
   and the program turns 84. Shuffled, those are 301 and 230. With tolerance 0.5, none turns. The caller
   isn't told, and `drop_collapsed` keeps them. README.md said "Welding drops and turns no triangle",
   which is true only of the corners' order, so I've reworded it.
2. **A repeated corner doesn't take the nearest vertex** (NOTES.md's open question). With tolerance 1,
   [0, 1, 1.5] [1, 0, 9] gives 0 0 1 0 0 2, and so the second triangle collapses. The ticket's words give
   0 0 1 1 0 2. I'd keep it as it is: on the sheet above, in order, those words would split 1,300 of the
   10,201 points between vertices, and still turn 95 triangles over.
3. **The nearest vertex can collapse a triangle that the old rule kept.** With tolerance 1,
   [0, 1.5, 9] [1, 1.5, 9] gave 0 1 2 0 1 2, and now gives 0 1 2 1 1 2. That's what the ticket asks for.
4. **A stranger's file can stall a weld that keeps the default seed,** as README.md warns. I searched for
   whole-number points that collide under seed 0. With tolerance 0.25, 20,000 triangles of them took 1.5 s
   and 80,000 took 16 s. Another seed took 0.014 and 0.046 s.

### What I tried
All of it went through a separate program that adds the package as README.md says. README.md's first
example prints what it says, and a program that imports the package can be released.
- 1,500 generated meshes of up to 90,000 triangles, against a welder that I wrote in C++ with exact
  arithmetic. They had tolerances from 0 to the largest float, ties, repeats, both zeros, infinities, NaNs,
  and coordinates where adding the tolerance rounds or overflows. Each was welded whole and in up to five
  patterns of batches and flushes, on one to four cores, and then dropped from. All 8,803 runs agreed bit for
  bit, as did five meshes of four to ten million triangles.
- Fourteen shapes of ten million triangles, such as a line, a sheet far from the origin, a sheet with NaN
  holes, one point and random bits. With tolerances 0, 1e-45, 0.5 and 3e38, none took over 9 s. Five million
  separate meshes of two triangles took 11 s in all with a tolerance.
- The map against std's, with only five distinct hashes, through turnover, `reserve`, `clear` and
  `entries`. I also filled, copied and turned over maps of evenly spaced, text and 3D keys, under three seeds.

I didn't try the limit of 2^32 vertices, or an `add` that fails there, since that needs over 48 GB.
