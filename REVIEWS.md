# Reviews

## 2027-01-07, of edebb71
I found no wrong mesh, wrong answer from the map or panic. There's one bug, and it's about time.

### Bug: without a tolerance, flushing after each batch takes minutes
**Input.** Make a `Welder()`, or a `Welder.within(0.0)`, and add ten million triangles 4,000 at a time.
Call `flush` after each batch, as a caller would to log `wasted_comparisons` while it reads a file.

**Right answer.** Seconds, with few comparisons wasted. NOTES.md's rule 5 says so "with any tolerance or
none". README.md says to "call `flush` first for the full count", and the worst time that it gives for
flushing every 4,000 triangles is 13 s. The same calls do take seconds with a tolerance of 1e-5.

**What it did,** on four cores. Waste is per corner.

| Triangles | No tolerance, one flush | No tolerance, a flush per batch | 1e-5, a flush per batch |
|-|-:|-:|-:|
| A flat sheet of unit squares, in order | 0.2 s | **48 s**, waste 3.6 | 1.5 s, waste 0.03 |
| Random corners in a cube 300 wide | 0.7 s | **297 s**, waste 16 | 13 s, waste 0.13 |

With a flush after every triangle, sheets of only 20,000, 40,000 and 80,000 triangles took 2.8, 13 and
43 s. With 1e-5 the last took 0.17 s. The comment on `Welder.flush` does say to call it seldom, so the
owner may accept this, but README.md and NOTES.md give no such warning.

### For the owner to decide
1. **Triangles still turn over.** That was the ticket's complaint, and its rule only makes it rarer. I
   made a flat sheet of 100 by 100 unit squares, moved each shared point by up to 0.24 in x and y, and
   welded it with tolerance 1. Taking the lowest-numbered vertex turns 295 of its 20,000 triangles over,
   and the program turns 84. Shuffled, those are 301 and 230. With tolerance 0.5, none turns. The caller
   isn't told, and `drop_collapsed` keeps them. README.md said "Welding drops and turns no triangle",
   which is true only of the corners' order, so I've reworded it.
2. **A repeated corner doesn't take the nearest vertex** (NOTES.md's open question). With tolerance 1,
   [0, 1, 1.5] [1, 0, 9] gives 0 0 1 0 0 2, and so the second triangle collapses. The ticket's words give
   0 0 1 1 0 2. I'd keep it as it is: on the sheet above, in order, those words would split 1,300 of the
   10,201 points between vertices, and still turn 95 triangles over.
3. **The nearest vertex can collapse a triangle that the old rule kept.** With tolerance 1,
   [0, 1.5, 9] [1, 1.5, 9] gave 0 1 2 0 1 2, and now gives 0 1 2 1 1 2. That's what the ticket asks for.
4. **A stranger's file can stall a weld that keeps the default seed,** as README.md warns. I searched for
   whole-number points that collide under seed 0. With tolerance 0.25, 20,000 triangles of them took 1.5 s
   and 80,000 took 16 s. Another seed took 0.014 and 0.046 s.

### What I tried
All of it went through a separate program that adds the package as README.md says. README.md's first
example prints what it says, and a program that imports the package can be released.
- 1,500 generated meshes of up to 90,000 triangles, against a welder that I wrote in C++ with exact
  arithmetic. They had tolerances from 0 to the largest float, ties, repeats, both zeros, infinities, NaNs,
  and coordinates where adding the tolerance rounds or overflows. Each was welded whole and in up to five
  patterns of batches and flushes, on one to four cores, and then dropped from. All 8,803 runs agreed bit for
  bit, as did five meshes of four to ten million triangles.
- Fourteen shapes of ten million triangles, such as a line, a sheet far from the origin, a sheet with NaN
  holes, one point and random bits. With tolerances 0, 1e-45, 0.5 and 3e38, none took over 9 s. Five million
  separate meshes of two triangles took 11 s in all with a tolerance.
- The map against std's, with only five distinct hashes, through turnover, `reserve`, `clear` and
  `entries`. I also filled, copied and turned over maps of evenly spaced, text and 3D keys, under three seeds.

I didn't try the limit of 2^32 vertices, or an `add` that fails there, since that needs over 48 GB.

## 2027-01-07, of b741f92
This review looked where the one above didn't. I found no wrong mesh, wrong answer from the map or panic,
and no new bug in the code. The bug above is still open, since no code has changed.

### One figure in README.md is too low
It says that a corner kept after a `flush` "takes 20 to 40 bytes", and more only while their map grows.
At rest, it takes 25 to 49. With tolerance 1, I added a triangle at the origin, and then different corners
0.6 to 0.85 from it, with a flush every 10,000 triangles. 7,320,000 of them held 181 MB, and 7,380,000 held
361 MB, beyond what as many corners 0.1 to 0.35 from it did.

### For the owner to decide
1. **Emptying a map by taking any entry takes quadratic time.** Fill a `FlatMap<Int, Int>`, and then
   remove the first key that `entries` gives until none is left, as a caller might to walk a mesh's islands.
   50,000 keys took 4 s, 100,000 took 17 s and 200,000 took **76 s**. The map has no other way to give
   just one key. Likewise, once a map had held five million keys, 1,000 rounds of `clear` and ten inserts
   took 17 s. NOTES.md says that both calls take time for the whole capacity, so I don't count this as a
   bug, but README.md and the comments on the two calls don't warn of it.
2. **A tolerance is slow on tiny meshes.** Ten million triangles, each welded by itself with `weld_within`,
   took 28 s, against 2 s with no tolerance. In meshes of 700 they took 3 to 9 s. The time is linear,
   but README.md times small meshes only without a tolerance.

### What I tried
- **`add` failing at the limit on vertices,** in a scratch copy with one added function that lowers the limit.
  I ran 30,060 welders, with tolerances of 0, 0.25 and 1 and limits up to 327,681, against a model that I wrote
  from NOTES.md. They went on through 392,000 failed calls, with flushes, and with copies finished on the
  way. Every refusal and mesh agreed. The real limit of 2^32 is still untried.
- **Larger meshes,** in batches, with every corner checked. 100 million triangles took 4 s, or 13 s with a
  tolerance. 720 million, which is over 2^31 indices, took 28 s, and peaked at twice the mesh's memory.
- **Several callers at once.** 24 welds from a parallel loop, and from tasks, gave the meshes that they give
  alone. Neither `STET_CORES=64` nor four programs sharing four cores stalled a weld.
- **Wasm and JavaScript builds** gave plain.stet's meshes on 308 awkward inputs. Wasm welded ten million
  triangles in under 4 s.
- **The limit of eight cubes around a point,** which isn't proved. For 54 tolerances, from the least float to
  the largest, I tried every coordinate from 2^22 to 2^28 tolerances out, where rounding widens the reach.
  None panicked.
- **The map, with an importer's own types,** against std's, for a million steps that included copies of it.
  Those had keys and values that own memory, optional values, and a `hash` that allocates. That program
  can also be released.
- **Weak hashes and unlucky seeds.** With a `hash` that returns the key, 3,240 spacings wasted at most 1.9
  comparisons a key, as README.md says. Seven regular shapes under 306 seeds wasted at most 0.08 a corner,
  or 0.16 with a tiny tolerance.
- **README.md's two tables.** All twenty jobs took about the time that it gives, and wasted what it says.
  The solid lattice in blocks of 8,000 points took 10 to 14 s, even with subnormal or huge coordinates.
