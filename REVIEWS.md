# Reviews

## 2027-01-07, at a76ad6b: no bug found

### What I tried
Most of this was from a separate project that added the package, in optimized builds.
- About 627,000 views, half by width and half by step, against a plain scan, with and without AVX-512. The 7,500 recordings grew between views, and had ties, ramps, both ends of the 16-bit range, and from no dropouts to mostly dropouts. Ranges, steps and chunks often fell within one of a bucket's edge or a power of two. Each view's reads, missing count and dropouts were checked too. None read back more than 1,024 for each column.
- Six tasks at once, each feeding a billion readings with a known spike on both sides of every minute, and panning by seconds. That caller also released.
- The least and the greatest Int as a range, a step and a count, and empty ranges at and past the end.
- A `read` from a file that was then cut short. Each view that needed the lost part failed.
- Times for ten million tiny chunks or dropouts, five dropouts of 10,000,000,000, 10,000 live frames, and steps on both sides of 1,024. Adding grew in step with the input, and no job took half a second. bench/main.stet and bench/dropouts.stet are near README.md's times or faster, with AVX-512 or without.
- README.md's three examples print what it shows, and spikes.tests passes as JavaScript and as Wasm. I didn't run arm64.

### For the owner to decide
README.md or NOTES.md names each of these, so they aren't counted as bugs. NOTES.md has 2 and 3 as settled rules.
1. **A column that's cut to the range can change, though it stays in view.** Take 5 and 900, then 5 missing, then -3, 7 and 6, with a step of 4. The view of 1..10 starts with 1..4, 900 to 900. Panned to 0..9, it starts with 0..4, 5 to 900. So a chart's two end columns still flicker as it's dragged, unless the caller rounds the range. Rule 9 holds only if "a column" means a whole step. Is that what you meant?
2. **A replaced file hides a spike, with no error.** I added a million readings with 900 at 654,321, and then replaced their file with zeros. A step of 60,000 still showed 900, and steps of 1,000 and of 1 showed 0.
3. **One request can stop the program, out of memory.** A width of 100,000,000,000 on three readings does, and so does a step of 1 over one dropout of 10,000,000,000. A caller who keeps the step and zooms out could get there by accident. With a step of 1,024 or more, the peak is about 56 bytes for each column, of which README.md counts the 32 that are returned.
4. **A clock that keeps jumping uses up memory.** Five reports of 10,000,000,000 missing took 846 MB, for six readings.
5. **A view by step is at the limit of two milliseconds.** With a million dropouts and a cold cache, 2,000 steps of the whole took 1.9 ms here, where README.md has 3 ms. It makes about 4,000 reads, so a `read` from a disk would add much more. By width, it took 0.3 ms.

## 2027-01-07, at 7279971: no bug found
This looked where the review above didn't. The code is the same, and its five points are still open.

### What I tried
Most of this was from a separate project that added the package, in optimized builds.
- 3,360 views against known answers, around positions from 2^24 to 2^34, with long dropouts between. Native code, JavaScript and Wasm were all right, and put the boundaries in the same places.
- One chunk of 4.4 billion readings, with spikes on both sides of 2^30, 2^31 and 2^32.
- From C, 36,000 recordings that start or end right at memory that can't be read, with and without AVX-512. No vector load or prefetch faulted, and each view matched a plain scan.
- One pyramid that two cores feed while two view it, one that four cores view, 16 that are fed inside a parallel loop, and a copy that's then fed differently.
- A `read` that waits, panics, views the same pyramid or fails with a `ViewError`. One that adds to the pyramid doesn't compile.
- Adding a billion readings on one core, on busy cores, and in eight programs at once: at most 0.21 s. It took 0.35 s as Wasm and 15 s as JavaScript. A billion reports of 1 missing took 2.2 s, and made one dropout.
- Dense dropouts, with a real file that has only what arrived. With a million dropouts in one clump, 2,000 columns of the whole took 0.1 ms.
- The demo's seven charts, by eye, and `stet prove deps`, which passes without the saved proofs.

arm64 still hasn't been run, since this copy of the toolchain can't build for it.

### For the owner to decide
The answers were right in each of these. NOTES.md allows the first two, so they aren't counted as bugs.
1. **With many short dropouts, one close view can make a million reads.** Each dropout splits a read, even if the caller stores what arrived side by side. With every other reading missing, 2,000 columns of 0..2,047,999 made 1,024,000 reads, and took 0.7 s from a cached file. Those of 0..2,048,000 made none, and took 0.4 ms. With one in a hundred missing, the close view made 20,510 reads in 13 ms, which would be 20 s if each read took a millisecond, as over a network. Should a sensor like that be supported?
2. **Many short dropouts can take more memory than the readings.** With every other one of 100 million positions missing, the program took 1,152 MB, where the readings would take 100 MB. So a billion would need about 12 GB, though rule 5 is meant to keep memory small. With one in a hundred of a billion missing, it took 251 MB, where README.md has 17 MB with none.
3. **A caller can't put `catch e` on the view in README.md's dropout example.** Its `read` calls `count_missing`, which can fail with a `ViewError` too, and the compiler refuses a `catch` that can't tell the two apart. The message gives ways around it, and moving the view into a function of its own worked. README.md doesn't mention this.
