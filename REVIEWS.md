# Reviews

## 2027-01-07, at a76ad6b: no bug found

### What I tried
Most of this was from a separate project that added the package, in optimized builds.
- About 627,000 views, half by width and half by step, against a plain scan, with and without AVX-512. The 7,500 recordings grew between views, and had ties, ramps, both ends of the 16-bit range, and from no dropouts to mostly dropouts. Ranges, steps and chunks often fell within one of a bucket's edge or a power of two. Each view's reads, missing count and dropouts were checked too. None read back more than 1,024 for each column.
- Six tasks at once, each feeding a billion readings with a known spike on both sides of every minute, and panning by seconds. That caller also released.
- The least and the greatest Int as a range, a step and a count, and empty ranges at and past the end.
- A `read` from a file that was then cut short. Each view that needed the lost part failed.
- Times for ten million tiny chunks or dropouts, five dropouts of 10,000,000,000, 10,000 live frames, and steps on both sides of 1,024. Adding grew in step with the input, and no job took half a second. bench/main.stet and bench/dropouts.stet are near README.md's times or faster, with AVX-512 or without.
- README.md's three examples print what it shows, and spikes.tests passes as JavaScript and as Wasm. I didn't run arm64.

### For the owner to decide
README.md or NOTES.md names each of these, so they aren't counted as bugs. NOTES.md has 2 and 3 as settled rules.
1. **A column that's cut to the range can change, though it stays in view.** Take 5 and 900, then 5 missing, then -3, 7 and 6, with a step of 4. The view of 1..10 starts with 1..4, 900 to 900. Panned to 0..9, it starts with 0..4, 5 to 900. So a chart's two end columns still flicker as it's dragged, unless the caller rounds the range. Rule 9 holds only if "a column" means a whole step. Is that what you meant?
2. **A replaced file hides a spike, with no error.** I added a million readings with 900 at 654,321, and then replaced their file with zeros. A step of 60,000 still showed 900, and steps of 1,000 and of 1 showed 0.
3. **One request can stop the program, out of memory.** A width of 100,000,000,000 on three readings does, and so does a step of 1 over one dropout of 10,000,000,000. A caller who keeps the step and zooms out could get there by accident. With a step of 1,024 or more, the peak is about 56 bytes for each column, of which README.md counts the 32 that are returned.
4. **A clock that keeps jumping uses up memory.** Five reports of 10,000,000,000 missing took 846 MB, for six readings.
5. **A view by step is at the limit of two milliseconds.** With a million dropouts and a cold cache, 2,000 steps of the whole took 1.9 ms here, where README.md has 3 ms. It makes about 4,000 reads, so a `read` from a disk would add much more. By width, it took 0.3 ms.
