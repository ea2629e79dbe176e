# Notes

## Open questions
SPEC.md is silent on these. Each line says what the package does today.
- **Are the readings signed?** They're taken to be, as `i16`. A caller with unsigned ones subtracts 32,768 first.
- **What if there are more columns than readings?** The caller still gets every column. Each covers one reading, which its neighbors may share.
- **What about a range that runs past the readings?** It's refused, and not cut down to fit, since that would silently change the chart's scale.
- **What about an empty range?** It has no columns, and isn't an error, so a live chart can be drawn before its first reading.
- **How much may a view read back?** One with fewer than 1,024 readings to a column reads its whole range, a piece at a time. That's a few million readings for a screen. But a billion readings in 976,562 columns reads back none, and in one more column reads back all of them.
- **Should `read` be checked against the pyramid?** Only its count is checked. If the recording is changed after it's added, wide views show the old readings and close ones the new, with no error, so a spike can vanish as you zoom in. Checking each whole bucket that's read back would cost a second scan, and would catch only the changes that move a bucket's low or high.
- **Should the width have a limit?** It has none. A view takes 24 bytes a column, and a width that memory can't hold stops the program, even for three readings. A limit would make that a `ViewError`, but would be a made-up number.

## Rules that must always hold
1. A column's low and high are exactly what a plain scan of its readings would find.
2. The columns cover the range that I asked for, in order, with no gap and nothing from outside it.
3. A lone spike shows at every zoom, where it happened.
4. How I cut the readings into chunks never changes an answer.
5. A billion readings needn't sit in memory. A view reads them back in small pieces, and in all at most about 1,024 for each column.
6. A bad request, or a read that fails or has the wrong count, fails the view. I never get a guess.

## Other rules
- A width of less than 1 is refused even if the range is empty.
