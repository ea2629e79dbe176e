# Notes

## Open questions
SPEC.md is silent on these. Each line says what the package does today.
- **Are the readings signed?** They're taken to be, as `i16`. A caller with unsigned ones subtracts 32,768 first.
- **What if there are more columns than readings?** The caller still gets every column. Each covers one reading, which its neighbors may share.
- **What about a range that runs past the readings?** It's refused, and not cut down to fit, since that would silently change the chart's scale.
- **What about an empty range?** It has no columns, and isn't an error, so a live chart can be drawn before its first reading.
- **How much may a view read back?** One with fewer than 1,024 readings to a column reads its whole range, a piece at a time. That's a few million readings for a screen, but could be all billion for a width of a million.

## Rules that must always hold
1. A column's low and high are exactly what a plain scan of its readings would find.
2. The columns cover the range that I asked for, in order, with no gap and nothing from outside it.
3. A lone spike shows at every zoom, where it happened.
4. How I cut the readings into chunks never changes an answer.
5. A billion readings needn't sit in memory, and no view reads more than a little of them back.
6. A view that can't be answered exactly fails. I never get a guess.

## Other rules
- A width of less than 1 is refused even if the range is empty.
- The width has no upper limit. A view takes memory for every column that's asked for.
