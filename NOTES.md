# Notes

## Open questions
None.

## Rules that must always hold
1. A missing reading never shows as a value, and never hides one: a column's low, high and missing count are exactly what a plain scan of its positions would find.
2. The columns cover the range that I asked for, in order, with no gap and nothing from outside it. So a lone spike shows at every zoom, where it happened.
3. How I cut the readings and the dropouts into pieces never changes an answer.
4. A billion readings needn't sit in memory. A view reads them back in small pieces, in all at most about 1,024 for each column, and never asks for a position that I said was missing.
5. A bad request, or a read that fails or has the wrong count, fails the view. I never get a guess.
6. In a view by step, the columns meet exactly at the multiples of my step. With the same step, panning or adding to the recording never changes the column of a whole step that stays in view.
7. No view has more than 10,000,000 columns. One that would is refused before anything is read back.
8. No recording has more than 100,000,000,000 missing, and a refused report changes nothing.

## Other rules
- No value of a reading is set aside to mean missing, and a report of 0 missing does nothing.
- A step has no upper limit. A width or a step of less than 1 is refused even if the range is empty, but if the range is bad too, that's the error.
- The errors for too many columns and for too many missing in all each say what was too large, and give the limit.
- README.md has to warn of very many short dropouts, with a figure for their reads and one for their memory.
- With a million dropouts in a billion positions, a view by width of the whole, in 2,000 columns, takes at most two milliseconds. A view by step has no such limit. A count doesn't slow down in step with the number of dropouts.
