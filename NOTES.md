# Notes

## Open questions
None.

## Rules that must always hold
1. A missing reading never shows as a value, and never hides one: a column's low, high and missing count are exactly what a plain scan of its positions would find.
2. The columns cover the range that I asked for, in order, with no gap and nothing from outside it.
3. A lone spike shows at every zoom, where it happened.
4. How I cut the readings and the dropouts into pieces never changes an answer.
5. A billion readings needn't sit in memory. A view reads them back in small pieces, and in all at most about 1,024 for each column.
6. A bad request, or a read that fails or has the wrong count, fails the view. I never get a guess.
7. I'm never asked to read back a position that I said was missing.
8. In a view by step, the columns meet exactly at the multiples of my step.
9. With the same step, panning or adding to the recording never changes the column of a whole step that stays in view.
10. No view has more than 10,000,000 columns. One that would is refused before anything is read back.
11. No recording has more than 100,000,000,000 missing, and a refused report changes nothing.

## Other rules
- Readings are signed, as `i16`. No value is set aside to mean missing.
- In a view by width, columns repeat a position when they outnumber the positions.
- A range past the end is refused, and an empty one has no columns.
- A width of less than 1 is refused even if the range is empty. An empty range has no columns, however large the width.
- A view by step has one column for each step that its range touches. Steps are counted from position 0, with missing positions counted too.
- The first and last columns of a view by step are cut to the range. Only a whole step is promised to hold still.
- The step has no upper limit. One of less than 1 is refused even if the range is empty. If the range is bad too, that's the error.
- The error for too many columns says so, and gives the limit. A bad range, width or step comes first. A column that's cut to the range counts as one.
- A view's failure can be caught right at the call, even if its read can fail with a `ViewError` too. A read's own failure comes back as it was.
- A close view may read its whole range back.
- Reading back the same readings is the caller's duty, even if their file changes. Only their count is checked.
- Missing readings take up positions, in the size and in a read. Dropouts that touch are one, and a count of 0 does nothing.
- A report of fewer than 0 or more than 10,000,000,000 missing is refused, and changes nothing.
- A report that would pass the limit on the total is refused whole. Its error says that the total was too large, and gives the limit. If both limits are passed, the one on a report is the error. Readings that arrived don't count, and can still be added.
- Columns meet where they would with nothing missing. One in which nothing arrived has no low and no high.
- A dropout may split a read in two. A wide view by width of the whole recording reads nothing. One by step may read around each place where its columns meet.
- The missing count and the dropouts of a range read nothing back, and a bad range is refused as it is for a view. The dropouts come in order, cut to the range.
- A dropout may take the memory that so many readings would, plus a few dozen bytes.
- Very many short dropouts keep their cost in reads and in memory. README.md has to warn of it, with a figure for each.
- With a million dropouts in a billion positions, a view by width of the whole, in 2,000 columns, takes at most two milliseconds. A view by step has no such limit. A count doesn't slow down in step with the number of dropouts.
