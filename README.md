# spikes

This Stet package lets a chart zoom through a billion 16-bit readings without losing a spike. A chart that skips points can hide the one reading that matters, so this gives you the lowest and the highest reading in each screen column. It keeps only a small summary of the recording, called a pyramid, and asks you for raw readings when a view needs them.

## Add it to your project

    stet add PATH/TO/THIS/FOLDER charts/spikes

**That takes about three minutes the first time,** since it checks some of the package's proofs. It also says that one loop may not terminate, but that loop is proved to end. A release of your program takes about a minute more, the first time and whenever you change how you read readings back.

## Draw a view
Feed the readings to a pyramid, and then ask for a range and a width. This draws a million readings in four columns:

```stet
import charts/spikes { Pyramid }

fn main() {
  var readings = List.filled(1_000_000, i16(0))
  readings[654_321] = 900

  var pyramid = Pyramid.new()
  for chunk in readings.chunks(50_000) { pyramid.add(chunk) }

  // The last argument reads raw readings back, from wherever you keep them.
  columns = pyramid.columns(0, pyramid.size, 4, (from, to) => readings[from..to])
  for column in columns {
    extent = column.extent else continue
    Console.print("{column.from}..{column.to}: {extent.low} to {extent.high}")
  }
}
```
```text
0..249856: 0 to 0
249856..499712: 0 to 0
499712..749568: 0 to 900
749568..1000000: 0 to 0
```

Each reading has a position, counted from 0, and a range `from..to` leaves out `to`. Each column has its own `from` and `to`, a count of the positions that are `missing`, and an `extent`. The extent holds the `low` and the `high` of the column's readings, and is `none` if all of them are missing.

| Call | What it does |
|-|-|
| `Pyramid.new()` | Makes an empty pyramid. |
| `add(chunk)` | Adds the next `i16` readings, in a chunk of any size. You can keep adding between views. |
| `add_missing(count)` | Says that the next `count` readings are missing. |
| `size` | Gives the number of positions, counting those that are missing. |
| `columns(from, to, width, read)` | Returns a *view by width*, which has `width` columns for the range. |
| `columns_by_step(from, to, step, read)` | Returns a *view by step*, which has a column for each `step` positions of the recording that the range touches. |
| `count_missing(from, to)` | Returns how many of the range's positions are missing. |
| `dropouts(from, to)` | Returns the range's dropouts, in order and cut to the range. Each has a `from` and a `to`. |

The columns of a view by width are evenly spaced, to the nearest position below. If each has 1,024 positions or more, they meet up to an eighth of a column away from that, as they do above, so that they can come straight from the pyramid. If there are more columns than positions, each shows the one position under its left edge, so neighbors repeat. An empty range has no columns, in either kind of view.

## Keep the columns still as you pan
In a view by width, each pan moves the places where the columns meet. In a view by step, they meet exactly at the multiples of your step, counted from position 0, with missing positions counted too. So a step that stays wholly in view keeps the same column as you pan, or add to the recording.

```stet
import charts/spikes { Pyramid }

fn main() {
  var readings = List.filled(1_000_000, i16(0))
  readings[654_321] = 900

  var pyramid = Pyramid.new()
  pyramid.add(readings)

  // With 1,000 readings a second, this draws three minutes, and then pans by one second.
  minute = 60_000
  for start in [540_000, 541_000] {
    Console.print("from {start}")
    end = start + 3 * minute
    for column in pyramid.columns_by_step(start, end, minute, (from, to) => readings[from..to]) {
      extent = column.extent else continue
      Console.print("  {column.from}..{column.to}: {extent.low} to {extent.high}")
    }
  }
}
```
```text
from 540000
  540000..600000: 0 to 0
  600000..660000: 0 to 900
  660000..720000: 0 to 0
from 541000
  541000..600000: 0 to 0
  600000..660000: 0 to 900
  660000..720000: 0 to 0
  720000..721000: 0 to 0
```

A view shows nothing from outside its range, so **the first and last columns are cut to the range,** and those two can change as you pan. To get whole steps there too, round `from` down and `to` up to a multiple of the step, but not past `size`.

## Show dropouts
A dropout is a run of readings that never arrived. They take up positions, so later readings keep their place in time, and the columns meet where they would with nothing missing. Dropouts that touch are one.

Your `read` is never asked for a missing position, but the positions that it's given count the missing ones. If you store only what arrived, `count_missing` finds your place:

```stet
import charts/spikes { Pyramid }

fn main() {
  var pyramid = Pyramid.new()
  pyramid.add([5, 900])
  pyramid.add_missing(5)
  pyramid.add([-3, 7, 6])
  pyramid.add_missing(2)

  // Only what arrived is stored, so a position's place is found by leaving out what didn't.
  stored: List<i16> = [5, 900, -3, 7, 6]
  columns = pyramid.columns(0, pyramid.size, 4, (from, to) => {
    skipped = pyramid.count_missing(0, from)
    stored[from - skipped..to - skipped]
  })

  for column in columns {
    shown = if column.extent is some(extent) { "{extent.low} to {extent.high}" } else { "nothing" }
    Console.print("{column.from}..{column.to}: {shown}, {column.missing} missing")
  }

  for dropout in pyramid.dropouts(3, 11) { Console.print("dropout {dropout.from}..{dropout.to}") }
}
```
```text
0..3: 5 to 900, 1 missing
3..6: nothing, 3 missing
6..9: -3 to 7, 1 missing
9..12: 6 to 6, 2 missing
dropout 3..7
dropout 10..11
```

**Very many short dropouts are costly, in reads and in memory,** since each one splits a read and takes 24 bytes. With one position in a hundred missing, one close view of 2,000 columns made 20,510 reads, and a billion positions took 251 MB, where they take 17 MB with none missing.

## What a view reads back
**`read(from, to)` has to return the same readings that you added.** Only their count is checked, and the right number of wrong readings gives wrong columns. So if your file changes after it's added, a spike can vanish as you zoom in.

A view is *close* if it has fewer than 1,024 positions to a column, and *wide* otherwise. It asks for at most 65,536 readings at once, and for none outside its range.

| View | What it reads back | The most reads that it makes |
|-|-|-|
| Close, by width | The whole range | One, plus one for each 64,512 positions |
| Close, by step | The whole range | One, plus one for each 63,488 positions |
| Wide, by width | Up to 255 readings at each end of the range, and nothing for the whole recording | Two |
| Wide, by step | Up to 255 readings at each end of each column, even for the whole recording | Two for each column |

Each dropout that starts in the range may add one read, by splitting another in two. `count_missing` and `dropouts` read nothing back.

If your `read` is slow to start, give a wide view a step that's a multiple of 256. Columns that meet at such a position need no read there, unless one is cut to fewer than 256 positions.

## Failures and limits
A view fails with a `ViewError` for the first of these reasons that applies. `count_missing` and `dropouts` refuse a bad range in the same way.

| Error | Reason |
|-|-|
| `:bad_range` | The range runs backward, or reaches outside the recording. |
| `:bad_width` or `:bad_step` | The width or the step is less than 1. |
| `:too_many_columns` | The view would have more than 10,000,000 columns. |
| `:wrong_count` | Your `read` returned the wrong number of readings. |

If `read` itself fails, as reading a file may, you get that failure as it was. To handle a failed view, put a `catch` right after the call, as in `}) catch e { … }`. That gets a failure of your `read` too, even a `ViewError` from `count_missing`.

**A view of either kind can have at most 10,000,000 columns,** which is `max_columns`. One that would have more reads nothing back. A column that's cut to the range counts as one, and an empty range has no columns, however large the width.

**While it's being made, a view takes up to 64 bytes for each column,** and a few MB more, so the largest takes about 650 MB. That's on top of the pyramid. The columns that it returns take 32 bytes each.

| View | The most bytes for each column, while it's being made |
|-|-|
| By width, with nothing missing, or by a step under 1,024 | 32 |
| By a step of 1,024 or more | 56 |
| By width, with a dropout in its range | 64 |

**One call of `add_missing` can report from 0 to 10,000,000,000 missing,** which is `max_missing`. Any other count fails with `BadCount`, whatever the total. A dropout takes as much of the pyramid as so many readings would, so the largest report takes about 165 MB.

**A recording can have at most 100,000,000,000 missing in all,** which is `max_total_missing`. That many take about 1.6 GB. A report that would pass the limit fails with `TooManyMissing`. A refused report changes nothing. Readings that arrived don't count toward the limit, and you can still add them afterward.

Those figures are for memory that's in use. A list that grows reserves up to as much again, which counts if you limit your program's address space.

## What's proved, and what's tested
These are proved of the code that runs, vector loops included, for every recording and every view. Those about a column's low and high assume that `read` returns the readings that were added.
- **Each column's low, high and missing count are exactly what a plain scan of its positions would find.** It has no extent only if nothing arrived there.
- **The columns cover the range,** in order, with no gap and nothing from outside it. None is empty, and they overlap only if there are more of them than positions. Where they meet depends only on the range, and the width or the step. In a view by width, each starts within an eighth of a column of even spacing, rounded down to a whole position.
- **In a view by step, the columns meet exactly at the multiples of the step,** and there's one for each step that the range touches.
- **With the same step, panning or adding to the recording never changes the column of a step that stays wholly in view.** The first and last columns can change, if they show only part of a step.
- **A lone spike shows at every zoom,** in the columns that cover it and in no others.
- **How the readings and the dropouts were cut into pieces never changes an answer.**
- **A view never reads back a missing position,** or one outside its range, or more than 65,536 at once.
- A view makes no more reads than the table under "What a view reads back" says, plus one for each dropout that starts in its range.
- A wide view by width reads only among the first and last 255 positions of its range, and reads nothing for the whole recording. A wide view by step reads at most 255 readings at a time.
- **No view has more than 10,000,000 columns.** One that would is refused, and reads nothing back.
- A bad range, width or step is refused. Any other view within that limit succeeds, unless a read fails or has the wrong count, and then the view fails.
- `count_missing` is exact. `dropouts` has a range's missing positions and no others, in order, and no two of them touch. Both refuse a bad range, and answer any other.
- **No recording has more than 100,000,000,000 missing.** `add_missing` takes any count from 0 to 10,000,000,000 that stays within that. It refuses any other, and then changes nothing.
- After every `add` or `add_missing`, the pyramid's lowest level summarizes the readings that arrived. Each other level summarizes the one below, and catches up with it once in 1,048,576 positions.
- `add`, `add_missing`, `count_missing`, `dropouts`, `columns` and `columns_by_step` always end, and don't panic, even on a bad request, unless your `read` doesn't end or panics.

The claims are on `Pyramid` in spikes.stet, in terms that scans.stet, arrivals.stet and views.stet define. proved.stet states the first six for a recording that's in memory and within the limits, by making the real calls.

The proofs stop in these places:
- **Nothing checks that `read` returns the right readings.**
- **The rules about reads are proved up to the one small helper that calls your `read`,** which is `read_exactly`. It's only tested that your `read` gets just the requests that the helper does.
- **If your `read` has effects, as reading a file does, three more things are only tested:** that the helper passes on the readings unchanged, that it fails just when `read` fails or has the wrong count, and that a view reaches no `panic`. The tests use a `read` that counts its calls. Indexes and arithmetic are proved safe for any `read`.
- Running out of memory isn't covered. The limits are proved, but not the memory that they allow.
- The proofs trust the compiler's vector instructions, and that sharing a loop among the cores gives a plain loop's result.

These are only tested:
- An optimized build matches a plain scan on a billion readings, with no dropouts and with a million, and on a recording that's viewed while it grows. Its positions don't wrap past 32 bits, and it takes a dropout of 10,000,000,000.
- A view reads back at most about 1,024 readings for each column, in all.
- In a wide view by step, columns that meet at a multiple of 256 need no read there, unless one is cut to fewer than 256 positions.
- Views of 10,000,000 columns, and recordings with 100,000,000,000 missing, stay near the memory given under "Failures and limits". The demo stays under 64 MB.
- A wide view by width takes its fast path, with the largest buckets that fit four to a column. Only speed and the exact boundaries depend on that.
- A failure of your `read` comes back as it was, and can be caught right at the view, whatever its type. Each error's text says what was wrong.

The times below, and the other figures for memory, are measured by hand, and nothing checks them.

The range, the width, the step, the number of columns and the size of each read are checked on every call.

## The demo
This feeds in a billion made-up readings with two dropouts, and draws a chart in the terminal at each step as it zooms in on their one spike. The dropouts are shaded. It takes about a second and 19 MB.

    stet build demo/main.stet -o tmp/demo && tmp/demo

## Speed
The loops use vector instructions, and a chunk of 49,152 readings or more may be shared among the cores. A shorter chunk prefetches the memory just past its end, which helps if your chunks are cut from one long list. A billion readings make a pyramid of 17 MB.

These times are from bench/load.stet, on four cores of a 2 GHz Xeon. Its readings are in memory but not in the cache, and making them isn't timed.

| Job | Time |
|-|-|
| Adding a billion readings, in uneven chunks of 50 to 2,000 | 140 ms |
| The same, in chunks of 65,536 | 85 ms |
| The same, in chunks of 4 million | 45 ms |
| A view of 1,920 or 3,840 columns, on average over every zoom | 0.06 ms, over half of it in `read` |

These are from bench/main.stet, which adds one chunk over and over, and reads back from the cache.

| Job | Time |
|-|-|
| Adding a billion readings, in chunks of 100 | 190 ms |
| The same, in chunks of 65,536 | 35 ms |
| 2,000 columns of nearly a billion readings | 0.01 ms |
| 2,000 columns of 2 million readings, the most that's read raw | 0.2 ms |
| 2,000 steps of 1,000, or of 60,000 | 0.3 ms |

These are from bench/dropouts.stet, with a million dropouts in a billion positions.

| Job | Time |
|-|-|
| 2,000 columns of the whole | 0.2 ms, or 0.5 ms if nothing is in the cache |
| 2,000 columns of 2 million positions, in about 2,000 reads | 1 ms |
| 2,000 steps of the whole, in about 4,000 reads | 1.5 ms, or 3 ms if nothing is in the cache |
| Counting what's missing in a random range | 0.001 ms |

## How it works
The pyramid's lowest level has a low and a high for each bucket of 256 readings, and each level above it has one for each 16 buckets of the level below. A wide view takes whole buckets from the levels, and reads back only those that an end of a column splits. The dropouts are kept in a sorted list, where a count takes two binary searches.

| To find | Look in |
|-|-|
| The public calls, and their claims | spikes.stet |
| How each kind of view is made | by_width.stet and by_step.stet, which share columns.stet and reads.stet |
| Where the columns meet | width_layout.stet and steps.stet |
| What a pyramid stores | levels.stet and dropouts.stet |
| The vector loops | extents.stet, sweeps.stet and rows.stet |
| The tests of views, by subject | tests/ |
| The checks of built programs, some at full size | test/ and full_size/ |
