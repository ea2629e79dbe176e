# spikes

A Stet package that builds a pyramid of lows and highs, so that a chart can zoom through a billion 16-bit readings without losing a spike. Feed it the readings in chunks, then ask for a range and a width, and you get a low and a high for each screen column.

Add it to your project with `stet add PATH/TO/THIS/FOLDER charts/spikes`, and then:

```stet
import charts/spikes { Pyramid }

fn main() {
  var readings = List.filled(1_000_000, i16(0))
  readings[654_321] = 900

  var pyramid = Pyramid.new()
  for chunk in readings.chunks(50_000) { pyramid.add(chunk) }

  // The last argument reads raw readings back, from wherever you keep them.
  columns = pyramid.columns(0, pyramid.size, 4, (from, to) => readings[from..to])
  for column in columns {
    extent = column.extent else continue
    Console.print("{column.from}..{column.to}: {extent.low} to {extent.high}")
  }
}
```
```text
0..249856: 0 to 0
249856..499712: 0 to 0
499712..749568: 0 to 900
749568..1000000: 0 to 0
```

| Call | What it does |
|-|-|
| `Pyramid.new()` | Makes an empty pyramid. |
| `add(chunk)` | Adds the next `i16` readings, in a chunk of any size. You can keep adding between views. |
| `size` | How many readings have been added. |
| `columns(from, to, width, read)` | Returns `width` columns for the readings `from..to`, which leaves out `to`. Each has its own `from`, `to`, `extent` and `missing`. An empty range has no columns. |

`columns` fails with a `ViewError` if the range runs backward or outside the readings, if the width is less than 1, or if `read` returns the wrong number of readings. If `read` itself fails, as reading a file may, you get that failure.

The width has no upper limit, and one that's too large for memory stops the program. So if it comes from outside, as in a request to a server, limit it yourself.

## How it works
The lowest level has a low and a high for each 256 readings, and each level above it has one for each 16 buckets of the level below. The pyramid keeps no raw readings, so **`read(from, to)` has to return the same readings that you added.** Only their count is checked. It's asked for at most 65,536 at once, and never for any outside the view.

| Readings in a column | Where the columns meet | What's read back |
|-|-|-|
| 1,024 or more | At the edge of a bucket, within an eighth of a column of even spacing | Up to 255 readings at each end of the range, and none for the whole recording |
| From 1 to just under 1,024 | Evenly, to the nearest reading below | The range |
| Fewer than 1 | Each column shows the one reading under its left edge, so neighbors repeat | The range |

## The demo
This feeds in a billion made-up readings, and draws a chart in the terminal at each step as it zooms in on their one spike. It takes about a second and 19 MB.

    stet build demo/main.stet -o tmp/demo && tmp/demo

## Speed
The loops use vector instructions, and a chunk of 49,152 readings or more may be shared among the cores. A shorter chunk prefetches the memory just past its end, which helps if your chunks are cut from one long list. A billion readings make a pyramid of 17 MB.

These times are from bench/load.stet, on four cores of a 2 GHz Xeon. Its readings are in memory but not in the cache, and making them isn't timed.

| Job | Time |
|-|-|
| Adding a billion readings, in uneven chunks of 50 to 2,000 | 140 ms |
| The same, in chunks of 65,536 | 85 ms |
| The same, in chunks of 4 million | 45 ms |
| A view of 1,920 or 3,840 columns, on average over every zoom | 0.06 ms, over half of it in `read` |

These are from bench/main.stet, which adds one chunk over and over, and reads back from the cache.

| Job | Time |
|-|-|
| Adding a billion readings, in chunks of 100 | 190 ms |
| The same, in chunks of 65,536 | 35 ms |
| 2,000 columns of nearly a billion readings | 0.01 ms |
| 2,000 columns of 2 million readings, the most that's read raw | 0.2 ms |

## What's proved, and what's tested
These are proved of the code that runs, vector loops included, for every recording, every way of cutting it into chunks and every view:
- **Each column's low and high are exactly what a plain scan of its readings would find,** if `read` returns the readings that were added.
- **The columns cover the range,** in order, with no gap and nothing from outside it. None is empty, and they overlap only if there are more of them than readings. Each starts within an eighth of a column of even spacing, rounded down to a whole reading.
- **A lone spike shows at every zoom,** in the columns that cover it and in no others.
- **How the readings were cut into chunks never changes an answer.**
- A bad range or width is refused. Any other view succeeds, unless a read fails or has the wrong count, and then the view fails.
- A view reads back nothing outside its range, and at most 65,536 readings at once. With 1,024 or more readings to a column, it makes at most two reads of up to 255, and none for the whole recording. A closer one makes at most one read, plus one for each 64,512 readings of its range.
- After every `add`, the lowest level summarizes the readings, and each other level summarizes the one below, as far as it has got. The upper levels catch up once in 1,048,576 readings.
- `add` and `columns` always end, and don't panic, even on a bad request, unless your `read` doesn't end or panics.

The claims are on `Pyramid` in spikes.stet, in terms that scans.stet and views.stet define. proved.stet states the first four for a recording that's in memory, by making the real calls.

Where the proofs stop:
- **Nothing checks that `read` returns the right readings.** If it returns the right number of wrong ones, you get wrong columns. So if your file changes after it's added, a spike can vanish as you zoom in.
- The claims about reads are about a small helper, `read_exactly`. Nothing proves that `read` is only called through it, once for each of its calls.
- Some things are proved only for a `read` that has no effects: that the helper passes on what `read` returns, that it fails if `read` fails or has the wrong count, and that a view reaches no `panic`. For any other `read`, such as one from a file, they're left to tests, whose `read` counts its calls. Indexes and arithmetic are proved safe for any `read`.
- Running out of memory isn't covered.
- The proofs trust the compiler's vector instructions, and that sharing a loop among the cores gives a plain loop's result.

Only tested:
- An optimized build matches a plain scan on a billion readings, and on a recording that's viewed while it grows. Its positions don't wrap past 32 bits.
- The demo stays under 64 MB.
- A wide view uses the largest buckets that fit four to a column, and its fast loop does make columns. Only speed and the exact boundaries depend on that.
- A failure of your `read` comes back as it was, and each error's text says what was wrong.

The times above are measured by hand, and nothing checks them.

The range, the width and the size of each read are checked on every call.

`stet add` checks some of these proofs, which takes two or three minutes the first time. A release takes about a minute more, the first time and when you change your `read`. `stet add` also says that one loop may not terminate, but that loop is proved to end.
