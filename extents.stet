// The vector loops, which find the lowest and highest of many numbers. A list of `pairs` has two
// numbers for each bucket, as rows.stet describes.

import cpu/simd512
import ./rows { Row, lanes }
import ./scans { both, bucket, joined, pair_of, scanned }

// A bucket of the lowest level summarizes this many readings.
pub const bucket_size = 256

// A bucket of any other level summarizes this many buckets of the level below, which fill a row.
pub const fan_out = rows.pairs_per_row

// Short chunks are prefetched this many buckets at a time. It isn't a power of two, so that the
// streams don't all reach a new page at once.
const prefetch_block = 136

// A view goes through a level from left to right, and prefetches this far ahead.
const pairs_ahead = 1024

// The lowest and highest of some readings.
pub data Extent { low: i16, high: i16 }

// The extent of no readings. Joining it to another changes nothing.
pub const nothing = Extent { low: i16.max_value(), high: i16.min_value() }

pub fn Extent.join(self, other: Extent) -> Extent {
  Extent { low: min(@low, other.low), high: max(@high, other.high) }
}

pub inline fn pair_at(pairs: [i16], index: Size) -> Extent {
  require 2 * index + 2 <= pairs.size

  Extent { low: pairs[2 * index], high: ~pairs[2 * index + 1] }
}

pub inline fn push_pair(edit pairs: List<i16>, extent: Extent) {
  pairs.extend([extent.low, ~extent.high])
}

pub simd fn of_readings(readings: [i16]) -> Extent {
  claim result.low == (readings.min() else nothing.low)
  claim result.high == (readings.max() else nothing.high)
  claim result == scanned(readings)

  var low = nothing.low, high = nothing.high
  for i in 0..readings.size {
    low = min(low, readings[i])
    high = max(high, readings[i])
  }

  Extent { low, high }
}

pub simd fn of_buckets(pairs: [i16]) -> Extent {
  require pairs.size % 2 == 0
  claim result == joined(pairs)

  simd512.enable()
  if pairs.size >= lanes { return extent_of(many_buckets_row(pairs)) }

  var extent = nothing
  for i in 0..pairs.size / 2 { extent = extent.join(pair_at(pairs, i)) }
  extent
}

// Writes a pair for each bucket of readings. It reads the four quarters side by side, since memory
// delivers four streams about a third faster than one.
pub simd fn reduce_readings(readings: [i16], edit pairs: [i16]) {
  require pairs.size % 2 == 0, readings.size == pairs.size / 2 * bucket_size
  claim every i in 0..pairs.size / 2 { pair_of(pairs, i) == bucket(readings, i) }

  simd512.enable()
  count = pairs.size / 2
  quarter = count / 4
  for i in 0..quarter {
    invariant every j in 0..4 * quarter {
      if j < i
          or quarter <= j < quarter + i
          or 2 * quarter <= j < 2 * quarter + i
          or 3 * quarter <= j < 3 * quarter + i {
        pair_of(pairs, j) == bucket(readings, j)
      }
    }

    four = rows.fold_four(
      streamed_bucket(readings, i),
      streamed_bucket(readings, i + quarter),
      streamed_bucket(readings, i + 2 * quarter),
      streamed_bucket(readings, i + 3 * quarter),
    )
    for stream in 0..4 {
      for k in 0..2 { pairs[2 * (i + stream * quarter) + k] = four[2 * stream + k] }
    }
  }

  for i in 4 * quarter..count {
    one = rows.fold_one(bucket_row(readings, i * bucket_size))
    for k in 0..2 { pairs[2 * i + k] = one[k] }
  }
}

// Adds a pair for each bucket that a short chunk fills, and returns the extent of the readings that
// are left over. The first bucket has `room` readings to go, and `unfinished` is its extent so far.
pub simd fn append_buckets(
  chunk: [i16],
  room: Size,
  unfinished: Extent,
  edit pairs: List<i16>,
) -> Extent {
  require 0 < room <= bucket_size, room <= chunk.size, pairs.size % 2 == 0
  claim has_appended(pairs, old pairs, chunk, room, unfinished)
  claim result == scanned(chunk[chunk.size - (chunk.size - room) % bucket_size..])

  spec done = pairs.size / 2
  simd512.enable()
  prefetch_ahead(chunk, room - bucket_size, pairs.size / 2)
  if chunk.size < lanes {
    push_pair(edit pairs, unfinished.join(of_readings(chunk[..room])))
    return of_readings(chunk[room..])
  }

  push_pair(edit pairs, unfinished.join(extent_of(ragged_row(chunk, 0, room))))

  var at = room
  while at + bucket_size <= chunk.size {
    spec added = pairs.size / 2 - done - 1

    invariant pairs.size % 2 == 0
      and added >= 0
      and at == room + added * bucket_size
      and at <= chunk.size

    prefetch_ahead(chunk, at, pairs.size / 2)
    one = rows.fold_one(bucket_row(chunk, at))
    pairs.extend([one[0], one[1]])
    at += bucket_size
  }

  extent_of(ragged_row(chunk, at, chunk.size))
}

// `pairs` is `before`, and then a pair for each bucket that the chunk fills.
pub spec fn has_appended(
  pairs: [i16],
  before: [i16],
  chunk: [i16],
  room: Int,
  unfinished: Extent,
) -> Bool {
  (done, whole) = (before.size / 2, (chunk.size - room) / bucket_size)
  0 <= room <= chunk.size
    and pairs.size == 2 * (done + 1 + whole)
    and pairs[..2 * done] == before
    and pair_of(pairs, done) == both(unfinished, scanned(chunk[..room]))
    and every i in 0..whole { pair_of(pairs, done + 1 + i) == bucket(chunk[room..], i) }
}

// A short chunk is over before memory is up to speed. But chunks are often cut from one long list,
// so this hints at what lies past the end: while one block of buckets is scanned in order, the next
// is fetched as four streams. `number` is that of the bucket which starts at `at`.
inline fn prefetch_ahead(chunk: [i16], at: Int, number: Size) {
  require -bucket_size <= at <= chunk.size

  place = number % prefetch_block
  ahead = prefetch_block - place + place % 4 * (prefetch_block / 4) + place / 4
  for r in 0..bucket_size / lanes { chunk.prefetch(at + ahead * bucket_size + r * lanes) }
}

// Writes a pair for each group of smaller buckets.
pub simd fn reduce_buckets(below: [i16], edit pairs: [i16]) {
  require pairs.size % 2 == 0, below.size == pairs.size * fan_out
  claim every i in 0..pairs.size / 2 {
    pair_at(pairs, i) == joined(below[2 * fan_out * i..2 * fan_out * (i + 1)])
  }

  simd512.enable()
  for i in 0..pairs.size / 2 {
    one = rows.fold_one(rows.load(below, i * lanes))
    for k in 0..2 { pairs[2 * i + k] = one[k] }
  }
}

inline fn streamed_bucket(readings: [i16], index: Size) -> Row {
  require (index + 1) * bucket_size <= readings.size
  claim joined(result) == bucket(readings, index)

  for r in 0..bucket_size / lanes { readings.prefetch((index + 1) * bucket_size + r * lanes) }
  bucket_row(readings, index * bucket_size)
}

// Returns a row of pairs that has the extent of the bucket that starts at `at`.
inline fn bucket_row(readings: [i16], at: Size) -> Row {
  require at + bucket_size <= readings.size
  claim joined(result) == scanned(readings[at..at + bucket_size])

  var lows = rows.load(readings, at), highs = lows
  for r in 1..bucket_size / lanes {
    invariant scanned(lows).low == scanned(readings[at..at + r * lanes]).low
    invariant scanned(highs).high == scanned(readings[at..at + r * lanes]).high

    row = rows.load(readings, at + r * lanes)
    (lows, highs) = (rows.least(lows, row), rows.greatest(highs, row))
  }

  rows.paired(lows, highs)
}

// Like `bucket_row`, for up to a bucket's worth of readings. It has no branch to mispredict: the
// rows overlap where the run is short, and lanes are blanked if it's shorter than one row.
inline fn ragged_row(readings: [i16], from: Size, to: Size) -> Row {
  require from <= to <= readings.size, to - from <= bucket_size, lanes <= readings.size
  claim joined(result) == scanned(readings[from..to])

  last = max(to - lanes, 0)
  var lows = rows.load(readings, last), highs = lows
  for r in 0..bucket_size / lanes - 1 {
    spec seen = both(
      scanned(readings[from..max(from, min(from + r * lanes, last))]),
      scanned(readings[last..last + lanes]),
    )

    invariant if from < last {
      scanned(lows).low == seen.low and scanned(highs).high == seen.high
    }

    invariant if from >= last { lows[..] == readings[last..last + lanes] and highs == lows }

    row = rows.load(readings, min(from + r * lanes, last))
    (lows, highs) = (rows.least(lows, row), rows.greatest(highs, row))
  }

  (first, end) = (i16(from - last), i16(to - last))
  rows.paired(rows.only(lows, first, end, nothing.low), rows.only(highs, first, end, nothing.high))
}

// Like `bucket_row`, for the run from..to, which has `least` readings or one more.
pub inline fn few_readings_row(readings: [i16], from: Size, to: Size, least: i16) -> Row {
  require from + lanes <= readings.size, 0 < to <= readings.size
  claim if 0 < least < lanes and least <= to - from <= least + 1 {
    joined(result) == scanned(readings[from..to])
  }

  row = rows.padded(rows.load(readings, from), least, readings[to - 1])
  rows.paired(row, row)
}

// Like `bucket_row`, for any run that fills a row.
pub inline fn many_readings_row(readings: [i16]) -> Row {
  require readings.size >= lanes
  claim joined(result) == scanned(readings)

  var lows = rows.load(readings, readings.size - lanes), highs = lows
  for at in 0..readings.size - lanes by lanes {
    spec seen = both(scanned(readings[..at]), scanned(readings[readings.size - lanes..]))

    invariant scanned(lows).low == seen.low and scanned(highs).high == seen.high

    proof {
      scans.scans_join(readings, 0, at, at, at + lanes)
      if at + 2 * lanes >= readings.size {
        scans.scans_join(readings, 0, at + lanes, readings.size - lanes, readings.size)
      }
    }

    row = rows.load(readings, at)
    (lows, highs) = (rows.least(lows, row), rows.greatest(highs, row))
  }

  rows.paired(lows, highs)
}

// Returns a row that has the `count` numbers at `from` in a list of pairs, and nothing else.
pub inline fn few_buckets_row(pairs: [i16], from: Size, count: i16) -> Row {
  require from + lanes <= pairs.size
  claim if 0 <= count <= lanes and count % 2 == 0 {
    joined(result) == joined(pairs[from..from + count])
  }

  pairs.prefetch(from + pairs_ahead)
  rows.padded(rows.load(pairs, from), count, nothing.low)
}

// Joins a run of pairs that fills a row into one row.
pub inline fn many_buckets_row(pairs: [i16]) -> Row {
  require pairs.size >= lanes
  claim if pairs.size % 2 == 0 { joined(result) == joined(pairs) }

  last = pairs.size - lanes
  pairs.prefetch(last + pairs_ahead)
  var row = rows.load(pairs, last)
  for at in 0..last by lanes {
    invariant pairs.size % 2 != 0 or joined(row) == both(joined(pairs[..at]), joined(pairs[last..]))

    proof if pairs.size % 2 == 0 {
      scans.runs_join(pairs, 0, at, at, at + lanes)
      if at + lanes >= last { scans.runs_join(pairs, 0, at + lanes, last, pairs.size) }
    }

    pairs.prefetch(at + pairs_ahead)
    row = rows.least(row, rows.load(pairs, at))
  }

  row
}

inline fn extent_of(row: Row) -> Extent {
  one = rows.fold_one(row)
  Extent { low: one[0], high: ~one[1] }
}
