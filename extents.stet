// The vector loops, which find the lowest and highest of many numbers. A list of `pairs` has two
// numbers for each bucket, as rows.stet describes.

import cpu/simd512
import ./rows { Row, lanes }

// A bucket of the lowest level summarizes this many readings.
pub const bucket_size = 256

// A bucket of any other level summarizes this many buckets of the level below, which fill a row.
pub const fan_out = rows.pairs_per_row

// The lowest and highest of some readings.
pub data Extent { low: i16, high: i16 }

// The extent of no readings. Joining it to another changes nothing.
pub const nothing = Extent { low: i16.max_value(), high: i16.min_value() }

pub fn Extent.join(self, other: Extent) -> Extent {
  Extent { low: min(@low, other.low), high: max(@high, other.high) }
}

pub inline fn pair_at(pairs: [i16], index: Size) -> Extent {
  require 2 * index + 2 <= pairs.size

  Extent { low: pairs[2 * index], high: ~pairs[2 * index + 1] }
}

pub simd fn of_readings(readings: [i16]) -> Extent {
  claim result.low == (readings.min() else nothing.low)
  claim result.high == (readings.max() else nothing.high)

  var low = nothing.low, high = nothing.high
  for i in 0..readings.size {
    low = min(low, readings[i])
    high = max(high, readings[i])
  }

  Extent { low, high }
}

pub simd fn of_buckets(pairs: [i16]) -> Extent {
  require pairs.size % 2 == 0
  tested claim result == joined(pairs)

  var low = nothing.low, high = nothing.high
  for i in 0..pairs.size / 2 {
    low = min(low, pairs[2 * i])
    high = max(high, ~pairs[2 * i + 1])
  }

  Extent { low, high }
}

// Writes a pair for each bucket of readings. It reads the four quarters side by side, since memory
// delivers four streams about a third faster than one.
pub simd fn reduce_readings(readings: [i16], edit pairs: [i16]) {
  require pairs.size % 2 == 0, readings.size == pairs.size / 2 * bucket_size
  tested claim every i in 0..pairs.size / 2 {
    pairs[2 * i] == readings[i * bucket_size..(i + 1) * bucket_size].min()
      and ~pairs[2 * i + 1] == readings[i * bucket_size..(i + 1) * bucket_size].max()
  }

  simd512.enable()
  count = pairs.size / 2
  quarter = count / 4
  for i in 0..quarter {
    four = rows.fold_four(
      streamed_bucket(readings, i),
      streamed_bucket(readings, i + quarter),
      streamed_bucket(readings, i + 2 * quarter),
      streamed_bucket(readings, i + 3 * quarter),
    )
    for stream in 0..4 {
      for k in 0..2 { pairs[2 * (i + stream * quarter) + k] = four[2 * stream + k] }
    }
  }

  for i in 4 * quarter..count {
    one = rows.fold_one(bucket_row(readings, i * bucket_size))
    for k in 0..2 { pairs[2 * i + k] = one[k] }
  }
}

// Writes a pair for each group of smaller buckets.
pub simd fn reduce_buckets(below: [i16], edit pairs: [i16]) {
  require pairs.size % 2 == 0, below.size == pairs.size * fan_out
  tested claim every i in 0..pairs.size / 2 {
    pair_at(pairs, i) == joined(below[2 * fan_out * i..2 * fan_out * (i + 1)])
  }

  simd512.enable()
  for i in 0..pairs.size / 2 {
    one = rows.fold_one(rows.load(below, i * lanes))
    for k in 0..2 { pairs[2 * i + k] = one[k] }
  }
}

inline fn streamed_bucket(readings: [i16], index: Size) -> Row {
  require (index + 1) * bucket_size <= readings.size

  for r in 0..bucket_size / lanes { readings.prefetch((index + 1) * bucket_size + r * lanes) }
  bucket_row(readings, index * bucket_size)
}

// Returns a row of pairs that has the extent of the bucket that starts at `at`.
inline fn bucket_row(readings: [i16], at: Size) -> Row {
  require at + bucket_size <= readings.size

  var lows = rows.load(readings, at), highs = lows
  for r in 1..bucket_size / lanes {
    row = rows.load(readings, at + r * lanes)
    (lows, highs) = (rows.least(lows, row), rows.greatest(highs, row))
  }

  rows.paired(lows, highs)
}

// The extent of all the buckets in a list of pairs.
spec fn joined(pairs: [i16]) -> Extent {
  if pairs.size < 2 { return nothing }
  joined(pairs[..pairs.size - 2])
    .join(Extent { low: pairs[pairs.size - 2], high: ~pairs[pairs.size - 1] })
}
