// The vector loops, which find the lowest and highest of many numbers.
//
// They're plain loops on purpose. The compiler unrolls them into packed minimums and maximums, and
// versions with hand-written rows were no faster. It only unrolls a bucket whose slice is written
// as start..start + size, and not as i * size..(i + 1) * size.

// A bucket of the lowest level summarizes this many readings.
pub const bucket_size = 256

// A bucket of any other level summarizes this many buckets of the level below.
pub const fan_out = 16

// The lowest and highest of some readings.
pub data Extent { low: i16, high: i16 }

// The extent of no readings. Joining it to another changes nothing.
pub const nothing = Extent { low: i16.max_value(), high: i16.min_value() }

pub fn Extent.join(self, other: Extent) -> Extent {
  Extent { low: min(@low, other.low), high: max(@high, other.high) }
}

pub simd fn of_readings(readings: [i16]) -> Extent {
  claim result.low == (readings.min() else nothing.low)
  claim result.high == (readings.max() else nothing.high)

  scan(readings, readings)
}

pub simd fn of_buckets(lows: [i16], highs: [i16]) -> Extent {
  require highs.size == lows.size
  claim result.low == (lows.min() else nothing.low)
  claim result.high == (highs.max() else nothing.high)

  scan(lows, highs)
}

// Writes a low and a high for each bucket of readings.
pub simd fn reduce_readings(readings: [i16], edit lows: [i16], edit highs: [i16]) {
  require readings.size == lows.size * bucket_size, highs.size == lows.size
  claim every i in 0..lows.size {
    lows[i] == readings[i * bucket_size..(i + 1) * bucket_size].min()
      and highs[i] == readings[i * bucket_size..(i + 1) * bucket_size].max()
  }

  for i in 0..lows.size {
    bucket = readings[i * bucket_size..i * bucket_size + bucket_size]
    extent = scan(bucket, bucket)
    lows[i] = extent.low
    highs[i] = extent.high
  }
}

// Writes a low and a high for each group of smaller buckets.
pub simd fn reduce_buckets(
  lows_below: [i16],
  highs_below: [i16],
  edit lows: [i16],
  edit highs: [i16],
) {
  require lows_below.size == lows.size * fan_out, highs_below.size == lows_below.size
  require highs.size == lows.size
  claim every i in 0..lows.size {
    lows[i] == lows_below[i * fan_out..(i + 1) * fan_out].min()
      and highs[i] == highs_below[i * fan_out..(i + 1) * fan_out].max()
  }

  for i in 0..lows.size {
    (from, to) = (i * fan_out, i * fan_out + fan_out)
    extent = scan(lows_below[from..to], highs_below[from..to])
    lows[i] = extent.low
    highs[i] = extent.high
  }
}

inline fn scan(lows: [i16], highs: [i16]) -> Extent {
  require highs.size == lows.size
  claim result.low == (lows.min() else nothing.low)
  claim result.high == (highs.max() else nothing.high)

  var low = nothing.low, high = nothing.high
  for i in 0..lows.size {
    low = min(low, lows[i])
    high = max(high, highs[i])
  }

  Extent { low, high }
}
