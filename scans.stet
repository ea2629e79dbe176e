// What a plain scan would find. The claims of every other module are written in these terms, and
// none of this is built.

import ./extents { Extent, bucket_size, fan_out }

// The lowest and highest of some readings.
pub spec fn scanned(readings: [i16]) -> Extent {
  claim every reading in readings { result.low <= reading <= result.high }
  claim if readings.size > 0 { readings.has(result.low) and readings.has(result.high) }
  claim if readings.size == 0 { result == extents.nothing }

  last = readings.last() else return Extent { low: 32_767, high: -32_768 }
  both(scanned(readings[..readings.size - 1]), Extent { low: last, high: last })
}

// The extent of all the buckets in a list of pairs, which rows.stet describes.
pub spec fn joined(pairs: [i16]) -> Extent {
  claim every i in 0..pairs.size / 2 {
    result.low <= pairs[2 * i] and ~pairs[2 * i + 1] <= result.high
  }

  claim result.low == 32_767 or any i in 0..pairs.size / 2 { result.low == pairs[2 * i] }
  claim result.high == -32_768 or any i in 0..pairs.size / 2 { result.high == ~pairs[2 * i + 1] }

  count = pairs.size / 2
  if count == 0 { return Extent { low: 32_767, high: -32_768 } }
  both(joined(pairs[..2 * count - 2]), Extent {
    low: pairs[2 * count - 2],
    high: ~pairs[2 * count - 1],
  })
}

pub spec fn both(a: Extent, b: Extent) -> Extent {
  Extent { low: min(a.low, b.low), high: max(a.high, b.high) }
}

// Two runs that meet or overlap make one.
pub proof fn scans_join(readings: [i16], from: Int, first_end: Int, second_start: Int, to: Int) {
  require 0 <= from <= second_start <= first_end <= to <= readings.size
  claim scanned(readings[from..to])
    == both(scanned(readings[from..first_end]), scanned(readings[second_start..to]))
}

pub proof fn runs_join(pairs: [i16], from: Int, first_end: Int, second_start: Int, to: Int) {
  require 0 <= from <= second_start <= first_end <= to <= pairs.size
  require from % 2 == 0, first_end % 2 == 0, second_start % 2 == 0, to % 2 == 0
  claim joined(pairs[from..to])
    == both(joined(pairs[from..first_end]), joined(pairs[second_start..to]))
}

pub spec fn pair_of(pairs: [i16], index: Int) -> Extent {
  require 0 <= index < pairs.size / 2

  Extent { low: pairs[2 * index], high: ~pairs[2 * index + 1] }
}

// The extent of the readings in one bucket of the lowest level.
pub spec fn bucket(readings: [i16], index: Int) -> Extent {
  require 0 <= index < readings.size / bucket_size

  scanned(readings[index * bucket_size..(index + 1) * bucket_size])
}

// Each pair of `above` joins the next `count` pairs of `below`, which may have more to come.
pub spec fn summarizes(above: [i16], below: [i16], count: Int) -> Bool {
  count > 0
    and above.size % 2 == 0
    and above.size * count <= below.size
    and every i in 0..above.size / 2 {
      pair_of(above, i) == joined(below[2 * i * count..2 * (i + 1) * count])
    }
}

// A run of buckets has the same extent as the smaller ones that it summarizes.
pub proof fn run_is_summarized(above: [i16], below: [i16], count: Int, from: Int, to: Int) {
  require summarizes(above, below, count), 0 <= from <= to <= above.size / 2
  claim joined(above[2 * from..2 * to]) == joined(below[2 * from * count..2 * to * count])
  decreases to - from

  if from < to {
    run_is_summarized(above, below, count, from, to - 1)
    runs_join(above, 2 * from, 2 * to - 2, 2 * to - 2, 2 * to)
    runs_join(below, 2 * from * count, 2 * (to - 1) * count, 2 * (to - 1) * count, 2 * to * count)
  }
}

// A summary of a summary is one too.
pub proof fn summaries_stack(top: [i16], middle: [i16], bottom: [i16], count: Int) {
  require summarizes(top, middle, fan_out), summarizes(middle, bottom, count)
  claim summarizes(top, bottom, fan_out * count)

  prove every i in 0..top.size / 2 {
    pair_of(top, i) == joined(bottom[2 * i * (fan_out * count)..2 * (i + 1) * (fan_out * count)])
  } by {
    run_is_summarized(middle, bottom, count, i * fan_out, (i + 1) * fan_out)
  }
}
