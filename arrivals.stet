// What a plain scan would find in a recording's positions, each of which has a reading, or none if
// it's missing. Claims are written in these terms, and none of this is built.

import ./extents { Extent, bucket_size }
import ./levels
import ./scans { both, joined, pair_of, scanned }
import ./spans { Span }

part proofs/arrivals

// The readings that arrived, in order.
pub spec fn arrived(positions: [i16?]) -> [i16] {
  opaque

  claim result.size == positions.size - positions.count(position => position is none)

  last = positions.last() else return []
  earlier = arrived(positions[..positions.size - 1])
  if last is some(reading) { earlier + [reading] } else { earlier }
}

// The lowest and highest of the readings that arrived in from..to.
pub spec fn extent_in(positions: [i16?], from: Int, to: Int) -> Extent {
  opaque

  require 0 <= from <= to <= positions.size

  scanned(arrived(positions[from..to]))
}

pub spec fn missing_in(positions: [i16?], from: Int, to: Int) -> Int {
  require 0 <= from <= to <= positions.size

  to - from - arrived(positions[from..to]).size
}

pub spec fn all_arrived(positions: [i16?], from: Int, to: Int) -> Bool {
  0 <= from <= to <= positions.size and every at in from..to { positions[at] is not none }
}

// The positions that a chunk takes up.
pub spec fn present(chunk: [i16]) -> [i16?] { chunk.map(reading => some(reading)) }

// The positions that a dropout takes up.
pub spec fn absent(count: Int) -> [i16?] { range_list(0, count).map(_ => none) }

// How many dropouts start in from..to.
pub spec fn dropouts_starting(positions: [i16?], from: Int, to: Int) -> Int {
  dropouts_before(positions, to) - dropouts_before(positions, from)
}

spec fn dropouts_before(positions: [i16?], end: Int) -> Int {
  opaque

  if not (0 < end <= positions.size) { return 0 }
  starts_one = positions[end - 1] is none and (end == 1 or positions[end - 2] is not none)
  dropouts_before(positions, end - 1) + Int(starts_one)
}

// The spans have the missing positions of from..to, and no others.
pub spec fn are_dropouts_of(spans: [Span], positions: [i16?], from: Int, to: Int) -> Bool {
  0 <= from <= to <= positions.size
    and lie_apart(spans, from, to)
    and every at in from..to { (positions[at] is none) == is_in_any(spans, at) }
}

// The spans are in from..to and in order. None is empty, and no two touch.
pub spec fn lie_apart(spans: [Span], from: Int, to: Int) -> Bool {
  every j in 0..spans.size {
    from <= spans[j].from < spans[j].to <= to and every i in 0..j { spans[i].to < spans[j].from }
  }
}

pub spec fn is_in_any(spans: [Span], at: Int) -> Bool {
  any i in 0..spans.size { spans[i].from <= at < spans[i].to }
}

// There's a pair for each full bucket of the positions, which has the extent of what arrived there.
// `unfinished` is the extent of the rest.
pub spec fn has_buckets_of(pairs: [i16], unfinished: Extent, positions: [i16?]) -> Bool {
  pairs.size == 2 * (positions.size / bucket_size)
    and unfinished == extent_in(positions, pairs.size / 2 * bucket_size, positions.size)
    and every i in 0..pairs.size / 2 {
      pair_of(pairs, i) == extent_in(positions, i * bucket_size, (i + 1) * bucket_size)
    }
}
