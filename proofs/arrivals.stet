part of arrivals

// Two runs that meet make one.
pub proof fn readings_join(positions: [i16?], from: Int, middle: Int, to: Int) {
  require 0 <= from <= middle <= to <= positions.size
  claim arrived(positions[from..to])
    == arrived(positions[from..middle]) + arrived(positions[middle..to])
  decreases to - middle

  if middle < to { readings_join(positions, from, middle, to - 1) }
}

pub proof fn extents_join(positions: [i16?], from: Int, middle: Int, to: Int) {
  require 0 <= from <= middle <= to <= positions.size
  claim extent_in(positions, from, to)
    == both(extent_in(positions, from, middle), extent_in(positions, middle, to))

  readings_join(positions, from, middle, to)
  (readings, cut) = (arrived(positions[from..to]), arrived(positions[from..middle]).size)
  scans.scans_join(readings, 0, cut, cut, readings.size)
}

// Finds the readings of from..to among those of a range around it.
pub proof fn readings_within(positions: [i16?], origin: Int, from: Int, to: Int, end: Int) {
  require 0 <= origin <= from <= to <= end <= positions.size

  readings = arrived(positions[origin..end])
  (first, last) = (arrived(positions[origin..from]).size, arrived(positions[origin..to]).size)
  claim first <= last <= readings.size and arrived(positions[from..to]) == readings[first..last]
  claim if readings.size == end - origin { first == from - origin and last == to - origin }

  readings_join(positions, origin, from, to)
  readings_join(positions, origin, to, end)
}

proof fn chunk_arrived(positions: [i16?], chunk: [i16]) {
  require positions.size == chunk.size, every i in 0..chunk.size { positions[i] == some(chunk[i]) }
  claim arrived(positions) == chunk

  if chunk.size > 0 {
    chunk_arrived(positions[..chunk.size - 1], chunk[..chunk.size - 1])
  }
}

pub proof fn none_is_missing(positions: [i16?], from: Int, to: Int) {
  require 0 <= from <= to <= positions.size
  claim all_arrived(positions, from, to) == (missing_in(positions, from, to) == 0)
}

pub proof fn all_are_missing(positions: [i16?], from: Int, to: Int) {
  require 0 <= from <= to <= positions.size, every at in from..to { positions[at] is none }
  claim arrived(positions[from..to]).size == 0 and extent_in(positions, from, to) == extents.nothing
}

pub proof fn dropouts_add_up(positions: [i16?], from: Int, to: Int) {
  require 0 <= from <= to <= positions.size
  claim dropouts_starting(positions, from, to) >= 0
  claim if 0 < from < to and positions[from - 1] is not none and positions[from] is none {
    dropouts_starting(positions, from, to) >= 1
  }

  decreases to - from

  if from < to { dropouts_add_up(positions, from, to - 1) }
}

// Where the run of readings before a dropout starts.
pub spec fn run_start(spans: [Span], from: Int, index: Int) -> Int {
  require 0 <= index <= spans.size

  if index == 0 { from } else { spans[index - 1].to }
}

// The run before a dropout has nothing missing, and nor has the run after the last.
pub proof fn run_arrived(spans: [Span], positions: [i16?], from: Int, to: Int, index: Int) {
  require are_dropouts_of(spans, positions, from, to), 0 <= index <= spans.size

  (start, end) =
    (run_start(spans, from, index), if index < spans.size { spans[index].from } else { to })
  claim from <= start and end <= to and all_arrived(positions, start, end)
  claim arrived(positions[from..end])
    == arrived(positions[from..start]) + arrived(positions[start..end])
  claim dropouts_starting(positions, start, end) >= 0

  readings_join(positions, from, start, end)
}

pub proof fn dropout_is_skipped(spans: [Span], positions: [i16?], from: Int, to: Int, index: Int) {
  require are_dropouts_of(spans, positions, from, to), 0 <= index < spans.size

  span = spans[index]
  claim from <= span.from < span.to <= to
  claim arrived(positions[from..span.to]) == arrived(positions[from..span.from])
  claim dropouts_starting(positions, span.from, span.to)
    >= Int(run_start(spans, from, index) < span.from)

  readings_join(positions, from, span.from, span.to)
}

// A run of the lowest level's buckets has the same extent as their readings.
pub proof fn run_has_its_readings(
  pairs: [i16],
  unfinished: Extent,
  positions: [i16?],
  from: Int,
  to: Int,
) {
  require has_buckets_of(pairs, unfinished, positions), 0 <= from <= to <= pairs.size / 2
  claim joined(pairs[2 * from..2 * to])
    == extent_in(positions, from * bucket_size, to * bucket_size)
  decreases to - from

  if from < to {
    run_has_its_readings(pairs, unfinished, positions, from, to - 1)
    extents_join(positions, from * bucket_size, (to - 1) * bucket_size, to * bucket_size)
  }
}

// A range's extent, once a chunk has been added.
proof fn extent_after_chunk(before: [i16?], chunk: [i16], from: Int, to: Int) {
  require 0 <= from <= to <= before.size + chunk.size

  (positions, size) = (before + present(chunk), before.size)
  claim extent_in(positions, from, to)
    == if to < size {
      extent_in(before, from, to)
    } else if from <= size {
      both(extent_in(before, from, size), scanned(chunk[..to - size]))
    } else {
      scanned(chunk[from - size..to - size])
    }

  if to >= size {
    start = max(from, size)
    chunk_arrived(positions[start..to], chunk[start - size..to - size])
    if from <= size { extents_join(positions, from, size, to) }
  }
}

proof fn extent_after_dropout(before: [i16?], count: Int, from: Int, to: Int) {
  require count >= 0, 0 <= from <= to <= before.size + count

  (positions, size) = (before + absent(count), before.size)
  claim extent_in(positions, from, to)
    == if from <= size { extent_in(before, from, min(to, size)) } else { extents.nothing }

  if from <= size <= to { extents_join(positions, from, size, to) }
}

// What `Pyramid.add` does to the buckets keeps them right.
pub proof fn buckets_after_chunk(
  pairs: [i16],
  unfinished: Extent,
  old_pairs: [i16],
  old_unfinished: Extent,
  before: [i16?],
  chunk: [i16],
) {
  room = bucket_size - before.size % bucket_size

  require has_buckets_of(old_pairs, old_unfinished, before)
  require if chunk.size < room {
    pairs == old_pairs and unfinished == both(old_unfinished, scanned(chunk))
  } else {
    extents.has_appended(pairs, old_pairs, chunk, room, old_unfinished)
      and unfinished == scanned(chunk[chunk.size - (before.size + chunk.size) % bucket_size..])
  }

  positions = before + present(chunk)
  claim has_buckets_of(pairs, unfinished, positions)

  extent_after_chunk(before, chunk, pairs.size / 2 * bucket_size, positions.size)
  prove every i in 0..pairs.size / 2 {
    pair_of(pairs, i) == extent_in(positions, i * bucket_size, (i + 1) * bucket_size)
  } by {
    extent_after_chunk(before, chunk, i * bucket_size, (i + 1) * bucket_size)
    done = old_pairs.size / 2

    if i > done {
      prove pair_of(pairs, i) == scans.bucket(chunk[room..], i - done - 1)
    }
  }
}

// So does what `Pyramid.add_missing` does.
pub proof fn buckets_after_dropout(
  pairs: [i16],
  unfinished: Extent,
  old_pairs: [i16],
  old_unfinished: Extent,
  before: [i16?],
  count: Int,
) {
  buckets = (before.size % bucket_size + count) / bucket_size

  require count >= 0, has_buckets_of(old_pairs, old_unfinished, before)
  require if buckets == 0 {
    pairs == old_pairs and unfinished == old_unfinished
  } else {
    levels.has_skipped(pairs, old_pairs, buckets, old_unfinished) and unfinished == extents.nothing
  }

  positions = before + absent(count)
  claim has_buckets_of(pairs, unfinished, positions)

  extent_after_dropout(before, count, pairs.size / 2 * bucket_size, positions.size)
}
