// The levels of a pyramid. They hold only full buckets, so a bucket never changes once it's there.

import ./extents { Extent, bucket_size, fan_out }

// A run of up to this many buckets is quicker to scan than to look up in the level above.
const longest_scan = 8 * fan_out

// The upper levels take in the lowest one's buckets this many at a time. Doing so after each chunk
// would wait for the buckets that other cores have just written.
const batch = 4096

// A chunk of this many readings is shared among the cores, in at least four jobs. A shorter one
// takes about as long as waking them does. The largest job isn't a power of two, so that its
// streams don't all reach a new page at once.
const min_parallel_readings = 49_152
const min_jobs = 4
const max_buckets_per_job = 264

// Each level is a list of pairs, as rows.stet describes. The first summarizes readings, the second
// the first's full batches, and each other one the full groups of the level before it.
pub type Levels { levels: List<List<i16>> }

pub fn Levels.new() -> Levels { Levels { levels: [[]] } }

// Adds the buckets that a chunk fills, and returns the extent of the readings that are left over.
// The first bucket already has `filled` readings, whose extent is `unfinished`.
pub inline fn Levels.add(edit self, chunk: [i16], filled: Size, unfinished: Extent) -> Extent {
  require filled < bucket_size <= filled + chunk.size

  done = @size(0)
  left_over = if chunk.size < min_parallel_readings {
    extents.append_buckets(chunk, bucket_size - filled, unfinished, edit @levels[0])
  } else {
    append_on_cores(chunk, filled, unfinished, edit @levels[0])
  }

  if @size(0) / batch > done / batch { @summarize_new_batches() }
  left_over
}

fn append_on_cores(
  chunk: [i16],
  filled: Size,
  unfinished: Extent,
  edit pairs: List<i16>,
) -> Extent {
  require filled < bucket_size, min_parallel_readings <= chunk.size

  start = filled.round_up(bucket_size) - filled
  if filled > 0 {
    extents.push_pair(edit pairs, unfinished.join(extents.of_readings(chunk[..start])))
  }

  (done, count) = (pairs.size, (chunk.size - start) / bucket_size)
  per_job = min(count.ceil_div(min_jobs), max_buckets_per_job)
  pairs.grow_by(2 * count, 0)
  pairs[done..].parallel_chunks(2 * per_job, (at, edit part) => {
    from = start + at / 2 * bucket_size
    extents.reduce_readings(chunk[from..from + part.size / 2 * bucket_size], edit part)
  })

  extents.of_readings(chunk[start + count * bucket_size..])
}

fn Levels.summarize_new_batches(edit self) {
  var height = 1, full_groups = @summarized() / fan_out
  while full_groups > 0 {
    if height == @levels.size { @levels.push([]) }
    catch_up(edit @levels[height], @levels[height - 1][..2 * full_groups * fan_out])
    (height, full_groups) = (height + 1, full_groups / fan_out)
  }
}

fn catch_up(edit level: List<i16>, below: [i16]) {
  done = level.size
  level.grow_to(below.size / fan_out, 0)
  extents.reduce_buckets(below[done * fan_out..], edit level[done..])
}

// Returns the pairs of the level whose buckets have `grid` readings, if there is one yet.
pub fn Levels.with_bucket_size(self, grid: Size) -> [i16]? {
  var size = bucket_size
  for level in @levels {
    if size == grid { return level }
    size *= fan_out
  }

  none
}

// Returns the extent of a run of the lowest level's buckets. At each level it scans the two ends of
// the run that don't fill a group, and leaves the middle to the level above.
pub fn Levels.extent(self, first_bucket: Size, end_bucket: Size) -> Extent {
  require first_bucket <= end_bucket

  var height = 0, from: Int = first_bucket, to: Int = @summarized().clamp(first_bucket, end_bucket)
  var extent = @scan(0, to, end_bucket)
  while to - from > longest_scan {
    (first_group, end_group) = (from.ceil_div(fan_out), to / fan_out)
    extent = extent.join(@scan(height, from, first_group * fan_out))
    extent = extent.join(@scan(height, end_group * fan_out, to))
    (height, from, to) = (height + 1, first_group, end_group)
  }

  extent.join(@scan(height, from, to))
}

fn Levels.scan(self, height: Int, from: Int, to: Int) -> Extent {
  extents.of_buckets(@levels[height][2 * from..2 * to])
}

// How many buckets a level has.
fn Levels.size(self, height: Int) -> Size { @levels[height].size / 2 }

// How many of the lowest level's buckets the level above has taken in.
fn Levels.summarized(self) -> Size { @size(0).round_down(batch) }
