// The levels of a pyramid. They hold only full buckets, so a bucket never changes once it's there.

import ./extents { Extent, bucket_size, fan_out }

// A run of up to this many buckets is quicker to scan than to look up in the level above.
const longest_scan = 8 * fan_out

// The upper levels take in the lowest one's buckets this many at a time. Doing so after each chunk
// would wait for the buckets that other cores have just written.
const batch = 4096

// A run of this many buckets is shared among the cores, in at least four jobs. A shorter one takes
// about as long as waking them does.
const min_parallel_buckets = 192
const min_jobs = 4
const max_buckets_per_job = 256

// Each level is a list of pairs, as rows.stet describes. The first summarizes readings, the second
// the first's full batches, and each other one the full groups of the level before it.
pub type Levels { levels: List<List<i16>> }

pub fn Levels.new() -> Levels { Levels { levels: [[]] } }

// Adds one bucket that the caller has already summarized.
pub fn Levels.add_bucket(edit self, extent: Extent) {
  @levels[0].extend([extent.low, ~extent.high])
  if @size(0) % batch == 0 { @summarize_new_batches() }
}

// Adds a whole number of buckets of readings.
pub fn Levels.add_readings(edit self, readings: [i16]) {
  require readings.size % bucket_size == 0

  done = @size(0)
  edit base = @levels[0]
  base.grow_by(2 * (readings.size / bucket_size), 0)
  reduce_on_cores(readings, edit base[2 * done..])
  if @size(0) / batch > done / batch { @summarize_new_batches() }
}

fn reduce_on_cores(readings: [i16], edit pairs: [i16]) {
  count = pairs.size / 2
  if count < min_parallel_buckets {
    extents.reduce_readings(readings, edit pairs)
    return
  }

  per_job = min(count.ceil_div(min_jobs), max_buckets_per_job)
  pairs.parallel_chunks(2 * per_job, (start, edit part) => {
    from = start / 2 * bucket_size
    extents.reduce_readings(readings[from..from + part.size / 2 * bucket_size], edit part)
  })
}

fn Levels.summarize_new_batches(edit self) {
  var height = 1, full_groups = @summarized() / fan_out
  while full_groups > 0 {
    if height == @levels.size { @levels.push([]) }
    catch_up(edit @levels[height], @levels[height - 1][..2 * full_groups * fan_out])
    (height, full_groups) = (height + 1, full_groups / fan_out)
  }
}

fn catch_up(edit level: List<i16>, below: [i16]) {
  done = level.size
  level.grow_to(below.size / fan_out, 0)
  extents.reduce_buckets(below[done * fan_out..], edit level[done..])
}

// Returns the extent of a run of the lowest level's buckets. At each level it scans the two ends of
// the run that don't fill a group, and leaves the middle to the level above.
pub fn Levels.extent(self, first_bucket: Size, end_bucket: Size) -> Extent {
  require first_bucket <= end_bucket

  var height = 0, from: Int = first_bucket, to: Int = @summarized().clamp(first_bucket, end_bucket)
  var extent = @scan(0, to, end_bucket)
  while to - from > longest_scan {
    (first_group, end_group) = (from.ceil_div(fan_out), to / fan_out)
    extent = extent.join(@scan(height, from, first_group * fan_out))
    extent = extent.join(@scan(height, end_group * fan_out, to))
    (height, from, to) = (height + 1, first_group, end_group)
  }

  extent.join(@scan(height, from, to))
}

fn Levels.scan(self, height: Int, from: Int, to: Int) -> Extent {
  extents.of_buckets(@levels[height][2 * from..2 * to])
}

// How many buckets a level has.
fn Levels.size(self, height: Int) -> Size { @levels[height].size / 2 }

// How many of the lowest level's buckets the level above has taken in.
fn Levels.summarized(self) -> Size { @size(0).round_down(batch) }
