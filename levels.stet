// The levels of a pyramid. They hold only full buckets, so a bucket never changes once it's there.

import parallel
import ./extents { Extent, bucket_size, fan_out }

// A run of up to this many buckets is quicker to scan than to look up in the level above.
const longest_scan = 8 * fan_out

// Large chunks are shared among the cores. A smaller one that the caller has just written is still
// in this core's cache, and sharing it was no faster.
const min_parallel_readings = 1 << 20
const buckets_per_job = 256

// Lows and highs are kept apart so that each fills whole vectors.
type Level { lows: List<i16> = [], highs: List<i16> = [] }

// The first level summarizes readings, and each other one the full groups of the level before it.
pub type Levels { levels: List<Level> }

pub fn Levels.new() -> Levels { Levels { levels: [Level {}] } }

// Adds one bucket that the caller has already summarized.
pub fn Levels.add_bucket(edit self, extent: Extent) {
  @levels[0].lows.push(extent.low)
  @levels[0].highs.push(extent.high)
  @summarize_new_groups()
}

// Adds a whole number of buckets of readings.
pub fn Levels.add_readings(edit self, readings: [i16]) {
  require readings.size % bucket_size == 0

  edit base = @levels[0]
  done = base.size()
  base.grow_to(done + readings.size / bucket_size)
  reduce_on_cores(readings, edit base.lows[done..], edit base.highs[done..])
  @summarize_new_groups()
}

fn reduce_on_cores(readings: [i16], edit lows: [i16], edit highs: [i16]) {
  if readings.size < min_parallel_readings {
    extents.reduce_readings(readings, edit lows, edit highs)
    return
  }

  parallel.each_index(lows.size.ceil_div(buckets_per_job), job => {
    extents.reduce_readings(
      readings.chunk_up_to(job, buckets_per_job * bucket_size),
      edit lows.chunk_up_to(job, buckets_per_job),
      edit highs.chunk_up_to(job, buckets_per_job),
    )
  })
}

fn Levels.summarize_new_groups(edit self) {
  var height = 1, full_groups = @levels[0].size() / fan_out
  while full_groups > 0 {
    if height == @levels.size { @levels.push(Level {}) }
    if @levels[height].size() == full_groups { return }
    catch_up(edit @levels[height], @levels[height - 1])
    (height, full_groups) = (height + 1, full_groups / fan_out)
  }
}

fn catch_up(edit level: Level, below: Level) {
  done = level.size()
  level.grow_to(below.size() / fan_out)
  (from, to) = (done * fan_out, level.size() * fan_out)
  extents.reduce_buckets(
    below.lows[from..to],
    below.highs[from..to],
    edit level.lows[done..],
    edit level.highs[done..],
  )
}

// Returns the extent of a run of the lowest level's buckets. At each level it scans the two ends of
// the run that don't fill a group, and leaves the middle to the level above.
pub fn Levels.extent(self, first_bucket: Size, end_bucket: Size) -> Extent {
  require first_bucket <= end_bucket

  var extent = extents.nothing, height = 0, from: Int = first_bucket, to: Int = end_bucket
  while to - from > longest_scan {
    level = @levels[height]
    (first_group, end_group) = (from.ceil_div(fan_out), to / fan_out)
    if from % fan_out != 0 {
      extent = extent.join(level.extent(from, first_group * fan_out))
    }

    if to % fan_out != 0 { extent = extent.join(level.extent(end_group * fan_out, to)) }
    (height, from, to) = (height + 1, first_group, end_group)
  }

  extent.join(@levels[height].extent(from, to))
}

fn Level.size(self) -> Size { @lows.size }

fn Level.extent(self, from: Int, to: Int) -> Extent {
  extents.of_buckets(@lows[from..to], @highs[from..to])
}

fn Level.grow_to(edit self, size: Size) {
  @lows.grow_to(size, 0)
  @highs.grow_to(size, 0)
}
