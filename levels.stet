// The levels of a pyramid. They hold only full buckets, so a bucket never changes once it's there.

import ./extents { Extent, bucket_size, fan_out }
import ./scans { both, bucket, joined, pair_of, scanned, summarizes }

// A run of up to this many buckets is quicker to scan than to look up in the level above.
const longest_scan = 8 * fan_out

// The upper levels take in the lowest one's buckets this many at a time. Doing so after each chunk
// would wait for the buckets that other cores have just written.
const batch = 4096

// A chunk of this many readings is shared among the cores, in at least four jobs. A shorter one
// takes about as long as waking them does. The largest job isn't a power of two, so that its
// streams don't all reach a new page at once.
const min_parallel_readings = 49_152
const min_jobs = 4
const max_buckets_per_job = 264

// Each level is a list of pairs, as rows.stet describes. The first summarizes readings, the second
// the first's full batches, and each other one the full groups of the level before it.
pub type Levels { levels: List<List<i16>> }
  claim is_sound(@levels)
  claim every height in 0..@levels.size { has_been_taken_in(@levels, height) }

// Each level summarizes the one below it, as far as it has got.
spec fn is_sound(levels: [List<i16>]) -> Bool {
  levels.size > 0 and levels[0].size % 2 == 0 and every height in 1..levels.size {
    0 < levels[height].size <= 2 * groups_in(levels[height - 1], height - 1)
      and summarizes(levels[height], levels[height - 1], fan_out)
  }
}

// The level above this one has a bucket for each group that's ready. If there's none, none is.
spec fn has_been_taken_in(levels: [List<i16>], height: Int) -> Bool {
  require 0 <= height < levels.size

  taken = if height + 1 < levels.size { levels[height + 1].size } else { 0 }
  taken == 2 * groups_in(levels[height], height)
}

// How many groups of a level's buckets are ready for the level above.
spec fn groups_in(level: [i16], height: Int) -> Int {
  if height == 0 { level.size / 2 / batch * (batch / fan_out) } else { level.size / 2 / fan_out }
}

// The pairs that summarize readings. All that the other levels say follows from them.
pub spec fn Levels.lowest(self) -> [i16] { @levels[0] }

pub fn Levels.new() -> Levels {
  claim result.lowest().size == 0

  Levels { levels: [[]] }
}

// Adds the buckets that a chunk fills, and returns the extent of the readings that are left over.
// The first bucket already has `filled` readings, whose extent is `unfinished`.
pub inline fn Levels.add(edit self, chunk: [i16], filled: Size, unfinished: Extent) -> Extent {
  require filled < bucket_size <= filled + chunk.size
  proved require filled > 0 or unfinished == extents.nothing
  claim extents.has_appended(
    @lowest(),
    (old self).lowest(),
    chunk,
    bucket_size - filled,
    unfinished,
  )
  claim result == scanned(chunk[chunk.size - (filled + chunk.size) % bucket_size..])

  done = @size()
  left_over = if chunk.size < min_parallel_readings {
    extents.append_buckets(chunk, bucket_size - filled, unfinished, edit @levels[0])
  } else {
    append_on_cores(chunk, filled, unfinished, edit @levels[0])
  }

  if @levels[0].size / 2 / batch > done / batch { summarize_new_batches(edit @levels) }
  left_over
}

// Adds the `count` buckets that a dropout fills. Only the first can have readings, which came
// before the dropout, and `unfinished` is their extent.
pub fn Levels.add_missing(edit self, count: Size, unfinished: Extent) {
  require count > 0
  claim has_skipped(@lowest(), (old self).lowest(), count, unfinished)

  extents.push_pair(edit @levels[0], unfinished)

  // Both numbers in the pair for `nothing` are its low.
  @levels[0].grow_by(2 * (count - 1), extents.nothing.low)
  summarize_new_batches(edit @levels)
}

// `pairs` is `before`, and then a pair for each of the `count` buckets that a dropout fills.
pub spec fn has_skipped(pairs: [i16], before: [i16], count: Int, unfinished: Extent) -> Bool {
  done = before.size / 2
  count > 0
    and pairs.size == 2 * (done + count)
    and pairs[..2 * done] == before
    and pair_of(pairs, done) == unfinished
    and every i in done + 1..done + count { pair_of(pairs, i) == extents.nothing }
}

fn append_on_cores(
  chunk: [i16],
  filled: Size,
  unfinished: Extent,
  edit pairs: List<i16>,
) -> Extent {
  require filled < bucket_size, min_parallel_readings <= chunk.size
  proved require pairs.size % 2 == 0, filled > 0 or unfinished == extents.nothing
  claim extents.has_appended(pairs, old pairs, chunk, bucket_size - filled, unfinished)
  claim result == scanned(chunk[chunk.size - (filled + chunk.size) % bucket_size..])

  start = filled.round_up(bucket_size) - filled
  if filled > 0 {
    extents.push_pair(edit pairs, unfinished.join(extents.of_readings(chunk[..start])))
  }

  (done, count) = (pairs.size, (chunk.size - start) / bucket_size)
  per_job = min(count.ceil_div(min_jobs), max_buckets_per_job)
  spec before = pairs
  pairs.grow_by(2 * count, 0)
  pairs[done..].parallel_chunks(2 * per_job, (at, edit part) => {
    invariant pairs.size == done + 2 * count and pairs[..done] == before
    invariant every i in 0..min(at / 2, count) {
      pair_of(pairs, done / 2 + i) == bucket(chunk[start..], i)
    }

    from = start + at / 2 * bucket_size
    extents.reduce_readings(chunk[from..from + part.size / 2 * bucket_size], edit part)
  })

  extents.of_readings(chunk[start + count * bucket_size..])
}

fn summarize_new_batches(edit levels: List<List<i16>>) {
  proved require is_sound(levels)
  claim is_sound(levels) and levels[0] == (old levels)[0]
  claim every height in 0..levels.size { has_been_taken_in(levels, height) }

  var height = 1, full_groups = (levels[0].size / 2).round_down(batch) / fan_out
  while full_groups > 0 {
    invariant is_sound(levels) and levels[0] == (old levels)[0] and 1 <= height <= levels.size
    invariant full_groups == groups_in(levels[height - 1], height - 1)
    invariant every below in 0..height - 1 { has_been_taken_in(levels, below) }

    if height == levels.size { levels.push([]) }
    catch_up(edit levels[height], levels[height - 1][..2 * full_groups * fan_out])
    (height, full_groups) = (height + 1, full_groups / fan_out)
  }
}

fn catch_up(edit level: List<i16>, below: [i16]) {
  proved require summarizes(level, below, fan_out), below.size % (2 * fan_out) == 0
  claim summarizes(level, below, fan_out) and level.size == below.size / fan_out
  claim level[..old level.size] == old level

  done = level.size
  level.grow_to(below.size / fan_out, 0)
  extents.reduce_buckets(below[done * fan_out..], edit level[done..])
}

// Returns the pairs of the level whose buckets have `grid` readings, if there is one yet.
pub fn Levels.with_bucket_size(self, grid: Size) -> [i16]? {
  claim if result is some(level) {
    grid % bucket_size == 0 and summarizes(level, @lowest(), grid / bucket_size)
  }

  var size = bucket_size
  for height, level in @levels {
    invariant size % bucket_size == 0
    invariant height == @levels.size or summarizes(@levels[height], @lowest(), size / bucket_size)

    if size == grid { return level }
    proof if height + 1 < @levels.size {
      scans.summaries_stack(@levels[height + 1], level, @lowest(), size / bucket_size)
    }

    size *= fan_out
  }

  none
}

// Returns the extent of a run of the lowest level's buckets. At each level it scans the two ends of
// the run that don't fill a group, and leaves the middle to the level above.
pub fn Levels.extent(self, first_bucket: Size, end_bucket: Size) -> Extent {
  proved require first_bucket <= end_bucket <= @lowest().size / 2
  claim result == joined(@lowest()[2 * first_bucket..2 * end_bucket])

  var height = 0, from: Int = first_bucket, to: Int = @summarized().clamp(first_bucket, end_bucket)
  var extent = @scan(0, to, end_bucket)
  while to - from > longest_scan {
    invariant height > 0 or from == to or to <= @summarized()
    invariant both(extent, @run(height, from, to)) == @run(0, first_bucket, end_bucket)

    (first_group, end_group) = (from.ceil_div(fan_out), to / fan_out)
    proof {
      scans.run_is_summarized(@levels[height + 1], @levels[height], fan_out, first_group, end_group)
    }

    extent = extent.join(@scan(height, from, first_group * fan_out))
    extent = extent.join(@scan(height, end_group * fan_out, to))
    (height, from, to) = (height + 1, first_group, end_group)
  }

  extent.join(@scan(height, from, to))
}

// The extent of some of a level's buckets.
spec fn Levels.run(self, height: Int, from: Int, to: Int) -> Extent {
  require 0 <= height < @levels.size, 0 <= from <= to <= @levels[height].size / 2

  joined(@levels[height][2 * from..2 * to])
}

fn Levels.scan(self, height: Int, from: Int, to: Int) -> Extent {
  proved require 0 <= height < @levels.size, 0 <= from <= to <= @levels[height].size / 2

  extents.of_buckets(@levels[height][2 * from..2 * to])
}

// How many buckets the lowest level has.
fn Levels.size(self) -> Size { @levels[0].size / 2 }

// How many of the lowest level's buckets the level above has taken in.
fn Levels.summarized(self) -> Size { @size().round_down(batch) }
