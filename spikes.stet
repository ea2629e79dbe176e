// A pyramid of lows and highs, so that a chart can zoom through a long recording without losing a
// spike. This file has the public calls and their claims, and its parts make the views.

pub module

// `must not panic` would also cover each caller's `read`.
must only panic explicitly

import ./arrivals { all_arrived, arrived, dropouts_starting, extent_in, missing_in }
import ./dropouts { Dropouts, start_of }
import ./extents { bucket_size }
import ./levels { Levels }
import ./scans
import ./spans { min_wide_column }
import ./steps { Steps }
import ./sweeps
import ./views {
  are_exact, are_steps, are_unmarked, covers, follows, is_exact, is_laid_out, is_ragged_end,
  reads_back, steps_touched,
}
import ./width_layout { WidthLayout }

part by_width, by_step, columns, reads, proofs/spikes

// The claims on the public calls give each limit as a number, and not by its constant, so that a
// slip in a constant is caught. Their 1024 is `min_wide_column`.

// The most readings that a view asks its caller for at once. It's 128 KB, which stays in the cache,
// and is far more than a column that's read raw can hold.
pub const max_read = 65_536

// The most columns that a view of either kind can have.
pub const max_columns = 10_000_000

// The most readings that one report can say are missing.
pub const max_missing = 10_000_000_000

// The most readings that can be missing from one recording, in all.
pub const max_total_missing = 100_000_000_000

// The positions `from`..`to`, where `to` is the one after the last.
pub type Span = spans.Span

// The `low` and the `high` of some readings.
pub type Extent = extents.Extent

// One screen column, which covers the positions from..to. `to` is the one after the last.
pub data Column {
  from: Size,
  to: Size,
  // The lowest and highest of its readings that arrived, or none if none did.
  extent: Extent?,
  // How many of its positions are missing.
  missing: Size = 0,
}

pub type ViewError =
  // The range runs backward, or reaches outside the recording's `size` positions.
  | bad_range(from: Int, to: Int, size: Size)
  // The width is less than 1.
  | bad_width(Int)
  // The step is less than 1.
  | bad_step(Int)
  // The view would have this many columns, which is more than `max_columns`.
  | too_many_columns(Int)
  // The caller's `read` returned more or fewer readings than it was asked for.
  | wrong_count(asked: Size, got: Size)

ViewError is Shown {
  fn text(self) -> Text {
    match self {
      :bad_range(from, to, size) => "{from}..{to} isn't a range of the {size} readings"
      :bad_width(width) => "a view needs at least 1 column, and was given {width}"
      :bad_step(step) => "a view needs a step of at least 1, and was given {step}"
      :too_many_columns(count) => {
        "too many columns: a view can have at most {max_columns}, and this would have {count}"
      }
      :wrong_count(asked, got) => "asked to read back {asked} readings, but got {got}"
    }
  }
}

// A count of missing readings is below 0 or above `max_missing`.
pub data BadCount { count: Int }

BadCount is Shown {
  fn text(self) -> Text {
    "a count of missing readings has to be from 0 to {max_missing}, and was {@count}"
  }
}

// A report of `count` missing readings would take the recording past `max_total_missing`.
pub data TooManyMissing { count: Int }

TooManyMissing is Shown {
  fn text(self) -> Text {
    "{@count} more missing would make the total too large: the limit is {max_total_missing}"
  }
}

// A summary of a recording, in less than a hundredth of its memory. It keeps no raw readings.
pub type Pyramid {
  // How many positions there are, counting those that are missing.
  pub readonly size: Size,
  // These summarize the readings that arrived. A bucket in which none did has `extents.nothing`.
  levels: Levels,
  // The extent of the newest readings, which don't yet fill a bucket.
  unfinished: Extent,
  all_dropouts: Dropouts,
  // Each position's reading, or none if it's missing. Only claims can see it, and it takes no
  // memory.
  pub readonly positions: ProofOnly<List<i16?>>,
}
  claim @size == @positions.size
  claim arrivals.has_buckets_of(@levels.lowest(), @unfinished, @positions)
  claim @all_dropouts.describe(@positions)

  // Missing positions take memory, though the caller supplies nothing for them.
  claim missing_in(@positions, 0, @positions.size) <= 100_000_000_000

pub fn Pyramid.new() -> Pyramid {
  claim result.positions.size == 0

  Pyramid {
    size: 0,
    levels: Levels.new(),
    unfinished: extents.nothing,
    all_dropouts: Dropouts.new(),
    positions: proof_only([]),
  }
}

// Adds the recording's next readings. A chunk can have any size, and isn't needed after the call.
pub fn Pyramid.add(edit self, chunk: [i16]) {
  claim @positions == old @positions + arrivals.present(chunk)
  claim never panics
  claim terminates

  spec before = self
  filled = @size % bucket_size
  @positions = proof_only(@positions + arrivals.present(chunk))
  @size += chunk.size
  if filled + chunk.size < bucket_size {
    @unfinished = @unfinished.join(extents.of_readings(chunk))
  } else {
    @unfinished = @levels.add(chunk, filled, @unfinished)
  }

  proof arrivals.buckets_after_chunk(
    @levels.lowest(),
    @unfinished,
    before.levels.lowest(),
    before.unfinished,
    before.positions,
    chunk,
  )
}

// Says that the recording's next `count` readings are missing.
pub fn Pyramid.add_missing(edit self, count: Int) fails BadCount | TooManyMissing {
  claim if not (0 <= count <= 10_000_000_000) {
    fails BadCount { count }
  } else if (old @positions).count(position => position is none) + count > 100_000_000_000 {
    fails TooManyMissing { count }
  } else {
    succeeds and @positions == old @positions + arrivals.absent(count)
  }

  claim if fails { identical(self, old self) }
  claim never panics
  claim terminates

  if not (0 <= count <= max_missing) { fail BadCount { count } }
  if count == 0 { return }

  proof @all_dropouts.total_is_exact(@positions, 0, @size)
  if @all_dropouts.count_all() + count > max_total_missing { fail TooManyMissing { count } }

  spec before = self
  buckets = (@size % bucket_size + count) / bucket_size
  if buckets > 0 {
    @levels.add_missing(buckets, @unfinished)
    @unfinished = extents.nothing
  }

  @all_dropouts.add(@size, @size + count)
  @positions = proof_only(@positions + arrivals.absent(count))
  @size += count
  proof arrivals.buckets_after_dropout(
    @levels.lowest(),
    @unfinished,
    before.levels.lowest(),
    before.unfinished,
    before.positions,
    count,
  )
}

// Returns how many of the positions from..to are missing.
pub fn Pyramid.count_missing(self, from: Int, to: Int) -> Size fails ViewError {
  spec size = @size

  claim if 0 <= from <= to <= @size {
    succeeds and result == @positions[from..to].count(position => position is none)
  } else {
    fails ViewError.bad_range(from, to, size)
  }

  claim never panics
  claim terminates

  @check_range(from, to)

  // The dropouts' totals agree with a count of the positions.
  proof @all_dropouts.total_is_exact(@positions, from, to)
  @all_dropouts.count(from, to)
}

// Returns the dropouts in from..to, in order and cut to that range. No two of them touch.
pub fn Pyramid.dropouts(self, from: Int, to: Int) -> List<Span> fails ViewError {
  spec size = @size

  claim if 0 <= from <= to <= @size {
    succeeds and arrivals.are_dropouts_of(result, @positions, from, to)
  } else {
    fails ViewError.bad_range(from, to, size)
  }

  claim never panics
  claim terminates

  @check_range(from, to)
  @all_dropouts.within(from, to)
}

// Returns `width` columns that cover the positions from..to, or no columns if that range is empty.
// A view that would have more than `max_columns` is refused.
//
// `read(a, b)` has to return the readings at the positions a..b, just as they were added. It's only
// asked for parts of from..to in which nothing is missing, and for at most `max_read` readings at
// once. If it fails, so does this call, with the same failure. Its type lists `ViewError` so that a
// caller can `catch` a view whose `read` calls `count_missing`.
pub fn Pyramid.columns<E>(
  self,
  from: Int,
  to: Int,
  width: Int,
  read: fn(Size, Size) -> List<i16> fails ViewError | E,
) -> List<Column> fails ViewError | E {
  spec size = @size

  claim terminates

  // A bad request is refused, and any other is answered unless a read fails or is the wrong size.
  claim if not (0 <= from <= to <= @size) {
    fails ViewError.bad_range(from, to, size)
  } else if width < 1 {
    fails ViewError.bad_width(width)
  } else if from < to and width > 10_000_000 {
    fails ViewError.too_many_columns(width)
  } else {
    succeeds or read_exactly failed _
  }

  claim if succeeds { read_exactly never failed }

  // No request gets more than ten million columns, and one that asks for more reads nothing back.
  claim if succeeds { result.size <= 10_000_000 }
  claim if width > 10_000_000 { read_exactly never called }

  // The columns cover the range, and where they meet depends on nothing but the request.
  claim if succeeds {
    result.size == if from == to { 0 } else { width }
  }

  claim if succeeds and from < to { covers(result, from, to) }
  claim if succeeds and from < to { is_laid_out(result, WidthLayout.new(from, to, width)) }

  // Each has the low, high and missing count that a plain scan would find. The first claim covers
  // any `read`, such as one from a file. The second is what a caller's own proof can use.
  claim if succeeds and reads_were_true(@positions) { are_exact(result, @positions) }
  claim if 0 <= from <= to <= @size
      and width >= 1
      and (from == to or width <= 10_000_000)
      and reads_back(read, @positions) {
    succeeds and are_exact(result, @positions)
  }

  // A missing position is never read back.
  claim before read_exactly(a, b, _) { all_arrived(@positions, a, b) }

  // A close view reads its range back in large pieces. A wide one reads only its ragged ends.
  claim before read_exactly(a, b, _) { from <= a < b <= to and b - a <= 65_536 }
  claim before read_exactly(a, b, _) {
    to - from < 1024 * width or is_ragged_end(a, b, from, to, size)
  }

  // Each dropout adds at most one read. 64,512 is 65,536 less 1,024: a close view's piece ends with
  // the last column that fits in a read, so it may fall short by one column.
  claim read_exactly.calls.size
    <= if 0 <= from <= to <= size {
      dropouts_starting(@positions, from, to)
        + if to - from < 1024 * width { 1 + (to - from) / 64_512 } else { 2 }
    } else {
      0
    }

  @check_range(from, to)
  if width < 1 { fail ViewError.bad_width(width) }
  if from == to { return [] }
  if width > max_columns { fail ViewError.too_many_columns(width) }

  layout = WidthLayout.new(from, to, width)
  columns = if layout.grid == 1 {
    @close_by_width(layout, read)
  } else {
    @wide_by_width(layout, read)
  }

  proof layout_covers_its_range(layout, columns)
  columns
}

// Returns columns that cover the positions from..to and meet at the multiples of `step`, or no
// columns if that range is empty. The first and the last are cut to the range. Every other column
// is a whole step, so it stays the same as the range moves or the recording grows.
//
// `read` is used as it is by `columns`, and `max_columns` is the limit here too.
pub fn Pyramid.columns_by_step<E>(
  self,
  from: Int,
  to: Int,
  step: Int,
  read: fn(Size, Size) -> List<i16> fails ViewError | E,
) -> List<Column> fails ViewError | E {
  spec size = @size

  claim terminates

  // A bad request is refused, and any other is answered unless a read fails or is the wrong size.
  claim if not (0 <= from <= to <= @size) {
    fails ViewError.bad_range(from, to, size)
  } else if step < 1 {
    fails ViewError.bad_step(step)
  } else if steps_touched(from, to, step) > 10_000_000 {
    fails ViewError.too_many_columns(steps_touched(from, to, step))
  } else {
    succeeds or read_exactly failed _
  }

  claim if succeeds { read_exactly never failed }

  // No request gets more than ten million columns, and one that asks for more reads nothing back.
  claim if succeeds { result.size <= 10_000_000 }
  claim if step >= 1 and steps_touched(from, to, step) > 10_000_000 { read_exactly never called }

  // The columns cover the range, with one for each step that it touches.
  claim if succeeds { result.size == steps_touched(from, to, step) }
  claim if succeeds and from < to {
    covers(result, from, to) and views.meet_at_multiples(result, step)
  }

  claim if succeeds and from < to { are_steps(result, Steps.new(from, to, step), result.size) }

  // Each is what a plain scan would find, in the same two forms as for `columns`.
  claim if succeeds and reads_were_true(@positions) { are_exact(result, @positions) }
  claim if 0 <= from <= to <= @size
      and step >= 1
      and steps_touched(from, to, step) <= 10_000_000
      and reads_back(read, @positions) {
    succeeds and are_exact(result, @positions)
  }

  // A missing position is never read back.
  claim before read_exactly(a, b, _) { all_arrived(@positions, a, b) }

  // Small steps are read back in large pieces, and a large one in at most two short ones.
  claim before read_exactly(a, b, _) {
    from <= a < b <= to and b - a <= if step < 1024 { 65_536 } else { 255 }
  }

  // Each dropout adds at most one read. 63,488 is 65,536 less twice 1,024: a piece has as many
  // steps as would fit in a read if all were whole. So it may fall short by one column, as for
  // `columns`, and by another if its first is cut to the range.
  claim read_exactly.calls.size
    <= if 0 <= from < to <= size and step >= 1 {
      dropouts_starting(@positions, from, to)
        + if step < 1024 { 1 + (to - from) / 63_488 } else { 2 * steps_touched(from, to, step) }
    } else {
      0
    }

  @check_range(from, to)
  if step < 1 { fail ViewError.bad_step(step) }
  if from == to { return [] }

  steps = Steps.new(from, to, step)
  if steps.count() > max_columns { fail ViewError.too_many_columns(steps.count()) }

  columns = if step < min_wide_column {
    @close_by_step(steps, read)
  } else {
    @wide_by_step(steps, read)
  }

  proof steps_cover_their_range(steps, columns)
  columns
}

inline fn Pyramid.check_range(self, from: Int, to: Int) fails ViewError {
  if not (0 <= from <= to <= @size) { fail ViewError.bad_range(from, to, @size) }
}
