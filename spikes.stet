// A pyramid of lows and highs, so that a chart can zoom through a long recording without losing a
// spike.

pub module

// `must not panic` would also cover each caller's `read`.
must only panic explicitly

import ./arrivals { all_arrived, arrived, dropouts_starting, extent_in, missing_in }
import ./dropouts { Dropouts }
import ./extents { bucket_size }
import ./levels { Levels }
import ./scans
import ./spans { min_wide_column }
import ./steps { Steps }
import ./sweeps
import ./views {
  are_exact, are_steps, are_unmarked, covers, follows, is_exact, is_laid_out, is_ragged_end,
  reads_back, steps_touched,
}
import ./width_layout { WidthLayout }

part proofs/spikes

// The claims on the public calls give each limit as a number, and not by its constant, so that a
// slip in a constant is caught. Their 1024 is `min_wide_column`.

// The most readings that a view asks its caller for at once. It's 128 KB, which stays in the cache,
// and is far more than a column that's read raw can hold.
pub const max_read = 65_536

// The most columns that a view of either kind can have.
pub const max_columns = 10_000_000

// The most readings that one report can say are missing.
pub const max_missing = 10_000_000_000

// The most readings that can be missing from one recording, in all.
pub const max_total_missing = 100_000_000_000

// The positions `from`..`to`, where `to` is the one after the last.
pub type Span = spans.Span

// The `low` and the `high` of some readings.
pub type Extent = extents.Extent

// One screen column, which covers the positions from..to. `to` is the one after the last.
pub data Column {
  from: Size,
  to: Size,
  // The lowest and highest of its readings that arrived, or none if none did.
  extent: Extent?,
  // How many of its positions are missing.
  missing: Size = 0,
}

pub type ViewError =
  // The range runs backward, or reaches outside the recording's `size` positions.
  | bad_range(from: Int, to: Int, size: Size)
  // The width is less than 1.
  | bad_width(Int)
  // The step is less than 1.
  | bad_step(Int)
  // The view would have this many columns, which is more than `max_columns`.
  | too_many_columns(Int)
  // The caller's `read` returned more or fewer readings than it was asked for.
  | wrong_count(asked: Size, got: Size)

ViewError is Shown {
  fn text(self) -> Text {
    match self {
      :bad_range(from, to, size) => "{from}..{to} isn't a range of the {size} readings"
      :bad_width(width) => "a view needs at least 1 column, and was given {width}"
      :bad_step(step) => "a view needs a step of at least 1, and was given {step}"
      :too_many_columns(count) => {
        "too many columns: a view can have at most {max_columns}, and this would have {count}"
      }
      :wrong_count(asked, got) => "asked to read back {asked} readings, but got {got}"
    }
  }
}

// A count of missing readings is below 0 or above `max_missing`.
pub data BadCount { count: Int }

BadCount is Shown {
  fn text(self) -> Text {
    "a count of missing readings has to be from 0 to {max_missing}, and was {@count}"
  }
}

// A report of `count` missing readings would take the recording past `max_total_missing`.
pub data TooManyMissing { count: Int }

TooManyMissing is Shown {
  fn text(self) -> Text {
    "{@count} more missing would make the total too large: the limit is {max_total_missing}"
  }
}

// A summary of a recording, in less than a hundredth of its memory. It keeps no raw readings.
pub type Pyramid {
  // How many positions there are, counting those that are missing.
  pub readonly size: Size,
  // These summarize the readings that arrived. A bucket in which none did has `extents.nothing`.
  levels: Levels,
  // The extent of the newest readings, which don't yet fill a bucket.
  unfinished: Extent,
  all_dropouts: Dropouts,
  // Each position's reading, or none if it's missing. Only claims can see it, and it takes no
  // memory.
  pub readonly positions: ProofOnly<List<i16?>>,
}
  claim @size == @positions.size
  claim arrivals.has_buckets_of(@levels.lowest(), @unfinished, @positions)
  claim @all_dropouts.describe(@positions)

  // Missing positions take memory, though the caller supplies nothing for them.
  claim missing_in(@positions, 0, @positions.size) <= 100_000_000_000

pub fn Pyramid.new() -> Pyramid {
  claim result.positions.size == 0

  Pyramid {
    size: 0,
    levels: Levels.new(),
    unfinished: extents.nothing,
    all_dropouts: Dropouts.new(),
    positions: proof_only([]),
  }
}

// Adds the recording's next readings. A chunk can have any size, and isn't needed after the call.
pub fn Pyramid.add(edit self, chunk: [i16]) {
  claim @positions == old @positions + arrivals.present(chunk)
  claim never panics
  claim terminates

  spec before = self
  filled = @size % bucket_size
  @positions = proof_only(@positions + arrivals.present(chunk))
  @size += chunk.size
  if filled + chunk.size < bucket_size {
    @unfinished = @unfinished.join(extents.of_readings(chunk))
  } else {
    @unfinished = @levels.add(chunk, filled, @unfinished)
  }

  proof arrivals.buckets_after_chunk(
    @levels.lowest(),
    @unfinished,
    before.levels.lowest(),
    before.unfinished,
    before.positions,
    chunk,
  )
}

// Says that the recording's next `count` readings are missing.
pub fn Pyramid.add_missing(edit self, count: Int) fails BadCount | TooManyMissing {
  claim if not (0 <= count <= 10_000_000_000) {
    fails BadCount { count }
  } else if (old @positions).count(position => position is none) + count > 100_000_000_000 {
    fails TooManyMissing { count }
  } else {
    succeeds and @positions == old @positions + arrivals.absent(count)
  }

  claim if fails { identical(self, old self) }
  claim never panics
  claim terminates

  if not (0 <= count <= max_missing) { fail BadCount { count } }
  if count == 0 { return }

  proof @all_dropouts.total_is_exact(@positions, 0, @size)
  if @all_dropouts.count_all() + count > max_total_missing { fail TooManyMissing { count } }

  spec before = self
  buckets = (@size % bucket_size + count) / bucket_size
  if buckets > 0 {
    @levels.add_missing(buckets, @unfinished)
    @unfinished = extents.nothing
  }

  @all_dropouts.add(@size, @size + count)
  @positions = proof_only(@positions + arrivals.absent(count))
  @size += count
  proof arrivals.buckets_after_dropout(
    @levels.lowest(),
    @unfinished,
    before.levels.lowest(),
    before.unfinished,
    before.positions,
    count,
  )
}

// Returns how many of the positions from..to are missing.
pub fn Pyramid.count_missing(self, from: Int, to: Int) -> Size fails ViewError {
  spec size = @size

  claim if 0 <= from <= to <= @size {
    succeeds and result == @positions[from..to].count(position => position is none)
  } else {
    fails ViewError.bad_range(from, to, size)
  }

  claim never panics
  claim terminates

  @check_range(from, to)

  // The dropouts' totals agree with a count of the positions.
  proof @all_dropouts.total_is_exact(@positions, from, to)
  @all_dropouts.count(from, to)
}

// Returns the dropouts in from..to, in order and cut to that range. No two of them touch.
pub fn Pyramid.dropouts(self, from: Int, to: Int) -> List<Span> fails ViewError {
  spec size = @size

  claim if 0 <= from <= to <= @size {
    succeeds and arrivals.are_dropouts_of(result, @positions, from, to)
  } else {
    fails ViewError.bad_range(from, to, size)
  }

  claim never panics
  claim terminates

  @check_range(from, to)
  @all_dropouts.within(from, to)
}

inline fn Pyramid.check_range(self, from: Int, to: Int) fails ViewError {
  if not (0 <= from <= to <= @size) { fail ViewError.bad_range(from, to, @size) }
}

// Returns `width` columns that cover the positions from..to, or no columns if that range is empty.
// A view that would have more than `max_columns` is refused.
//
// `read(a, b)` has to return the readings at the positions a..b, just as they were added. It's only
// asked for parts of from..to in which nothing is missing, and for at most `max_read` readings at
// once. If it fails, so does this call, with the same failure. Its type lists `ViewError` so that a
// caller can `catch` a view whose `read` calls `count_missing`.
pub fn Pyramid.columns<E>(
  self,
  from: Int,
  to: Int,
  width: Int,
  read: fn(Size, Size) -> List<i16> fails ViewError | E,
) -> List<Column> fails ViewError | E {
  spec size = @size

  claim terminates

  // A bad request is refused, and any other is answered unless a read fails or is the wrong size.
  claim if not (0 <= from <= to <= @size) {
    fails ViewError.bad_range(from, to, size)
  } else if width < 1 {
    fails ViewError.bad_width(width)
  } else if from < to and width > 10_000_000 {
    fails ViewError.too_many_columns(width)
  } else {
    succeeds or read_exactly failed _
  }

  claim if succeeds { read_exactly never failed }

  // No request gets more than ten million columns, and one that asks for more reads nothing back.
  claim if succeeds { result.size <= 10_000_000 }
  claim if width > 10_000_000 { read_exactly never called }

  // The columns cover the range, and where they meet depends on nothing but the request.
  claim if succeeds {
    result.size == if from == to { 0 } else { width }
  }

  claim if succeeds and from < to { covers(result, from, to) }
  claim if succeeds and from < to { is_laid_out(result, WidthLayout.new(from, to, width)) }

  // Each has the low, high and missing count that a plain scan would find. The first claim covers
  // any `read`, such as one from a file. The second is what a caller's own proof can use.
  claim if succeeds and reads_were_true(@positions) { are_exact(result, @positions) }
  claim if 0 <= from <= to <= @size
      and width >= 1
      and (from == to or width <= 10_000_000)
      and reads_back(read, @positions) {
    succeeds and are_exact(result, @positions)
  }

  // A missing position is never read back.
  claim before read_exactly(a, b, _) { all_arrived(@positions, a, b) }

  // A close view reads its range back in large pieces. A wide one reads only its ragged ends.
  claim before read_exactly(a, b, _) { from <= a < b <= to and b - a <= 65_536 }
  claim before read_exactly(a, b, _) {
    to - from < 1024 * width or is_ragged_end(a, b, from, to, size)
  }

  // Each dropout adds at most one read. 64,512 is 65,536 less 1,024: a close view's piece ends with
  // the last column that fits in a read, so it may fall short by one column.
  claim read_exactly.calls.size
    <= if 0 <= from <= to <= size {
      dropouts_starting(@positions, from, to)
        + if to - from < 1024 * width { 1 + (to - from) / 64_512 } else { 2 }
    } else {
      0
    }

  @check_range(from, to)
  if width < 1 { fail ViewError.bad_width(width) }
  if from == to { return [] }
  if width > max_columns { fail ViewError.too_many_columns(width) }

  layout = WidthLayout.new(from, to, width)
  columns = if layout.grid == 1 {
    @close_by_width(layout, read)
  } else {
    @wide_by_width(layout, read)
  }

  proof layout_covers_its_range(layout, columns)
  columns
}

// Returns columns that cover the positions from..to and meet at the multiples of `step`, or no
// columns if that range is empty. The first and the last are cut to the range. Every other column
// is a whole step, so it stays the same as the range moves or the recording grows.
//
// `read` is used as it is by `columns`, and `max_columns` is the limit here too.
pub fn Pyramid.columns_by_step<E>(
  self,
  from: Int,
  to: Int,
  step: Int,
  read: fn(Size, Size) -> List<i16> fails ViewError | E,
) -> List<Column> fails ViewError | E {
  spec size = @size

  claim terminates

  // A bad request is refused, and any other is answered unless a read fails or is the wrong size.
  claim if not (0 <= from <= to <= @size) {
    fails ViewError.bad_range(from, to, size)
  } else if step < 1 {
    fails ViewError.bad_step(step)
  } else if steps_touched(from, to, step) > 10_000_000 {
    fails ViewError.too_many_columns(steps_touched(from, to, step))
  } else {
    succeeds or read_exactly failed _
  }

  claim if succeeds { read_exactly never failed }

  // No request gets more than ten million columns, and one that asks for more reads nothing back.
  claim if succeeds { result.size <= 10_000_000 }
  claim if step >= 1 and steps_touched(from, to, step) > 10_000_000 { read_exactly never called }

  // The columns cover the range, with one for each step that it touches.
  claim if succeeds { result.size == steps_touched(from, to, step) }
  claim if succeeds and from < to {
    covers(result, from, to) and views.meet_at_multiples(result, step)
  }

  claim if succeeds and from < to { are_steps(result, Steps.new(from, to, step), result.size) }

  // Each is what a plain scan would find, in the same two forms as for `columns`.
  claim if succeeds and reads_were_true(@positions) { are_exact(result, @positions) }
  claim if 0 <= from <= to <= @size
      and step >= 1
      and steps_touched(from, to, step) <= 10_000_000
      and reads_back(read, @positions) {
    succeeds and are_exact(result, @positions)
  }

  // A missing position is never read back.
  claim before read_exactly(a, b, _) { all_arrived(@positions, a, b) }

  // Small steps are read back in large pieces, and a large one in at most two short ones.
  claim before read_exactly(a, b, _) {
    from <= a < b <= to and b - a <= if step < 1024 { 65_536 } else { 255 }
  }

  // Each dropout adds at most one read. 63,488 is 65,536 less twice 1,024: a piece has as many
  // steps as would fit in a read if all were whole. So it may fall short by one column, as for
  // `columns`, and by another if its first is cut to the range.
  claim read_exactly.calls.size
    <= if 0 <= from < to <= size and step >= 1 {
      dropouts_starting(@positions, from, to)
        + if step < 1024 { 1 + (to - from) / 63_488 } else { 2 * steps_touched(from, to, step) }
    } else {
      0
    }

  @check_range(from, to)
  if step < 1 { fail ViewError.bad_step(step) }
  if from == to { return [] }

  steps = Steps.new(from, to, step)
  if steps.count() > max_columns { fail ViewError.too_many_columns(steps.count()) }

  columns = if step < min_wide_column {
    @close_by_step(steps, read)
  } else {
    @wide_by_step(steps, read)
  }

  proof steps_cover_their_range(steps, columns)
  columns
}

// Scans the raw readings, in pieces of as many columns as fit in one read.
fn Pyramid.close_by_step<E>(
  self,
  steps: Steps,
  read: fn(Size, Size) -> List<i16> fails E,
) -> List<Column> fails ViewError | E {
  spec most_reads = 1
    + (steps.to - steps.from) / (max_read - 2 * min_wide_column)
    + dropouts_starting(@positions, steps.from, steps.to)

  require steps.step < min_wide_column
  proved require steps.to <= @size
  claim if succeeds { read_exactly never failed } else { read_exactly failed _ }
  claim if succeeds { are_steps(result, steps, steps.count()) }
  claim if succeeds and reads_were_true(@positions) { are_exact(result, @positions) }
  claim if reads_back(read, @positions) { succeeds and are_exact(result, @positions) }
  claim terminates
  claim read_exactly.calls.size <= most_reads
  claim before read_exactly(a, b, _) {
    steps.from <= a < b <= steps.to and b - a <= max_read and all_arrived(@positions, a, b)
  }

  proof @dropouts_around_steps(steps, 0, steps.count())
  var columns = List<Column>()
  columns.reserve_exact(steps.count())
  while columns.size < steps.count() {
    // The columns so far are right.
    invariant columns.size <= steps.count() and are_steps(columns, steps, columns.size)
    invariant read_exactly never failed
    invariant if reads_were_true(@positions) { are_exact(columns, @positions) }
    invariant if reads_back(read, @positions) { are_exact(columns, @positions) }

    // Each piece but the last is within two steps of `max_read`.
    invariant read_exactly.calls.size <= most_reads
    invariant columns.size == steps.count()
      or (
        read_exactly.calls.size
          - dropouts_starting(@positions, steps.from, steps.edge(columns.size))
      ) * (max_read - 2 * min_wide_column) <= steps.edge(columns.size) - steps.from
    decreases steps.count() - columns.size

    end = min(columns.size + max_read / steps.step, steps.count())
    proof @dropouts_around_steps(steps, columns.size, end)
    proof piece_nearly_fills_a_read(steps, columns.size, end)
    spans = steps.columns(columns.size, end)
    piece = Span { from: spans[0].from, to: end_of(spans) }
    columns.extend(@scan_columns(spans, @read_arrived(piece.from, piece.to, read), piece))
  }

  columns
}

// Takes each column from the levels, and reads back only the buckets that its ends split.
fn Pyramid.wide_by_step<E>(
  self,
  steps: Steps,
  read: fn(Size, Size) -> List<i16> fails E,
) -> List<Column> fails ViewError | E {
  proved require steps.to <= @size
  claim if succeeds { read_exactly never failed } else { read_exactly failed _ }
  claim if succeeds { are_steps(result, steps, steps.count()) }
  claim if succeeds and reads_were_true(@positions) { are_exact(result, @positions) }
  claim if reads_back(read, @positions) { succeeds and are_exact(result, @positions) }
  claim read_exactly.calls.size
    <= 2 * steps.count() + dropouts_starting(@positions, steps.from, steps.to)
  claim before read_exactly(a, b, _) {
    steps.from <= a < b <= steps.to and b - a < bucket_size and all_arrived(@positions, a, b)
  }

  proof @dropouts_around_steps(steps, 0, steps.count())

  // Counting first brings the dropouts near each boundary into the cache, where the reads need
  // them.
  spans = steps.columns(0, steps.count())
  missing = @count_missing_in_each(spans)
  var columns = List<Column>()
  columns.reserve_exact(spans.size)
  for i, span in spans {
    // The columns so far are right.
    invariant are_steps(columns, steps, i) and read_exactly never failed
    invariant if reads_were_true(@positions) { are_exact(columns, @positions) }
    invariant if reads_back(read, @positions) { are_exact(columns, @positions) }

    // Each has read only at its two ends.
    invariant read_exactly.calls.size
      <= 2 * i + dropouts_starting(@positions, steps.from, steps.edge(i))

    proof @dropouts_around_steps(steps, i, i + 1)
    columns.push(@column(span, missing[i], read))
  }

  columns
}

// Each span has to start where the one before it ends.
fn Pyramid.count_missing_in_each(self, spans: [Span]) -> List<Size> {
  proved require spans.size > 0, every span in spans { span.from <= span.to <= @size }
  proved require every i in 1..spans.size { spans[i].from == spans[i - 1].to }
  claim result.size == spans.size
  claim every i in 0..spans.size {
    result[i] == missing_in(@positions, spans[i].from, spans[i].to)
  }

  totals = @all_dropouts.missing_before_each([spans[0].from] + spans.map(span => span.to))
  prove every i in 0..spans.size {
    totals[i + 1] - totals[i] == missing_in(@positions, spans[i].from, spans[i].to)
  } by {
    @all_dropouts.total_is_exact(@positions, spans[i].from, spans[i].to)
  }

  List.filled_by(spans.size, i => Size(totals[i + 1] - totals[i]))
}

// Returns the column for a span of any size, of whose positions `missing` are missing.
fn Pyramid.column<E>(
  self,
  span: Span,
  missing: Size,
  read: fn(Size, Size) -> List<i16> fails E,
) -> Column fails ViewError | E {
  proved require span.from < span.to <= @size, missing == missing_in(@positions, span.from, span.to)
  claim if succeeds { read_exactly never failed } else { read_exactly failed _ }
  claim if succeeds { result.from == span.from and result.to == span.to }
  claim if succeeds and reads_were_true(@positions) { is_exact(result, @positions) }
  claim if reads_back(read, @positions) { succeeds and is_exact(result, @positions) }
  claim read_exactly.calls.size <= 2 + dropouts_starting(@positions, span.from, span.to)
  claim before read_exactly(a, b, _) {
    span.from <= a < b <= span.to and b - a < bucket_size and all_arrived(@positions, a, b)
  }

  Span { from, to } = span
  proof arrivals.dropouts_add_up(@positions, from, to)
  proof { unfold extent_in(@positions, from, to) }
  if missing == to - from { return Column { from, to, extent: none, missing } }

  extent = if to - from < bucket_size {
    extents.of_readings(@read_arrived(from, to, read))
  } else {
    @extent(span, read)
  }

  Column { from, to, extent, missing }
}

// Takes most columns from one level. The first and the last few are looked up one at a time, as are
// any that the level hasn't caught up with.
fn Pyramid.wide_by_width<E>(
  self,
  layout: WidthLayout,
  read: fn(Size, Size) -> List<i16> fails E,
) -> List<Column> fails ViewError | E {
  require layout.grid > 1
  proved require layout.to <= @size
  claim if succeeds { read_exactly never failed } else { read_exactly failed _ }
  claim if reads_back(read, @positions) { succeeds and are_exact(result, @positions) }
  claim read_exactly.calls.size <= 2 + dropouts_starting(@positions, layout.from, layout.to)
  claim before read_exactly(a, b, _) { all_arrived(@positions, a, b) }
  claim before read_exactly(a, b, _) {
    layout.from <= a < b <= layout.to and is_ragged_end(a, b, layout.from, layout.to, @size)
  }

  claim if succeeds { is_laid_out(result, layout) }

  claim if succeeds and reads_were_true(@positions) { are_exact(result, @positions) }

  var columns = List<Column>()
  columns.reserve_exact(layout.width)
  while columns.size < layout.width {
    invariant follows(layout, columns, []) and read_exactly never failed
    invariant if reads_were_true(@positions) { are_unmarked(columns, @positions) }
    invariant if reads_back(read, @positions) { are_unmarked(columns, @positions) }

    // Only the first column and the last read anything.
    invariant read_exactly.calls.size
      <= if columns.size == 0 {
        0
      } else if columns.size < layout.width {
        1 + dropouts_starting(@positions, layout.from, layout.edge(1))
      } else {
        2 + dropouts_starting(@positions, layout.from, layout.to)
      }

    proof {
      layout.edges_rise(columns.size)
      @dropouts_around_column(layout, columns.size)
      layout.inner_edges_split_no_bucket(columns.size)
      layout.inner_edges_split_no_bucket(columns.size + 1)
    }

    span = layout.column(columns.size)
    extent = @extent(span, read)
    columns.push(Column { from: span.from, to: span.to, extent })
    if columns.size == 1
        and layout.width > 1
        and @levels.with_bucket_size(layout.grid) is some(level) {
      sweeps.over_buckets(level, layout, edit columns)
      prove every i in 1..columns.size { views.is_unmarked(columns[i], @positions) } by {
        @swept_column_has_its_extent(columns[i], level, layout.grid)
      }
    }
  }

  @mark_missing(layout, edit columns)
  columns
}

// The levels don't know how much is missing, so this completes the columns that came from them.
fn Pyramid.mark_missing(self, layout: WidthLayout, edit columns: [Column]) {
  proved require layout.grid > 1, is_laid_out(columns, layout), layout.to <= @size
  claim is_laid_out(columns, layout)
  claim if are_unmarked(old columns, @positions) { are_exact(columns, @positions) }

  proof layout_covers_its_range(layout, columns)
  proof @columns_share_the_missing(layout, columns)
  if @all_dropouts.count(layout.from, layout.to) == 0 { return }

  totals = @all_dropouts.missing_before_each([layout.from] + columns.map(column => column.to))
  prove every j in 0..columns.size {
    totals[j] == @all_dropouts.total(columns[j].from)
      and totals[j + 1] == @all_dropouts.total(columns[j].to)
  }

  for i, edit column in columns {
    invariant every j in 0..columns.size {
      if j < i { @is_marked(columns[j], (old columns)[j]) } else { columns[j] == (old columns)[j] }
    }

    column.missing = totals[i + 1] - totals[i]
    if column.missing == column.to - column.from { column.extent = none }
  }

  prove every j in 0..columns.size {
    if views.is_unmarked((old columns)[j], @positions) { is_exact(columns[j], @positions) }
  } by {
    @marked_column_is_exact(columns[j], (old columns)[j])
  }
}

// Returns the extent of a column that's at least as wide as a bucket. It reads back only at an end
// that falls inside a bucket.
fn Pyramid.extent<E>(self, span: Span, read: fn(Size, Size) -> List<i16> fails E) -> Extent
    fails ViewError | E {
  spec ragged_ends = Int(span.from % bucket_size != 0) + Int(span.to % bucket_size != 0)

  proved require span.from + bucket_size <= span.to <= @size
  claim if succeeds { read_exactly never failed } else { read_exactly failed _ }
  claim if reads_back(read, @positions) {
    succeeds and result == extent_in(@positions, span.from, span.to)
  }

  claim read_exactly.calls.size
    <= if ragged_ends == 0 {
      0
    } else {
      ragged_ends + dropouts_starting(@positions, span.from, span.to)
    }

  claim before read_exactly(a, b, _) {
    span.from <= a < b <= span.to
      and all_arrived(@positions, a, b)
      and (b <= span.from.round_up(bucket_size)
        or (a >= span.to.round_down(bucket_size) and span.to < @size))
  }

  claim if succeeds and reads_were_true(@positions) {
    result == extent_in(@positions, span.from, span.to)
  }

  (from, to) = (span.from.round_up(bucket_size), span.to.round_down(bucket_size))
  proof {
    arrivals.run_has_its_readings(
      @levels.lowest(),
      @unfinished,
      @positions,
      from / bucket_size,
      to / bucket_size,
    )
    arrivals.extents_join(@positions, span.from, from, to)
    arrivals.extents_join(@positions, span.from, to, span.to)
    unfold extent_in(@positions, span.from, from)
    unfold extent_in(@positions, to, span.to)
    arrivals.all_are_missing(@positions, from, from)
    arrivals.all_are_missing(@positions, to, to)
    arrivals.dropouts_add_up(@positions, span.from, from)
    arrivals.dropouts_add_up(@positions, from, to)
    arrivals.dropouts_add_up(@positions, to, span.to)
  }

  var extent = @levels.extent(from / bucket_size, to / bucket_size)
  if span.from < from {
    extent = extent.join(extents.of_readings(@read_arrived(span.from, from, read)))
  }

  if span.to == @size { return extent.join(@unfinished) }
  if to < span.to {
    extent = extent.join(extents.of_readings(@read_arrived(to, span.to, read)))
  }

  extent
}

// Scans the raw readings, which it reads a piece at a time.
fn Pyramid.close_by_width<E>(
  self,
  layout: WidthLayout,
  read: fn(Size, Size) -> List<i16> fails E,
) -> List<Column> fails ViewError | E {
  spec most_reads = 1
    + (layout.to - layout.from) / (max_read - min_wide_column)
    + dropouts_starting(@positions, layout.from, layout.to)

  require layout.grid == 1
  proved require layout.to <= @size
  claim terminates
  claim if succeeds { read_exactly never failed } else { read_exactly failed _ }
  claim if reads_back(read, @positions) { succeeds and are_exact(result, @positions) }
  claim read_exactly.calls.size <= most_reads
  claim before read_exactly(a, b, _) {
    layout.from <= a < b <= layout.to and b - a <= max_read and all_arrived(@positions, a, b)
  }

  claim if succeeds { is_laid_out(result, layout) }

  claim if succeeds and reads_were_true(@positions) { are_exact(result, @positions) }

  proof arrivals.dropouts_add_up(@positions, layout.from, layout.to)
  var columns = List<Column>()
  while columns.size < layout.width {
    // The columns so far are right.
    invariant follows(layout, columns, []) and read_exactly never failed
    invariant if reads_were_true(@positions) { are_exact(columns, @positions) }
    invariant if reads_back(read, @positions) { are_exact(columns, @positions) }

    // Each piece but the last is within one column of `max_read`.
    invariant read_exactly.calls.size <= most_reads
    invariant columns.size == layout.width
      or (
        read_exactly.calls.size
          - dropouts_starting(@positions, layout.from, layout.edge(columns.size))
      ) * (max_read - min_wide_column) <= layout.edge(columns.size) - layout.from
    decreases layout.width - columns.size

    proof layout.even_boundaries_step(columns.size)
    @scan_piece(layout, read, edit columns)
    proof if columns.size < layout.width { layout.even_boundaries_step(columns.size) }
  }

  columns
}

// Adds the next columns, for as long as they lie within `max_read` positions.
fn Pyramid.scan_piece<E>(
  self,
  layout: WidthLayout,
  read: fn(Size, Size) -> List<i16> fails E,
  edit columns: List<Column>,
) fails ViewError | E {
  spec start = layout.edge(old columns.size)

  require layout.grid == 1, columns.size < layout.width
  proved require layout.to <= @size, follows(layout, columns, [])
  claim if succeeds { read_exactly never failed } else { read_exactly failed _ }
  claim if succeeds {
    follows(layout, columns, []) and columns.size > old columns.size
  }

  claim if succeeds and columns.size < layout.width {
    layout.edge(columns.size) - start >= max_read - min_wide_column
      and read_exactly.calls.size
        <= 1 + dropouts_starting(@positions, start, layout.edge(columns.size))
  }

  claim read_exactly.calls.size <= 1 + dropouts_starting(@positions, start, layout.to)
  claim before read_exactly(a, b, _) {
    layout.from <= a < b <= layout.to and b - a <= max_read and all_arrived(@positions, a, b)
  }

  claim if reads_back(read, @positions) {
    succeeds and if are_exact(old columns, @positions) { are_exact(columns, @positions) }
  }

  claim if succeeds and reads_were_true(@positions) and are_exact(old columns, @positions) {
    are_exact(columns, @positions)
  }

  made = columns.size
  proof layout.even_boundaries_step(made)
  from = layout.column(made).from
  to = min(from + max_read, layout.to)
  proof arrivals.dropouts_add_up(@positions, from, layout.to)
  if @count_arrived(from, to) == to - from {
    proof arrivals.none_is_missing(@positions, from, to)
    piece = read_exactly(from, to, read)
    columns.reserve_exact(layout.width - made)
    sweeps.over_readings(piece, from, layout, edit columns)
    prove every i in made..columns.size {
      if piece == arrived(@positions[from..to]) { is_exact(columns[i], @positions) }
    } by {
      swept_piece_is_exact(columns[i], piece, from, @positions)
    }

    proof if columns.size < layout.width {
      layout.edges_are_in_order(made, columns.size)
      arrivals.dropouts_add_up(@positions, from, layout.edge(columns.size))
    }
  } else {
    // This reads no further than its last column, since a dropout that two pieces shared would
    // split a read in each.
    spans = layout.columns_up_to(made, to)
    proof layout.spans_are_in_order(spans, made, to)
    end = end_of(spans)
    proof arrivals.dropouts_add_up(@positions, end, layout.to)
    readings = @read_arrived(from, end, read)
    columns.append(@scan_columns(spans, readings, Span { from, to: end }))
  }

  proof if columns.size < layout.width { layout.even_boundaries_step(columns.size) }
}

fn end_of(spans: [Span]) -> Size {
  proved require spans.size > 0

  spans[spans.size - 1].to
}

// Makes a column for each span, from the readings that arrived in a piece that has them all.
fn Pyramid.scan_columns(self, spans: [Span], readings: [i16], piece: Span) -> List<Column> {
  proved require piece.from <= piece.to <= @size
  proved require every span in spans { piece.from <= span.from <= span.to <= piece.to }
  proved require readings.size == arrived(@positions[piece.from..piece.to]).size
  claim result.size == spans.size
  claim every i in 0..spans.size {
    result[i].from == spans[i].from and result[i].to == spans[i].to
  }

  claim if readings == arrived(@positions[piece.from..piece.to]) { are_exact(result, @positions) }

  var columns = List<Column>()
  for index, span in spans {
    invariant columns.size == index

    Span { from, to } = span
    proof arrivals.readings_within(@positions, piece.from, from, to, piece.to)
    own = readings[@count_arrived(piece.from, from)..@count_arrived(piece.from, to)]
    extent = if own.is_empty() { none } else { some(extents.of_readings(own)) }
    columns.push(Column { from, to, extent, missing: to - from - own.size })
  }

  columns
}

fn Pyramid.count_arrived(self, from: Size, to: Size) -> Size {
  proved require from <= to <= @size
  claim result == arrived(@positions[from..to]).size

  proof @all_dropouts.total_is_exact(@positions, from, to)
  to - from - @all_dropouts.count(from, to)
}

// Returns the readings that arrived in from..to, with one read for each run of them.
fn Pyramid.read_arrived<E>(
  self,
  from: Size,
  to: Size,
  read: fn(Size, Size) -> List<i16> fails E,
) -> List<i16> fails ViewError | E {
  proved require from <= to <= @size
  claim if succeeds { read_exactly never failed } else { read_exactly failed _ }
  claim before read_exactly(a, b, _) { from <= a < b <= to and all_arrived(@positions, a, b) }
  claim read_exactly.calls.size <= 1 + dropouts_starting(@positions, from, to)
  claim if succeeds { result.size == arrived(@positions[from..to]).size }
  claim if succeeds and reads_were_true(@positions) { result == arrived(@positions[from..to]) }
  claim if reads_back(read, @positions) { succeeds and result == arrived(@positions[from..to]) }

  spans = @all_dropouts.within(from, to)
  prove arrivals.are_dropouts_of(spans, @positions, from, to)
  var readings = List<i16>(), at = from
  for i, dropout in spans {
    invariant at == arrivals.run_start(spans, from, i) and from <= at <= to
    invariant read_exactly never failed
    invariant read_exactly.calls.size <= dropouts_starting(@positions, from, at)
    invariant readings.size == arrived(@positions[from..at]).size
    invariant if reads_were_true(@positions) { readings == arrived(@positions[from..at]) }
    invariant if reads_back(read, @positions) { readings == arrived(@positions[from..at]) }

    proof {
      arrivals.run_arrived(spans, @positions, from, to, i)
      arrivals.dropout_is_skipped(spans, @positions, from, to, i)
      arrivals.dropouts_add_up(@positions, dropout.to, to)
    }

    if at < dropout.from { readings.append(read_exactly(at, dropout.from, read)) }
    at = dropout.to
  }

  proof arrivals.run_arrived(spans, @positions, from, to, spans.size)
  if at < to { readings.append(read_exactly(at, to, read)) }
  readings
}

fn read_exactly<E>(from: Size, to: Size, read: fn(Size, Size) -> List<i16> fails E) -> List<i16>
    fails ViewError | E {
  require from <= to
  claim if succeeds { result.size == to - from }
  claim if read(from, to) returns got {
    if got.size == to - from {
      succeeds and result == got
    } else {
      fails ViewError.wrong_count(to - from, got.size)
    }
  } else {
    fails
  }

  readings = read(from, to)
  if readings.size != to - from { fail ViewError.wrong_count(to - from, readings.size) }
  readings
}

// Each call of `read` so far has returned the readings that it was asked for.
spec fn reads_were_true(positions: [i16?]) -> Bool {
  every read_exactly(from, to, _) returned got {
    from <= to <= positions.size and got == arrived(positions[from..to])
  }
}
