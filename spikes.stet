// A pyramid of lows and highs, so that a chart can zoom through a long recording without losing a
// spike.

pub module

// `must not panic` would also cover each caller's `read`.
must only panic explicitly

import ./dropouts { Dropouts }
import ./extents { bucket_size }
import ./layout { Layout }
import ./levels { Levels }
import ./scans { scanned }
import ./sweeps
import ./views { are_exact, covers, follows, is_exact, is_laid_out, is_ragged_end, reads_back }

part proofs/spikes

// The most readings that a view asks its caller for at once. It's 128 KB, which stays in the cache,
// and is far more than a column that's read raw can hold.
pub const max_read = 65_536

// The most readings that one report can say are missing.
pub const max_missing = 10_000_000_000

// The positions `from`..`to`, where `to` is the one after the last.
pub type Span = layout.Span

// The `low` and the `high` of some readings.
pub type Extent = extents.Extent

// One screen column, which covers the positions from..to. `to` is the one after the last.
pub data Column {
  from: Size,
  to: Size,
  // The lowest and highest of its readings that arrived, or none if none did.
  extent: Extent?,
  // How many of its positions are missing.
  missing: Size = 0,
}

pub type ViewError =
  // The range runs backward, or reaches outside the recording's `size` positions.
  | bad_range(from: Int, to: Int, size: Size)
  // The width is less than 1.
  | bad_width(Int)
  // The caller's `read` returned more or fewer readings than it was asked for.
  | wrong_count(asked: Size, got: Size)

ViewError is Shown {
  fn text(self) -> Text {
    match self {
      :bad_range(from, to, size) => "{from}..{to} isn't a range of the {size} readings"
      :bad_width(width) => "a view needs at least 1 column, and was given {width}"
      :wrong_count(asked, got) => "asked to read back {asked} readings, but got {got}"
    }
  }
}

// A count of missing readings is below 0 or above `max_missing`.
pub data BadCount { count: Int }

BadCount is Shown {
  fn text(self) -> Text {
    "a count of missing readings has to be from 0 to {max_missing}, and was {@count}"
  }
}

// A summary of a recording, in less than a hundredth of its memory. It keeps no raw readings.
pub type Pyramid {
  // How many positions there are, counting those that are missing.
  pub readonly size: Size,
  // These summarize the readings that arrived. A bucket in which none did has `extents.nothing`.
  levels: Levels,
  // The extent of the newest readings, which don't yet fill a bucket.
  unfinished: Extent,
  missing: Dropouts,
  // Every reading that has been added. Only claims can see it, and it takes no memory.
  pub readonly readings: ProofOnly<List<i16>>,
}
  claim @size == @readings.size
  claim scans.has_buckets_of(@levels.lowest(), @readings)
  claim @unfinished == scanned(@readings[@size - @size % bucket_size..])

pub fn Pyramid.new() -> Pyramid {
  claim result.readings.size == 0

  Pyramid {
    size: 0,
    levels: Levels.new(),
    unfinished: extents.nothing,
    missing: Dropouts.new(),
    readings: proof_only([]),
  }
}

// Adds the recording's next readings. A chunk can have any size, and isn't needed after the call.
pub fn Pyramid.add(edit self, chunk: [i16]) {
  claim @readings == old @readings + chunk
  claim never panics
  claim terminates

  filled = @size % bucket_size
  @readings = proof_only(@readings + chunk)
  @size += chunk.size
  if filled + chunk.size < bucket_size {
    @unfinished = @unfinished.join(extents.of_readings(chunk))
  } else {
    @unfinished = @levels.add(chunk, filled, @unfinished)
  }
}

// Says that the recording's next `count` readings are missing.
pub fn Pyramid.add_missing(edit self, count: Int) fails BadCount {
  if not (0 <= count <= max_missing) { fail BadCount { count } }
  if count == 0 { return }

  buckets = (@size % bucket_size + count) / bucket_size
  if buckets > 0 {
    @levels.add_missing(buckets, @unfinished)
    @unfinished = extents.nothing
  }

  @missing.add(@size, @size + count)
  @size += count
}

// Returns how many of the positions from..to are missing.
pub fn Pyramid.count_missing(self, from: Int, to: Int) -> Size fails ViewError {
  @check_range(from, to)
  @missing.count(from, to)
}

// Returns the dropouts in from..to, in order and cut to that range. No two of them touch.
pub fn Pyramid.dropouts(self, from: Int, to: Int) -> List<Span> fails ViewError {
  @check_range(from, to)
  @missing.within(from, to)
}

inline fn Pyramid.check_range(self, from: Int, to: Int) fails ViewError {
  if not (0 <= from <= to <= @size) { fail ViewError.bad_range(from, to, @size) }
}

// Returns `width` columns that cover the positions from..to, or no columns if that range is empty.
//
// `read(a, b)` has to return the readings at the positions a..b, just as they were added. It's only
// asked for parts of from..to in which nothing is missing, and for at most `max_read` readings at
// once. If it fails, so does this call.
pub fn Pyramid.columns<E>(
  self,
  from: Int,
  to: Int,
  width: Int,
  read: fn(Size, Size) -> List<i16> fails E,
) -> List<Column> fails ViewError | E {
  spec size = @size

  claim terminates

  // A bad request is refused, and any other is answered unless a read fails or is the wrong size.
  claim if not (0 <= from <= to <= @size) {
    fails ViewError.bad_range(from, to, size)
  } else if width < 1 {
    fails ViewError.bad_width(width)
  } else {
    succeeds or read_exactly failed _
  }

  claim if succeeds { read_exactly never failed }

  // The columns cover the range, and where they meet depends on nothing but the request.
  claim if succeeds {
    result.size == if from == to { 0 } else { width }
  }

  claim if succeeds and from < to { covers(result, from, to) }
  claim if succeeds and from < to { is_laid_out(result, Layout.new(from, to, width)) }

  // Each has the low and high that a plain scan of its readings would find. The first claim covers
  // any `read`, such as one from a file. The second is what a caller's own proof can use.
  claim if succeeds and reads_were_true(@readings) { are_exact(result, @readings) }
  claim if 0 <= from <= to <= @size and width >= 1 and reads_back(read, @readings) {
    succeeds and are_exact(result, @readings)
  }

  // A close view reads its range back in large pieces. A wide one reads only its ragged ends.
  claim before read_exactly(a, b, _) { from <= a < b <= to and b - a <= 65_536 }
  claim before read_exactly(a, b, _) {
    to - from < 1024 * width or is_ragged_end(a, b, from, to, size)
  }

  claim read_exactly.calls.size
    <= if to - from < 1024 * width { 1 + max(to - from, 0) / 64_512 } else { 2 }

  @check_range(from, to)
  if width < 1 { fail ViewError.bad_width(width) }
  if from == to { return [] }

  layout = Layout.new(from, to, width)
  columns = if layout.grid == 1 { @close_view(layout, read) } else { @wide_view(layout, read) }

  proof layout_covers_its_range(layout, columns)
  columns
}

// Takes most columns from one level. The first and the last few are looked up one at a time, as are
// any that the level hasn't caught up with.
fn Pyramid.wide_view<E>(
  self,
  layout: Layout,
  read: fn(Size, Size) -> List<i16> fails E,
) -> List<Column> fails ViewError | E {
  require layout.grid > 1
  proved require layout.to <= @size
  claim if succeeds { read_exactly never failed } else { read_exactly failed _ }
  claim if reads_back(read, @readings) { succeeds and are_exact(result, @readings) }
  claim read_exactly.calls.size <= 2
  claim before read_exactly(a, b, _) {
    layout.from <= a < b <= layout.to and is_ragged_end(a, b, layout.from, layout.to, @size)
  }

  claim if succeeds { is_laid_out(result, layout) }

  claim if succeeds and reads_were_true(@readings) { are_exact(result, @readings) }

  var columns = List<Column>()
  columns.reserve_exact(layout.width)
  while columns.size < layout.width {
    invariant follows(layout, columns, []) and read_exactly never failed
    invariant if reads_were_true(@readings) { are_exact(columns, @readings) }
    invariant if reads_back(read, @readings) { are_exact(columns, @readings) }
    invariant read_exactly.calls.size <= Int(columns.size > 0) + Int(columns.size == layout.width)

    proof {
      layout.edges_rise(columns.size)
      layout.inner_edges_split_no_bucket(columns.size)
      layout.inner_edges_split_no_bucket(columns.size + 1)
    }

    span = layout.column(columns.size)
    extent = @extent(span, read)
    columns.push(Column { from: span.from, to: span.to, extent })
    if columns.size == 1
        and layout.width > 1
        and @levels.with_bucket_size(layout.grid) is some(level) {
      sweeps.over_buckets(level, layout, edit columns)
      prove every i in 1..columns.size { is_exact(columns[i], @readings) } by {
        @swept_column_is_exact(columns[i], level, layout.grid)
      }
    }
  }

  if @missing.count(layout.from, layout.to) > 0 { @mark_missing(edit columns) }
  columns
}

// The levels don't know how much is missing, so this completes the columns that came from them.
fn Pyramid.mark_missing(self, edit columns: [Column]) {
  totals = @missing.missing_before_each([columns[0].from] + columns.map(column => column.to))
  for i, edit column in columns {
    column.missing = totals[i + 1] - totals[i]
    if column.missing == column.to - column.from { column.extent = none }
  }
}

// Returns the extent of a column that's wider than a bucket. Only a view's two ends can fall inside
// a bucket, so only its first and last columns read anything back.
fn Pyramid.extent<E>(self, span: Span, read: fn(Size, Size) -> List<i16> fails E) -> Extent
    fails ViewError | E {
  proved require span.from + bucket_size <= span.to <= @size
  claim if succeeds { read_exactly never failed } else { read_exactly failed _ }
  claim if reads_back(read, @readings) {
    succeeds and result == scanned(@readings[span.from..span.to])
  }

  claim read_exactly.calls.size
    <= Int(span.from % bucket_size != 0) + Int(span.to % bucket_size != 0)
  claim if succeeds and reads_were_true(@readings) {
    result == scanned(@readings[span.from..span.to])
  }

  (from, to) = (span.from.round_up(bucket_size), span.to.round_down(bucket_size))
  proof {
    scans.run_has_its_readings(@levels.lowest(), @readings, from / bucket_size, to / bucket_size)
    scans.scans_join(@readings, span.from, from, from, to)
    scans.scans_join(@readings, span.from, to, to, span.to)
  }

  var extent = @levels.extent(from / bucket_size, to / bucket_size)
  if span.from < from {
    extent = extent.join(extents.of_readings(@read_arrived(span.from, from, read)))
  }

  if span.to == @size { return extent.join(@unfinished) }
  if to < span.to {
    extent = extent.join(extents.of_readings(@read_arrived(to, span.to, read)))
  }

  extent
}

// Scans the raw readings, which it reads a piece at a time.
fn Pyramid.close_view<E>(
  self,
  layout: Layout,
  read: fn(Size, Size) -> List<i16> fails E,
) -> List<Column> fails ViewError | E {
  require layout.grid == 1
  proved require layout.to <= @size
  claim terminates
  claim if succeeds { read_exactly never failed } else { read_exactly failed _ }
  claim if reads_back(read, @readings) { succeeds and are_exact(result, @readings) }
  claim read_exactly.calls.size <= 1 + (layout.to - layout.from) / (max_read - 1024)
  claim if succeeds { is_laid_out(result, layout) }

  claim if succeeds and reads_were_true(@readings) { are_exact(result, @readings) }

  var columns = List<Column>()
  while columns.size < layout.width {
    // The columns so far are right.
    invariant follows(layout, columns, []) and read_exactly never failed
    invariant if reads_were_true(@readings) { are_exact(columns, @readings) }
    invariant if reads_back(read, @readings) { are_exact(columns, @readings) }

    // A column has at most 1,024 readings, so each piece but the last is nearly all used.
    invariant read_exactly.calls.size <= 1 + (layout.to - layout.from) / (max_read - 1024)
    invariant columns.size == layout.width
      or read_exactly.calls.size * (max_read - 1024) <= layout.edge(columns.size) - layout.from
    decreases layout.width - columns.size

    made = columns.size
    proof layout.even_boundaries_step(made)
    from = layout.column(made).from
    to = min(from + max_read, layout.to)
    if @missing.count(from, to) == 0 {
      piece = read_exactly(from, to, read)
      columns.reserve_exact(layout.width - made)
      sweeps.over_readings(piece, from, layout, edit columns)
    } else {
      columns.append(@scan_around_dropouts(layout.columns_up_to(made, to), read))
    }

    proof if columns.size < layout.width { layout.even_boundaries_step(columns.size) }
  }

  columns
}

// Makes the columns of a piece that has dropouts. It reads no further than its last column, since a
// dropout that two pieces shared would split a read in each.
fn Pyramid.scan_around_dropouts<E>(
  self,
  spans: [Span],
  read: fn(Size, Size) -> List<i16> fails E,
) -> List<Column> fails ViewError | E {
  origin = spans[0].from
  readings = @read_arrived(origin, spans[spans.size - 1].to, read)
  spans.map(span => @scan_column(span, readings, origin))
}

// `readings` are those that arrived, from the position `origin` on.
fn Pyramid.scan_column(self, span: Span, readings: [i16], origin: Size) -> Column {
  Span { from, to } = span
  own = readings[@count_arrived(origin, from)..@count_arrived(origin, to)]
  extent = if own.is_empty() { none } else { some(extents.of_readings(own)) }
  Column { from, to, extent, missing: to - from - own.size }
}

fn Pyramid.count_arrived(self, from: Size, to: Size) -> Size {
  to - from - @missing.count(from, to)
}

// Returns the readings that arrived in from..to, with one read for each run of them.
fn Pyramid.read_arrived<E>(
  self,
  from: Size,
  to: Size,
  read: fn(Size, Size) -> List<i16> fails E,
) -> List<i16> fails ViewError | E {
  var readings = List<i16>(), at = from
  for dropout in @missing.within(from, to) {
    if at < dropout.from { readings.append(read_exactly(at, dropout.from, read)) }
    at = dropout.to
  }

  if at < to { readings.append(read_exactly(at, to, read)) }
  readings
}

fn read_exactly<E>(from: Size, to: Size, read: fn(Size, Size) -> List<i16> fails E) -> List<i16>
    fails ViewError | E {
  require from <= to
  claim if succeeds { result.size == to - from }
  claim if read(from, to) returns got {
    if got.size == to - from {
      succeeds and result == got
    } else {
      fails ViewError.wrong_count(to - from, got.size)
    }
  } else {
    fails
  }

  readings = read(from, to)
  if readings.size != to - from { fail ViewError.wrong_count(to - from, readings.size) }
  readings
}

// Each call of `read` so far has returned the readings that it was asked for.
spec fn reads_were_true(readings: [i16]) -> Bool {
  every read_exactly(from, to, _) returned got {
    from <= to <= readings.size and got == readings[from..to]
  }
}
