// A pyramid of lows and highs, so that a chart can zoom through a long recording without losing a
// spike.

pub module

import ./extents { Extent, bucket_size }
import ./layout { Layout, Span }
import ./levels { Levels }
import ./scans { bucket, pair_of, scanned }
import ./sweeps

// The most readings that a view asks its caller for at once. It's 128 KB, which stays in the cache,
// and is far more than a column that's read raw can hold.
pub const max_read = 65_536

// One screen column: the readings from..to, where `to` is the one after the last, and the lowest
// and highest of them.
pub data Column { from: Size, to: Size, low: i16, high: i16 }

pub type ViewError =
  // The range runs backward, or reaches outside the `size` readings that have been added.
  | bad_range(from: Int, to: Int, size: Size)
  // The width is less than 1.
  | bad_width(Int)
  // The caller's `read` returned more or fewer readings than it was asked for.
  | wrong_count(asked: Size, got: Size)

ViewError is Shown {
  fn text(self) -> Text {
    match self {
      :bad_range(from, to, size) => "{from}..{to} isn't a range of the {size} readings"
      :bad_width(width) => "a view needs at least 1 column, and was given {width}"
      :wrong_count(asked, got) => "asked to read back {asked} readings, but got {got}"
    }
  }
}

// A summary of a recording, in less than a hundredth of its memory. It keeps no raw readings.
pub type Pyramid {
  // How many readings have been added.
  pub readonly size: Size,
  levels: Levels,
  // The extent of the newest readings, which don't yet fill a bucket.
  unfinished: Extent,
  // Every reading that has been added. Only claims can see it, and it takes no memory.
  pub readonly readings: ProofOnly<List<i16>>,
}
  claim @size == @readings.size
  claim scans.has_buckets_of(@levels.lowest(), @readings)
  claim @unfinished == scanned(@readings[@size - @size % bucket_size..])

pub fn Pyramid.new() -> Pyramid {
  claim result.readings.size == 0

  Pyramid { size: 0, levels: Levels.new(), unfinished: extents.nothing, readings: proof_only([]) }
}

// Adds the recording's next readings. A chunk can have any size, and isn't needed after the call.
pub fn Pyramid.add(edit self, chunk: [i16]) {
  claim @readings == old @readings + chunk

  filled = @size % bucket_size
  @readings = proof_only(@readings + chunk)
  @size += chunk.size
  if filled + chunk.size < bucket_size {
    @unfinished = @unfinished.join(extents.of_readings(chunk))
  } else {
    @unfinished = @levels.add(chunk, filled, @unfinished)
  }
}

// Returns `width` columns that cover the readings from..to, or no columns if that range is empty.
//
// `read(a, b)` has to return the readings a..b just as they were added. It's only asked for parts
// of from..to, and for at most `max_read` readings at once. If it fails, so does this call.
pub fn Pyramid.columns<E>(
  self,
  from: Int,
  to: Int,
  width: Int,
  read: fn(Size, Size) -> List<i16> fails E,
) -> List<Column> fails ViewError | E {
  if not (0 <= from <= to <= @size) { fail ViewError.bad_range(from, to, @size) }
  if width < 1 { fail ViewError.bad_width(width) }
  if from == to { return [] }

  layout = Layout.new(from, to, width)
  if layout.grid == 1 { close_view(layout, read) } else { @wide_view(layout, read) }
}

// Takes most columns from one level. The first and the last few are looked up one at a time, as are
// any that the level hasn't caught up with.
fn Pyramid.wide_view<E>(
  self,
  layout: Layout,
  read: fn(Size, Size) -> List<i16> fails E,
) -> List<Column> fails ViewError | E {
  var columns = List<Column>()
  columns.reserve_exact(layout.width)
  while columns.size < layout.width {
    span = layout.column(columns.size)
    extent = @extent(span, read)
    columns.push(Column { from: span.from, to: span.to, low: extent.low, high: extent.high })
    if columns.size == 1
        and layout.width > 1
        and @levels.with_bucket_size(layout.grid) is some(level) {
      sweeps.over_buckets(level, layout, edit columns)
    }
  }

  columns
}

// Returns the extent of a column that's wider than a bucket. Only a view's two ends can fall inside
// a bucket, so only its first and last columns read anything back.
fn Pyramid.extent<E>(self, span: Span, read: fn(Size, Size) -> List<i16> fails E) -> Extent
    fails ViewError | E {
  (from, to) = (span.from.round_up(bucket_size), span.to.round_down(bucket_size))
  var extent = @levels.extent(from / bucket_size, to / bucket_size)
  if span.from < from {
    extent = extent.join(extents.of_readings(read_exactly(span.from, from, read)))
  }

  if span.to == @size { return extent.join(@unfinished) }
  if to < span.to {
    extent = extent.join(extents.of_readings(read_exactly(to, span.to, read)))
  }

  extent
}

// Scans the raw readings, which it reads a piece at a time.
fn close_view<E>(layout: Layout, read: fn(Size, Size) -> List<i16> fails E) -> List<Column>
    fails ViewError | E {
  var columns = List<Column>()
  while columns.size < layout.width {
    made = columns.size
    from = layout.column(made).from
    piece = read_exactly(from, min(from + max_read, layout.to), read)
    columns.reserve_exact(layout.width - made)
    sweeps.over_readings(piece, from, layout, edit columns)
    if columns.size <= made { panic("a piece is longer than any column that's read raw") }
  }

  columns
}

fn read_exactly<E>(from: Size, to: Size, read: fn(Size, Size) -> List<i16> fails E) -> List<i16>
    fails ViewError | E {
  readings = read(from, to)
  if readings.size != to - from { fail ViewError.wrong_count(to - from, readings.size) }
  readings
}
