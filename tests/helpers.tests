// What the tests of the public calls share: recordings, reads, and views that check themselves.
import ../plain
import ../spikes { Column, Extent, Pyramid, ViewError }

pub fn pyramid_of(readings: [i16]) -> Pyramid {
  var pyramid = Pyramid.new()
  pyramid.add(readings)
  pyramid
}

// Adds a chunk of each size in turn, and then whatever is left.
pub fn pyramid_of_chunks(readings: [i16], sizes: [u16]) -> Pyramid {
  var pyramid = Pyramid.new(), at = 0
  for size in sizes {
    end = min(at + size, readings.size)
    pyramid.add(readings[at..end])
    at = end
  }

  pyramid.add(readings[at..])
  pyramid
}

// Adds each run of readings as one chunk, and each dropout in one report.
pub fn add_positions(edit pyramid: Pyramid, positions: [i16?]) {
  for run in positions.chunks_by(position => position is none) {
    if run[0] is none {
      pyramid.add_missing(run.size)
    } else {
      pyramid.add(run.filter_map(reading => reading))
    }
  }
}

pub fn pyramid_of_positions(positions: [i16?]) -> Pyramid {
  var pyramid = Pyramid.new()
  add_positions(edit pyramid, positions)
  pyramid
}

// The positions of a recording in which nothing is missing.
pub fn positions_of(readings: [i16]) -> List<i16?> { readings.map(reading => some(reading)) }

pub const two_dropouts: List<i16?> = [5, 900, none, none, none, none, none, -3, 7, 6, none, none]

// The pyramid of `two_dropouts`, whose first dropout is reported whole or in pieces.
pub fn pyramid_with_two_dropouts(is_in_pieces: Bool) -> Pyramid {
  if not is_in_pieces { return pyramid_of_positions(two_dropouts) }

  var pyramid = pyramid_of([5, 900])
  pyramid.add_missing(2)
  pyramid.add_missing(0)
  pyramid.add([])
  pyramid.add_missing(3)
  pyramid.add([-3, 7, 6])
  pyramid.add_missing(2)
  pyramid
}

// These three can each be a view's `read`.
pub fn zeros(from: Size, to: Size) -> List<i16> { List.filled(to - from, 0) }

pub fn ramp(from: Size, to: Size) -> List<i16> { List.filled_by(to - from, i => i16(from + i)) }

pub fn unplugged(_from: Size, _to: Size) -> List<i16> { fail Unplugged {} }

pub data Unplugged {}

pub fn column(from: Size, to: Size, low: i16, high: i16, missing: Size) -> Column {
  Column { from, to, extent: Extent { low, high }, missing }
}

pub fn blank(from: Size, to: Size) -> Column {
  Column { from, to, extent: none, missing: to - from }
}

pub fn as_plain(shown: Column) -> plain.Column {
  (shown.from, shown.to, shown.extent.map(extent => (extent.low, extent.high)), shown.missing)
}

// Which kind of view to draw.
pub type Scale = width(Int) | step(Int)

pub fn draw<E>(
  pyramid: Pyramid,
  from: Int,
  to: Int,
  scale: Scale,
  read: fn(Size, Size) -> List<i16> fails ViewError | E,
) -> List<Column> fails ViewError | E {
  match scale {
    :width(width) => pyramid.columns(from, to, width, read)
    :step(step) => pyramid.columns_by_step(from, to, step, read)
  }
}

// A view's columns, and the ranges that it asked to read back.
pub data Drawn { columns: List<Column>, reads: List<(Int, Int)> }

fn Drawn.read_back(self) -> Int { @reads.sum(((from, to)) => to - from) }

// Draws a view that reads from `positions`, and checks the rules that every read has to keep.
pub fn draw_from(pyramid: Pyramid, positions: [i16?], from: Int, to: Int, scale: Scale) -> Drawn {
  var reads = List<(Int, Int)>()
  columns = draw(pyramid, from, to, scale, (a, b) => {
    expect from <= a < b <= to and b - a <= 65_536
    reads.push((a, b))
    positions[a..b].map(reading => reading else panic("{a}..{b} has a missing position"))
  })

  Drawn { columns, reads }
}

// Like `checked_patchy_view`, for a recording in which nothing is missing.
pub fn checked_view(
  pyramid: Pyramid,
  readings: [i16],
  from: Int,
  to: Int,
  width: Int,
) -> List<Column> {
  checked_patchy_view(pyramid, positions_of(readings), from, to, width)
}

// Draws a view by width, and checks it against the rules and the plain version, which scans each
// column.
pub fn checked_patchy_view(
  pyramid: Pyramid,
  positions: [i16?],
  from: Int,
  to: Int,
  width: Int,
) -> List<Column> {
  drawn = draw_from(pyramid, positions, from, to, :width(width))
  (reads, dropouts) = (drawn.reads.size, pyramid.dropouts(from, to).size)
  if to - from < 1024 * width {
    expect reads <= 1 + (to - from) / 64_512 + dropouts and drawn.read_back() <= 1050 * width
  } else if from == 0 and to == pyramid.size {
    expect reads == 0
  } else {
    expect reads <= 2 + dropouts and drawn.read_back() <= 510
  }

  columns = drawn.columns
  expect columns.size == width and columns[0].from == from and columns[width - 1].to == to
  expect columns.map(as_plain) == plain.view(positions, from, to, width)
  for i, shown in columns {
    if to - from < width { expect shown.to - shown.from == 1 }
    if i == 0 { continue }

    before = columns[i - 1]
    expect shown.from == before.to or (to - from < width and shown.from == before.from)
  }

  columns
}

// Draws a view by step, and checks it against the limits on reads and the plain version.
pub fn checked_steps(
  pyramid: Pyramid,
  positions: [i16?],
  from: Int,
  to: Int,
  step: Int,
) -> List<Column> {
  drawn = draw_from(pyramid, positions, from, to, :step(step))
  expect drawn.read_back() <= if step < 1024 { to - from } else { 256 * drawn.columns.size + 254 }
  expect drawn.columns.map(as_plain) == plain.view_by_step(positions, from, to, step)
  drawn.columns
}
