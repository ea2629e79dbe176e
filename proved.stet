// The package's rules from a caller's side, on functions that make the real calls. This file is
// only here for its proofs, and the package's users can't import it.

import ./arrivals { arrived }
import ./scans
import ./spans { Span }
import ./spikes { Column, Pyramid, ViewError }
import ./steps { Steps }
import ./views
import ./width_layout { WidthLayout }

part proofs/proved

// What a caller gives to one call of `add` or of `add_missing`.
pub type Piece = chunk(List<i16>) | dropout(Count)
pub type Count = Int where 0 <= it <= 10_000_000_000

// The recording that some pieces make.
pub spec fn positions_of(pieces: [Piece]) -> [i16?] {
  last = pieces.last() else return []
  positions_of(pieces[..pieces.size - 1]) + match last {
    :chunk(readings) => arrivals.present(readings)
    :dropout(count) => arrivals.absent(count)
  }
}

// The pieces make this recording, which doesn't have too many missing.
pub spec fn are_pieces_of(pieces: [Piece], positions: [i16?]) -> Bool {
  positions_of(pieces) == positions
    and positions.count(position => position is none) <= 100_000_000_000
}

// Within the limits, a view of a recording that's in memory, and was fed in any pieces, always
// succeeds. Its columns cover the range, and each has the least and the greatest of its readings
// that arrived.
pub fn view(positions: [i16?], pieces: [Piece], from: Size, to: Size, width: Int) -> List<Column> {
  require from < to <= positions.size, 1 <= width <= 10_000_000
  proved require are_pieces_of(pieces, positions)
  claim never panics
  claim succeeds and result.size == width and views.covers(result, from, to)
  claim succeeds and views.is_laid_out(result, WidthLayout.new(from, to, width))
  claim succeeds and every column in result { matches_a_scan(column, positions) }
  claim succeeds and every column in result { is_honest(column, positions) }

  // No spike can hide between the columns.
  claim succeeds and every at in from..to {
    any column in result { column.from <= at < column.to }
  }

  columns = feed(pieces).columns(from, to, width, (a, b) => readings_in(positions[a..b]))
  prove every i in 0..columns.size {
    matches_a_scan(columns[i], positions) and is_honest(columns[i], positions)
  } by {
    exact_column_is_honest(columns[i], positions)
  }

  columns
}

fn readings_in(positions: [i16?]) -> List<i16> {
  claim result == arrived(positions)

  var readings = List<i16>()
  for position in positions {
    if position is some(reading) { readings.push(reading) }
  }

  readings
}

pub spec fn matches_a_scan(column: Column, positions: [i16?]) -> Bool {
  if not (column.from <= column.to <= positions.size) { return false }
  own = positions[column.from..column.to]
  column.extent?.low == arrived(own).min()
    and column.extent?.high == arrived(own).max()
    and column.missing == own.count(position => position is none)
}

// A column shows only values that were read there, and hides no reading that arrived there.
pub spec fn is_honest(column: Column, positions: [i16?]) -> Bool {
  Column { from, to, .. } = column
  to <= positions.size
    and if column.extent is some(extent) {
      (any at in from..to { positions[at] == extent.low })
        and (any at in from..to { positions[at] == extent.high })
        and every at in from..to {
          if positions[at] is some(reading) { extent.low <= reading <= extent.high }
        }
    } else {
      every at in from..to { positions[at] is none }
    }
}

fn feed(pieces: [Piece]) -> Pyramid {
  proved require are_pieces_of(pieces, positions_of(pieces))
  claim succeeds and result.positions == positions_of(pieces)

  var pyramid = Pyramid.new()
  for i, piece in pieces {
    invariant pyramid.positions == positions_of(pieces[..i])

    proof first_pieces_miss_no_more(pieces, i + 1)
    match piece {
      :chunk(readings) => pyramid.add(readings)
      :dropout(count) => pyramid.add_missing(count)
    }
  }

  pyramid
}

// How the readings and the dropouts were cut into pieces never changes a view.
pub fn pieces_make_no_difference(
  positions: [i16?],
  one_way: [Piece],
  another: [Piece],
  from: Size,
  to: Size,
  width: Int,
) -> Bool {
  require from < to <= positions.size, 1 <= width <= 10_000_000
  proved require are_pieces_of(one_way, positions), are_pieces_of(another, positions)
  claim succeeds and result

  (one, other) =
    (view(positions, one_way, from, to, width), view(positions, another, from, to, width))
  one == other
}

// Nor does it change the size, or what's said of a range's dropouts.
pub fn pieces_change_no_dropout(one_way: [Piece], another: [Piece], from: Size, to: Size) -> Bool {
  proved require are_pieces_of(one_way, positions_of(another)),
    from <= to <= positions_of(one_way).size
  claim succeeds and result

  (one, other) = (feed(one_way), feed(another))
  (spans, other_spans) = (one.dropouts(from, to), other.dropouts(from, to))
  proof dropouts_are_unique(
    spans,
    other_spans,
    one.positions,
    from,
    to,
    max(spans.size, other_spans.size),
  )
  one.size == other.size
    and one.count_missing(from, to) == other.count_missing(from, to)
    and spans == other_spans
}

// A reading that's above or below all the others that arrived in a view is the high or the low of
// some column, and of only those columns that cover it.
pub fn view_with_spike(
  positions: [i16?],
  pieces: [Piece],
  from: Size,
  to: Size,
  width: Int,
  at: Size,
  spike: i16,
) -> List<Column> {
  require from <= at < to <= positions.size, 1 <= width <= 10_000_000, positions[at] == spike
  proved require are_pieces_of(pieces, positions)
  claim succeeds and any column in result { column.from <= at < column.to }
  claim succeeds
    and if every other in from..to {
      if other != at and positions[other] is some(reading) { reading < spike }
    } {
      every column in result {
        (column.extent?.high == spike) == (column.from <= at < column.to)
      }
    }

  claim succeeds
    and if every other in from..to {
      if other != at and positions[other] is some(reading) { reading > spike }
    } {
      every column in result {
        (column.extent?.low == spike) == (column.from <= at < column.to)
      }
    }

  view(positions, pieces, from, to, width)
}

// A view by step succeeds too, within the limit on columns. Its columns cover the range, meet
// exactly at the multiples of the step, and show what a plain scan would.
pub fn view_by_step(
  positions: [i16?],
  pieces: [Piece],
  from: Size,
  to: Size,
  step: Int,
) -> List<Column> {
  require from < to <= positions.size, step >= 1
  proved require views.steps_touched(from, to, step) <= 10_000_000
  proved require are_pieces_of(pieces, positions)
  claim never panics
  claim succeeds and views.covers(result, from, to) and views.meet_at_multiples(result, step)
  claim succeeds
    and views.are_steps(result, Steps.new(from, to, step), views.steps_touched(from, to, step))
  claim succeeds and every column in result { matches_a_scan(column, positions) }
  claim succeeds and every column in result { is_honest(column, positions) }

  // No spike can hide between the columns.
  claim succeeds and every at in from..to {
    any column in result { column.from <= at < column.to }
  }

  columns = feed(pieces).columns_by_step(from, to, step, (a, b) => readings_in(positions[a..b]))
  prove every i in 0..columns.size {
    matches_a_scan(columns[i], positions) and is_honest(columns[i], positions)
  } by {
    exact_column_is_honest(columns[i], positions)
  }

  columns
}

// Draws a view by step, and then another of any range, once the recording has grown by any amount.
// Each whole step of the first that's still in view is in the second, just as it was.
pub fn columns_hold_still(
  positions: [i16?],
  pieces: [Piece],
  range: Span,
  grown: [i16?],
  grown_pieces: [Piece],
  panned: Span,
  step: Int,
) -> (List<Column>, List<Column>) {
  require range.from < range.to <= positions.size, panned.from < panned.to <= grown.size, step >= 1
  proved require views.steps_touched(range.from, range.to, step) <= 10_000_000
  proved require views.steps_touched(panned.from, panned.to, step) <= 10_000_000
  proved require positions.size <= grown.size, grown[..positions.size] == positions
  proved require are_pieces_of(pieces, positions), are_pieces_of(grown_pieces, grown)
  claim succeeds and every column in result.0 {
    if is_a_step_within(column, step, panned) { result.1.has(column) }
  }

  // If the range didn't move, even the columns that were cut to it are the same. The two recordings
  // were fed in any pieces, so those make no difference either.
  claim succeeds and if panned == range { result.0 == result.1 }

  earlier = view_by_step(positions, pieces, range.from, range.to, step)
  later = view_by_step(grown, grown_pieces, panned.from, panned.to, step)
  prove every i in 0..earlier.size {
    if is_a_step_within(earlier[i], step, panned) { later.has(earlier[i]) }
  } by {
    Steps.new(panned.from, panned.to, step).whole_step_is_a_column(earlier[i].from)
    j = earlier[i].from / step - panned.from / step
    scan_ignores_what_follows(earlier[i], positions, later[j], grown)
  }

  prove every i in 0..earlier.size {
    if panned == range { earlier[i] == later[i] }
  }

  (earlier, later)
}

pub spec fn is_a_step_within(column: Column, step: Int, range: Span) -> Bool {
  column.to - column.from == step and range.from <= column.from and column.to <= range.to
}

pub data Unreadable {}

// No request panics, even a bad or an empty one, whatever `read` does with it. A read that starts
// at `a` gets `replies[a]`, which may have any size, or fails if there's no such reply.
//
// A generic function is only proved for the types that it's given. So this call is also what has
// the claims of `columns` proved for a `read` that can fail.
pub fn any_view(
  pyramid: Pyramid,
  from: Int,
  to: Int,
  width: Int,
  replies: [List<i16>],
) -> List<Column> fails ViewError | Unreadable {
  claim never panics

  pyramid.columns(from, to, width, (a, _) => replies.get(a) else fail Unreadable {})
}

// The same, for a view by step.
pub fn any_view_by_step(
  pyramid: Pyramid,
  from: Int,
  to: Int,
  step: Int,
  replies: [List<i16>],
) -> List<Column> fails ViewError | Unreadable {
  claim never panics

  pyramid.columns_by_step(from, to, step, (a, _) => replies.get(a) else fail Unreadable {})
}
