// The package's rules from a caller's side, on functions that make the real calls. This file is
// only here for its proofs, and the package's users can't import it.

import ./layout { Layout }
import ./spikes { Column, Pyramid, ViewError }
import ./views

// A view of a recording that's in memory, and was fed in chunks of any sizes, always succeeds. Its
// columns cover the range, and each has the least and the greatest of its readings.
pub fn view(
  readings: [i16],
  chunk_sizes: [Size],
  from: Size,
  to: Size,
  width: Int,
) -> List<Column> {
  require from < to <= readings.size, width >= 1
  claim never panics
  claim succeeds and result.size == width and views.covers(result, from, to)
  claim succeeds and views.is_laid_out(result, Layout.new(from, to, width))
  claim succeeds and every column in result {
    column.extent?.low == readings[column.from..column.to].min()
      and column.extent?.high == readings[column.from..column.to].max()
  }

  feed(readings, chunk_sizes).columns(from, to, width, (a, b) => readings[a..b])
}

// Feeds a chunk of each size in turn, and then whatever is left.
fn feed(readings: [i16], chunk_sizes: [Size]) -> Pyramid {
  claim result.readings == readings

  var pyramid = Pyramid.new()
  for size in chunk_sizes {
    pyramid.add(readings[pyramid.size..min(pyramid.size + size, readings.size)])
  }

  pyramid.add(readings[pyramid.size..])
  pyramid
}

// How the readings were cut into chunks never changes an answer.
pub fn chunks_make_no_difference(
  readings: [i16],
  one_way: [Size],
  another: [Size],
  from: Size,
  to: Size,
  width: Int,
) -> Bool {
  require from < to <= readings.size, width >= 1
  claim succeeds and result

  (one, other) =
    (view(readings, one_way, from, to, width), view(readings, another, from, to, width))
  one == other
}

// A reading that's above or below all the others in a view is the high or the low of some column,
// and of only those columns that cover it.
pub fn view_with_spike(
  readings: [i16],
  chunk_sizes: [Size],
  from: Size,
  to: Size,
  width: Int,
  at: Size,
) -> List<Column> {
  require from <= at < to <= readings.size, width >= 1
  claim succeeds and any column in result { column.from <= at < column.to }
  claim succeeds
    and if every other in from..to { other == at or readings[other] < readings[at] } {
      every column in result {
        (column.extent?.high == readings[at]) == (column.from <= at < column.to)
      }
    }

  claim succeeds
    and if every other in from..to { other == at or readings[other] > readings[at] } {
      every column in result {
        (column.extent?.low == readings[at]) == (column.from <= at < column.to)
      }
    }

  view(readings, chunk_sizes, from, to, width)
}

pub data Unreadable {}

// No request panics, even a bad or an empty one, whatever `read` does with it. A read that starts
// at `a` gets `replies[a]`, which may have any size, or fails if there's no such reply.
//
// A generic function is only proved for the types that it's given. So this call is also what has
// the claims of `columns` proved for a `read` that can fail.
pub fn any_view(
  pyramid: Pyramid,
  from: Int,
  to: Int,
  width: Int,
  replies: [List<i16>],
) -> List<Column> fails ViewError | Unreadable {
  claim never panics

  pyramid.columns(from, to, width, (a, _) => replies.get(a) else fail Unreadable {})
}
