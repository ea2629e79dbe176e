// The steps that the vector loops are built from. Each is for a `simd fn` to inline.
//
// An extent is kept as a *pair* of numbers: its low, and then its high with the bits flipped.
// Flipping reverses the order, so one minimum joins both halves of two pairs.

import ./extents { Extent }
import ./scans { both, joined, pair_of, scanned }

part proofs/rows

// A row is one vector on a processor with AVX-512, and two or four on others.
pub const lanes = 32
pub type Row = [i16; lanes]

// A row holds this many pairs.
pub const pairs_per_row = lanes / 2

type Distance = Int where 1 <= it <= lanes / 2

pub inline fn load(items: [i16], at: Size) -> Row {
  require at + lanes <= items.size
  claim result[..] == items[at..at + lanes]

  var row = [i16(0); lanes]
  for k in 0..lanes { row[k] = items[at + k] }
  row
}

pub inline fn least(a: Row, b: Row) -> Row {
  claim every k in 0..lanes { result[k] == min(a[k], b[k]) }
  claim scanned(result).low == min(scanned(a).low, scanned(b).low)
  claim joined(result) == both(joined(a), joined(b))

  var row = a
  for k in 0..lanes { row[k] = min(a[k], b[k]) }
  row
}

pub inline fn greatest(a: Row, b: Row) -> Row {
  claim every k in 0..lanes { result[k] == max(a[k], b[k]) }
  claim scanned(result).high == max(scanned(a).high, scanned(b).high)

  var row = a
  for k in 0..lanes { row[k] = max(a[k], b[k]) }
  row
}

// Keeps the lanes from..to, and puts `blank` in the others.
pub inline fn only(row: Row, from: i16, to: i16, blank: i16) -> Row {
  claim every k in 0..lanes {
    result[k] == if from <= k < to { row[k] } else { blank }
  }

  var kept = row
  for k in 0..lanes {
    kept[k] = if (from <= i16(k)) & (i16(k) < to) { row[k] } else { blank }
  }

  kept
}

// Keeps the first `count` lanes, and puts `filler` in the others.
pub inline fn padded(row: Row, count: i16, filler: i16) -> Row {
  claim every k in 0..lanes {
    result[k] == if k < count { row[k] } else { filler }
  }

  var kept = row
  for k in 0..lanes {
    kept[k] = if i16(k) < count { row[k] } else { filler }
  }

  kept
}

// Turns a row of lows and a row of highs into a row of pairs that has the same extent.
pub inline fn paired(lows: Row, highs: Row) -> Row {
  claim joined(result) == Extent { low: scanned(lows).low, high: scanned(highs).high }

  var flipped = highs
  for k in 0..lanes { flipped[k] = ~highs[k] }
  merge(lows, flipped, 1)
}

// Returns a row whose first pair joins all of this row's pairs.
pub inline fn fold_one(row: Row) -> Row {
  claim pair_of(result, 0) == joined(row)

  halve(halve(halve(halve(row, 16), 8), 4), 2)
}

// Returns a row whose first four pairs each join all the pairs of one of these rows.
pub inline fn fold_four(a: Row, b: Row, c: Row, d: Row) -> Row {
  claim pair_of(result, 0) == joined(a) and pair_of(result, 1) == joined(b)
  claim pair_of(result, 2) == joined(c) and pair_of(result, 3) == joined(d)

  proof {
    joins_lane_by_lane(a)
    joins_lane_by_lane(b)
    joins_lane_by_lane(c)
    joins_lane_by_lane(d)
  }

  halve(halve(merge(merge(a, b, 2), merge(c, d, 2), 4), 16), 8)
}

// Joins each lane to the one that's `distance` away.
inline fn halve(row: Row, distance: Distance) -> Row {
  claim every k in 0..lanes { result[k] == min(row[k], row[k ^ distance]) }

  var partners = row
  for k in 0..lanes { partners[k] = row[k ^ distance] }
  least(row, partners)
}

// Halves two rows for the cost of one. The lanes of the result come from `a` and `b` in turn,
// `distance` at a time.
inline fn merge(a: Row, b: Row, distance: Distance) -> Row {
  claim every k in 0..lanes {
    result[k]
      == if k & distance == 0 { min(a[k], a[k ^ distance]) } else { min(b[k], b[k ^ distance]) }
  }

  var own = a, partners = a
  for k in 0..lanes {
    own[k] = if k & distance == 0 { a[k] } else { b[k] }
  }

  for k in 0..lanes {
    partners[k] = if k & distance == 0 { a[k ^ distance] } else { b[k ^ distance] }
  }

  least(own, partners)
}
