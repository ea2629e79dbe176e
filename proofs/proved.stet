part of proved

proof fn arrived_has_each_reading(positions: [i16?]) {
  claim every at in 0..positions.size {
    if positions[at] is some(reading) { arrived(positions).has(reading) }
  }

  claim every reading in arrived(positions) { positions.has(some(reading)) }
}

// If a whole recording is within the limit on what's missing, none of its reports is refused.
proof fn first_pieces_miss_no_more(pieces: [Piece], count: Int) {
  require 0 <= count <= pieces.size
  claim positions_of(pieces[..count]).count(position => position is none)
    <= positions_of(pieces).count(position => position is none)
  decreases pieces.size

  if count < pieces.size { first_pieces_miss_no_more(pieces[..pieces.size - 1], count) }
}

proof fn exact_column_is_honest(column: Column, positions: [i16?]) {
  require views.is_exact(column, positions), positions.size <= 1 << 48
  claim matches_a_scan(column, positions) and is_honest(column, positions)

  arrived_has_each_reading(positions[column.from..column.to])
}

// A range has only one list of dropouts. This says so of its first `count`.
proof fn dropouts_are_unique(
  one: [Span],
  other: [Span],
  positions: [i16?],
  from: Int,
  to: Int,
  count: Int,
) {
  require arrivals.are_dropouts_of(one, positions, from, to)
  require arrivals.are_dropouts_of(other, positions, from, to)
  require 0 <= count <= max(one.size, other.size)
  claim count <= min(one.size, other.size) and every i in 0..count { one[i] == other[i] }
  decreases count

  if count > 0 {
    dropouts_are_unique(one, other, positions, from, to, count - 1)
    if count <= one.size {
      next_dropout_is_covered(one, other, positions, from, to, count - 1)
    }

    if count <= other.size {
      next_dropout_is_covered(other, one, positions, from, to, count - 1)
    }
  }
}

proof fn next_dropout_is_covered(
  one: [Span],
  other: [Span],
  positions: [i16?],
  from: Int,
  to: Int,
  next: Int,
) {
  require arrivals.are_dropouts_of(one, positions, from, to)
  require arrivals.are_dropouts_of(other, positions, from, to)
  require 0 <= next < one.size, next <= other.size, next == 0 or one[next - 1] == other[next - 1]
  claim next < other.size and other[next].from <= one[next].from
  claim other[next].to < one[next].from or one[next].to <= other[next].to

  prove arrivals.is_in_any(one, one[next].from) and positions[one[next].from] is none
  prove not arrivals.is_in_any(other, other[next].to)
}

proof fn scan_ignores_what_follows(one: Column, positions: [i16?], other: Column, grown: [i16?]) {
  require positions.size <= grown.size <= 1 << 48, grown[..positions.size] == positions
  require matches_a_scan(one, positions), matches_a_scan(other, grown)
  require one.from == other.from, one.to == other.to
  claim one == other
}
