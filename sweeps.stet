// The loops that make a view's columns. Each adds to the columns that have been made so far.

import cpu/simd512
import ./extents
import ./layout { Layout, Span }
import ./rows { Row, lanes }
import ./spikes { Column }
import ./walks { Walk }

// Adds the next columns, for as long as they lie within a piece of the readings. The piece starts
// where the next column does, which is at `origin`.
pub simd fn over_readings(piece: [i16], origin: Size, layout: Layout, edit columns: List<Column>) {
  require layout.grid == 1, columns.size < layout.width
  require origin == layout.column(columns.size).from, origin + piece.size <= layout.to
  tested claim follows(layout, columns, old columns)
  tested claim every column in columns[old columns.size..] {
    column.low == piece[column.from - origin..column.to - origin].min()
      and column.high == piece[column.from - origin..column.to - origin].max()
  }

  simd512.enable()
  end = origin + piece.size
  var walk = Walk.new(layout, columns.size)
  if walk.step == 0 {
    for _ in columns.size..layout.width {
      if walk.at >= end { break }
      (from, reading) = (walk.at, piece[walk.at - origin])
      columns.push(Column { from, to: from + 1, low: reading, high: reading })
      _ = walk.next()
    }

    return
  }

  // A column has `step` readings, or one more.
  if walk.step == 1 {
    while walk.at + 2 <= end {
      from = walk.at
      to = walk.next()
      (first, last) = (piece[from - origin], piece[to - 1 - origin])
      columns.push(Column { from, to, low: min(first, last), high: max(first, last) })
    }
  } else if walk.step < lanes {
    step = i16(walk.step)
    by_fours(edit walk, end - lanes, 1, edit columns, (from, to) => {
      row = rows.padded(rows.load(piece, from - origin), step, piece[to - 1 - origin])
      rows.paired(row, row)
    })
  } else {
    by_fours(edit walk, end, 1, edit columns, (from, to) => {
      extents.many_readings_row(piece[from - origin..to - origin])
    })
  }

  while columns.size < layout.width {
    from = walk.at
    to = walk.next()
    if to > end { return }
    extent = extents.of_readings(piece[from - origin..to - origin])
    columns.push(Column { from, to, low: extent.low, high: extent.high })
  }
}

// Adds the next columns from the level whose buckets are the size of the layout's grid. It leaves
// the last few before the end of the level or of the range.
pub simd fn over_buckets(level: [i16], layout: Layout, edit columns: List<Column>) {
  require layout.grid > 1, layout.grid.is_power_of_two(), 0 < columns.size < layout.width
  tested claim follows(layout, columns, old columns)
  tested claim every column in columns[old columns.size..] {
    pairs = level[2 * column.from / layout.grid..2 * column.to / layout.grid]
    extents.Extent { low: column.low, high: column.high } == extents.of_buckets(pairs)
  }

  simd512.enable()
  grid = layout.grid

  // This turns the position of a bucket's first reading into that of its pair.
  shift = grid.trailing_zeros() - 1
  end = min(layout.to - 1, (level.size - lanes) / 2 * grid)
  var walk = Walk.new(layout, columns.size)
  if walk.step < rows.pairs_per_row * grid {
    by_fours(edit walk, end, grid, edit columns, (from, to) => {
      extents.few_buckets_row(level, from >> shift, i16((to - from) >> shift))
    })
  } else {
    by_fours(edit walk, end, grid, edit columns, (from, to) => {
      extents.many_buckets_row(level[from >> shift..to >> shift])
    })
  }
}

// Adds columns four at a time, for as long as their even boundaries are sure to be at most `end`.
// `row_of` returns a row of pairs that has a column's extent.
inline fn by_fours(
  edit walk: Walk,
  end: Int,
  grid: Size,
  edit columns: List<Column>,
  row_of: fn(Size, Size) -> Row,
) {
  require walk.step > 0, grid.is_power_of_two()

  last_start = end - 4 * (walk.step + 1)
  while walk.at <= last_start {
    decreases last_start - walk.at

    a = nearest(walk.at, grid)
    b = nearest(walk.next(), grid)
    c = nearest(walk.next(), grid)
    d = nearest(walk.next(), grid)
    e = nearest(walk.next(), grid)
    four = rows.fold_four(row_of(a, b), row_of(b, c), row_of(c, d), row_of(d, e))

    // One `extend` would be slower, as it stores the four and then waits to load them again.
    columns.push(Column { from: a, to: b, low: four[0], high: ~four[1] })
    columns.push(Column { from: b, to: c, low: four[2], high: ~four[3] })
    columns.push(Column { from: c, to: d, low: four[4], high: ~four[5] })
    columns.push(Column { from: d, to: e, low: four[6], high: ~four[7] })
  }
}

inline fn nearest(at: Size, grid: Size) -> Size {
  require grid.is_power_of_two()

  (at + grid / 2) & ~(grid - 1)
}

// The columns that were there are unchanged, and each new one covers what the layout says.
spec fn follows(layout: Layout, columns: [Column], before: [Column]) -> Bool {
  before.size <= columns.size <= layout.width
    and columns[..before.size] == before
    and every i in before.size..columns.size {
      layout.column(i) == Span { from: columns[i].from, to: columns[i].to }
    }
}
