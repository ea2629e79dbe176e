// The loops that make the columns of a view by width. Each adds to those made so far.

import cpu/simd512
import ./extents { Extent }
import ./rows { Row, lanes }
import ./scans { joined, scanned }
import ./spikes { Column }
import ./views { follows, shows }
import ./walks { Walk }
import ./width_layout { WidthLayout }

part proofs/sweeps

// Adds the next columns, for as long as they lie within a piece of the readings. The piece starts
// where the next column does, which is at `origin`.
pub simd fn over_readings(
  piece: [i16],
  origin: Size,
  layout: WidthLayout,
  edit columns: List<Column>,
) {
  require layout.grid == 1, columns.size < layout.width
  require origin == layout.column(columns.size).from, origin + piece.size <= layout.to
  claim has_swept(layout, columns, old columns, piece, origin)

  // It takes every column that fits.
  claim has_no_room(layout, columns, origin + piece.size)

  simd512.enable()
  end = origin + piece.size
  var walk = Walk.new(layout, columns.size)
  if walk.per_column == 0 {
    for _ in columns.size..layout.width {
      invariant walk.layout == layout and walk.index == columns.size and walk.at >= origin
      invariant has_swept(layout, columns, old columns, piece, origin)

      if walk.at >= end { break }
      (from, reading) = (walk.at, piece[walk.at - origin])
      columns.push(Column { from, to: from + 1, extent: Extent { low: reading, high: reading } })
      _ = walk.next()
    }

    return
  }

  // A column has `per_column` readings, or one more.
  if walk.per_column == 1 {
    while walk.at + 2 <= end {
      invariant walk.layout == layout and walk.index == columns.size and walk.at >= origin
      invariant has_swept(layout, columns, old columns, piece, origin)

      from = walk.at
      to = walk.next()
      (first, last) = (piece[from - origin], piece[to - 1 - origin])
      extent = Extent { low: min(first, last), high: max(first, last) }
      columns.push(Column { from, to, extent })
    }
  } else if walk.per_column < lanes {
    per_column = i16(walk.per_column)
    by_fours(edit walk, end - lanes, 1, edit columns, (from, to) => {
      extents.few_readings_row(piece, from - origin, to - origin, per_column)
    })

    // Each column has the size that its row was made for. These steps also spare a long search to
    // the package's users, who don't get its saved proofs.
    prove every i in old columns.size..columns.size {
      shows_readings(columns[i], piece, origin)
    } by {
      layout.even_boundaries_step(i)
      (from, to) = (columns[i].from - origin, columns[i].to - origin)
      prove 0 <= from and per_column <= to - from <= per_column + 1 and to <= piece.size - lanes
      prove shows(columns[i], joined(extents.few_readings_row(piece, from, to, per_column)))
    }
  } else {
    by_fours(edit walk, end, 1, edit columns, (from, to) => {
      extents.many_readings_row(piece[from - origin..to - origin])
    })

    // Each column fills a row.
    prove every i in old columns.size..columns.size {
      shows_readings(columns[i], piece, origin)
    } by {
      layout.even_boundaries_step(i)
      (from, to) = (columns[i].from - origin, columns[i].to - origin)
      prove 0 <= from and from + lanes <= to <= piece.size
      prove shows(columns[i], joined(extents.many_readings_row(piece[from..to])))
    }
  }

  while columns.size < layout.width {
    invariant walk.layout == layout and walk.index == columns.size and walk.at >= origin
    invariant has_swept(layout, columns, old columns, piece, origin)

    from = walk.at
    to = walk.next()
    if to > end { return }
    extent = extents.of_readings(piece[from - origin..to - origin])
    columns.push(Column { from, to, extent })
  }
}

// Adds the next columns from the level whose buckets are the size of the layout's grid. It leaves
// the last few before the end of the level or of the range.
pub simd fn over_buckets(level: [i16], layout: WidthLayout, edit columns: List<Column>) {
  require layout.grid > 1, 0 < columns.size < layout.width
  proved require level.size / 2 * layout.grid <= 1 << 56
  claim follows(layout, columns, old columns) and columns.size < layout.width
  claim every i in old columns.size..columns.size { shows_buckets(columns[i], level, layout.grid) }

  simd512.enable()
  grid = layout.grid

  // This turns the position of a bucket's first reading into that of its pair.
  shift = grid.trailing_zeros() - 1
  end = min(layout.to - 1, (level.size - lanes) / 2 * grid)
  var walk = Walk.new(layout, columns.size)
  if walk.per_column < rows.pairs_per_row * grid {
    proof columns_are_runs(layout, level.size, shift, end, 0, lanes)
    by_fours(edit walk, end, grid, edit columns, (from, to) => {
      prove is_run(from, to, shift, level.size, 0, lanes)
      extents.few_buckets_row(level, from >> shift, i16((to - from) >> shift))
    })

    prove every i in old columns.size..columns.size { shows_buckets(columns[i], level, grid) } by {
      column_shifts_to_pairs(layout, i, shift, level.size)
    }
  } else {
    proof columns_are_runs(layout, level.size, shift, end, lanes, level.size)
    by_fours(edit walk, end, grid, edit columns, (from, to) => {
      prove is_run(from, to, shift, level.size, lanes, level.size)
      extents.many_buckets_row(level[from >> shift..to >> shift])
    })

    prove every i in old columns.size..columns.size { shows_buckets(columns[i], level, grid) } by {
      column_shifts_to_pairs(layout, i, shift, level.size)
    }
  }
}

// Adds columns four at a time, for as long as their even boundaries are sure to be at most `end`.
// `row_of` returns a row of pairs that has a column's extent.
inline fn by_fours(
  edit walk: Walk,
  end: Int,
  grid: Size,
  edit columns: List<Column>,
  row_of: fn(Size, Size) -> Row,
) {
  require walk.per_column > 0, grid.is_power_of_two()
  proved require walk.index == columns.size, grid == walk.layout.grid, end <= walk.layout.to
  proved require grid == 1 or (columns.size > 0 and end < walk.layout.to)
  claim walk.layout == old walk.layout and walk.index == columns.size and walk.at >= old walk.at
  claim walk.at == old walk.at or walk.at <= end
  claim follows(walk.layout, columns, old columns)
  claim every i in old columns.size..columns.size {
    old walk.at <= walk.layout.even_boundary(i)
      and walk.layout.even_boundary(i + 1) <= end
      and shows(columns[i], joined(row_of(columns[i].from, columns[i].to)))
  }

  last_start = end - 4 * (walk.per_column + 1)
  while walk.at <= last_start {
    invariant walk.layout == old walk.layout
      and walk.index == columns.size
      and walk.at >= old walk.at
    invariant follows(walk.layout, columns, old columns)
    invariant every i in old columns.size..columns.size {
      old walk.at <= walk.layout.even_boundary(i)
        and walk.layout.even_boundary(i + 1) <= end
        and shows(columns[i], joined(row_of(columns[i].from, columns[i].to)))
    }

    invariant walk.at == old walk.at or walk.at <= end
    decreases last_start - walk.at

    spec (layout, first) = (walk.layout, walk.index)
    a = nearest(walk.at, grid)
    b = nearest(walk.next(), grid)
    c = nearest(walk.next(), grid)
    d = nearest(walk.next(), grid)
    e = nearest(walk.next(), grid)
    prove a == layout.edge(first) and b == layout.edge(first + 1) and c == layout.edge(first + 2)
    prove d == layout.edge(first + 3) and e == layout.edge(first + 4)
    prove a < b < c < d < e by {
      layout.edges_rise(first)
      layout.edges_rise(first + 1)
      layout.edges_rise(first + 2)
      layout.edges_rise(first + 3)
    }

    prove every i in first..first + 4 {
      old walk.at <= layout.even_boundary(i) and layout.even_boundary(i + 1) <= end
    } by {
      cases i - first
    }

    four = rows.fold_four(row_of(a, b), row_of(b, c), row_of(c, d), row_of(d, e))

    // One `extend` would be slower, as it stores the four and then waits to load them again.
    columns.push(Column { from: a, to: b, extent: Extent { low: four[0], high: ~four[1] } })
    columns.push(Column { from: b, to: c, extent: Extent { low: four[2], high: ~four[3] } })
    columns.push(Column { from: c, to: d, extent: Extent { low: four[4], high: ~four[5] } })
    columns.push(Column { from: d, to: e, extent: Extent { low: four[6], high: ~four[7] } })
  }
}

inline fn nearest(at: Size, grid: Size) -> Size {
  require grid.is_power_of_two()
  claim result == width_layout.nearest_multiple(at, grid)

  (at + grid / 2) & ~(grid - 1)
}

// The new columns follow the layout, and each is what a plain scan of the piece would find.
pub spec fn has_swept(
  layout: WidthLayout,
  columns: [Column],
  before: [Column],
  piece: [i16],
  origin: Int,
) -> Bool {
  follows(layout, columns, before)
    and every i in before.size..columns.size { shows_readings(columns[i], piece, origin) }
}

// There's no next column, or it would reach past `end`.
pub spec fn has_no_room(layout: WidthLayout, columns: [Column], end: Int) -> Bool {
  columns.size == layout.width
    or max(layout.edge(columns.size + 1), layout.edge(columns.size) + 1) > end
}

// The column lies within the piece, and has the low and high of its readings.
pub spec fn shows_readings(column: Column, piece: [i16], origin: Int) -> Bool {
  (from, to) = (column.from - origin, column.to - origin)
  0 <= from <= to <= piece.size and shows(column, scanned(piece[from..to]))
}

// The column covers whole buckets of `grid` readings, and has the extent of their pairs.
pub spec fn shows_buckets(column: Column, level: [i16], grid: Int) -> Bool {
  require grid > 0

  (first, end) = (column.from / grid, column.to / grid)
  column.from == first * grid
    and column.to == end * grid
    and 0 <= first <= end <= level.size / 2
    and shows(column, joined(level[2 * first..2 * end]))
}
