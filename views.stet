// What makes a view right, in the terms that the claims about one use. None of this is built.

import ./extents { Extent }
import ./layout { Layout }
import ./scans { scanned }
import ./spikes { Column }

// The columns go from one end of the range to the other, in order, and none is empty. Each starts
// where the one before it ends, or if there are too few readings, may show the same one again.
pub spec fn covers(columns: [Column], from: Int, to: Int) -> Bool {
  is_crowded = to - from < columns.size
  columns.size > 0
    and columns[0].from == from
    and columns[columns.size - 1].to == to
    and (every column in columns {
      from <= column.from < column.to <= to and (column.to == column.from + 1 or not is_crowded)
    })
    and every i in 1..columns.size {
      columns[i].from == columns[i - 1].to
        or (is_crowded and columns[i].from == columns[i - 1].from)
    }
}

// Each column has the low and high that a plain scan of its readings would find.
pub spec fn are_exact(columns: [Column], readings: [i16]) -> Bool {
  every i in 0..columns.size { is_exact(columns[i], readings) }
}

pub spec fn is_exact(column: Column, readings: [i16]) -> Bool {
  column.from <= column.to <= readings.size
    and shows(column, scanned(readings[column.from..column.to]))
}

// The column has this extent, and says that nothing is missing.
pub spec fn shows(column: Column, extent: Extent) -> Bool {
  column.extent == extent and column.missing == 0
}

// These are all of the layout's columns.
pub spec fn is_laid_out(columns: [Column], layout: Layout) -> Bool {
  follows(layout, columns, []) and columns.size == layout.width
}

// The columns that were there are unchanged, and each new one covers what the layout says.
pub spec fn follows(layout: Layout, columns: [Column], before: [Column]) -> Bool {
  before.size <= columns.size <= layout.width
    and columns[..before.size] == before
    and every i in before.size..columns.size {
      columns[i].from == layout.edge(i)
        and columns[i].to == max(layout.edge(i + 1), layout.edge(i) + 1)
    }
}

// `read` would return any readings that it was asked for. This only covers one that has no effects.
pub spec fn reads_back<E>(read: fn(Size, Size) -> List<i16> fails E, readings: [i16]) -> Bool {
  every from: Size {
    every to: Size {
      if from <= to <= readings.size { read(from, to) returns got and got == readings[from..to] }
    }
  }
}

// The readings a..b are part of a bucket at one end of from..to, which isn't the recording's end.
pub spec fn is_ragged_end(a: Int, b: Int, from: Int, to: Int, size: Int) -> Bool {
  b - a < 256 and ((a == from and from > 0) or (b == to and to < size))
}
