// What makes a view right, in the terms that the claims about one use. None of this is built.

import ./arrivals { all_arrived, arrived, extent_in }
import ./extents { Extent }
import ./scans { scanned }
import ./spikes { Column }
import ./steps { Steps }
import ./width_layout { WidthLayout }

// The columns go from one end of the range to the other, in order, and none is empty. Each starts
// where the one before it ends, or if there are too few positions, may show the same one again.
pub spec fn covers(columns: [Column], from: Int, to: Int) -> Bool {
  is_crowded = to - from < columns.size
  columns.size > 0
    and columns[0].from == from
    and columns[columns.size - 1].to == to
    and (every column in columns {
      from <= column.from < column.to <= to and (column.to == column.from + 1 or not is_crowded)
    })
    and every i in 1..columns.size {
      columns[i].from == columns[i - 1].to
        or (is_crowded and columns[i].from == columns[i - 1].from)
    }
}

// How many steps have a position in from..to.
pub spec fn steps_touched(from: Int, to: Int, step: Int) -> Int {
  require step >= 1

  if from >= to { 0 } else { (to - 1) / step - from / step + 1 }
}

// The columns meet only at multiples of the step, and none reaches across one.
pub spec fn meet_at_multiples(columns: [Column], step: Int) -> Bool {
  step >= 1
    and (every column in columns { column.from / step == (column.to - 1) / step })
    and every i in 1..columns.size {
      columns[i].from == columns[i - 1].to and columns[i].from % step == 0
    }
}

// Each column has the low, high and missing count that a plain scan of its positions would find.
pub spec fn are_exact(columns: [Column], positions: [i16?]) -> Bool {
  every i in 0..columns.size { is_exact(columns[i], positions) }
}

pub spec fn is_exact(column: Column, positions: [i16?]) -> Bool {
  opaque

  if not (column.from <= column.to <= positions.size) { return false }
  readings = arrived(positions[column.from..column.to])
  column.missing == column.to - column.from - readings.size
    and if readings.size == 0 { column.extent is none } else { column.extent == scanned(readings) }
}

// Each column has the extent of what arrived there, but what's missing has yet to be marked.
pub spec fn are_unmarked(columns: [Column], positions: [i16?]) -> Bool {
  every i in 0..columns.size { is_unmarked(columns[i], positions) }
}

pub spec fn is_unmarked(column: Column, positions: [i16?]) -> Bool {
  column.from < column.to <= positions.size
    and shows(column, extent_in(positions, column.from, column.to))
}

// The column has this extent, and says that nothing is missing.
pub spec fn shows(column: Column, extent: Extent) -> Bool {
  column.extent == extent and column.missing == 0
}

// These are all of the layout's columns.
pub spec fn is_laid_out(columns: [Column], layout: WidthLayout) -> Bool {
  follows(layout, columns, []) and columns.size == layout.width
}

// The columns that were there are unchanged, and each new one covers what the layout says.
pub spec fn follows(layout: WidthLayout, columns: [Column], before: [Column]) -> Bool {
  before.size <= columns.size <= layout.width
    and columns[..before.size] == before
    and every i in before.size..columns.size {
      columns[i].from == layout.edge(i)
        and columns[i].to == max(layout.edge(i + 1), layout.edge(i) + 1)
    }
}

// These are the first `count` columns of a view by step.
pub spec fn are_steps(columns: [Column], steps: Steps, count: Int) -> Bool {
  columns.size == count and every i in 0..columns.size {
    columns[i].from == steps.edge(i) and columns[i].to == steps.edge(i + 1)
  }
}

// `read` would return any run of readings that arrived. This only covers one that has no effects.
pub spec fn reads_back<E>(read: fn(Size, Size) -> List<i16> fails E, positions: [i16?]) -> Bool {
  every from: Size {
    every to: Size {
      if all_arrived(positions, from, to) {
        read(from, to) returns got and got == arrived(positions[from..to])
      }
    }
  }
}

// The positions a..b are among the first or the last 255 of from..to, at an end which isn't the
// recording's.
pub spec fn is_ragged_end(a: Int, b: Int, from: Int, to: Int, size: Int) -> Bool {
  (b - from < 256 and from > 0) or (to - a < 256 and to < size)
}
