// Why the shifts in `over_buckets` find a column's pairs.

part of sweeps

// The positions from..to shift to a run of least..=most numbers in a level, with a row to spare.
spec fn is_run(from: Int, to: Int, shift: Int, level_size: Int, least: Int, most: Int) -> Bool {
  require shift >= 0

  (first, end) = (from >> shift, to >> shift)
  0 <= first
    and end + lanes <= level_size
    and (to - from) >> shift == end - first
    and least <= end - first <= most
}

proof fn columns_are_runs(
  layout: WidthLayout,
  level_size: Int,
  shift: Int,
  end: Int,
  least: Int,
  most: Int,
) {
  require 0 <= shift < 62, layout.grid == 2 * (1 << shift)
  require end <= (level_size - lanes) / 2 * layout.grid
  require if layout.per_column() < rows.pairs_per_row * layout.grid {
    least == 0 and most == lanes
  } else {
    least == lanes and most == level_size
  }

  claim every i in 1..layout.width - 1 {
    if layout.even_boundary(i + 1) <= end {
      is_run(layout.edge(i), layout.edge(i + 1), shift, level_size, least, most)
    }
  } by {
    column_shifts_to_pairs(layout, i, shift, level_size)
  }
}

proof fn column_shifts_to_pairs(layout: WidthLayout, index: Int, shift: Int, level_size: Int) {
  require 0 < index < layout.width - 1, 0 <= shift < 62, layout.grid == 2 * (1 << shift)
  require layout.even_boundary(index + 1) <= (level_size - lanes) / 2 * layout.grid

  (from, to) = (layout.edge(index), layout.edge(index + 1))
  (first, end) = (from / layout.grid, to / layout.grid)
  claim from == first * layout.grid
    and to == end * layout.grid
    and 0 <= first < end <= (level_size - lanes) / 2
  claim from >> shift == 2 * first
    and to >> shift == 2 * end
    and (to - from) >> shift == 2 * (end - first)
  claim if layout.per_column() < rows.pairs_per_row * layout.grid {
    end - first <= rows.pairs_per_row
  } else {
    end - first >= rows.pairs_per_row
  }

  layout.covers_whole_buckets(index, rows.pairs_per_row, (level_size - lanes) / 2)
  layout.edges_rise(index)
}
