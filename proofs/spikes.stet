part of spikes

proof fn layout_covers_its_range(layout: Layout, columns: [Column]) {
  require is_laid_out(columns, layout)
  claim covers(columns, layout.from, layout.to)

  prove every i in 0..columns.size {
    layout.column(i) == Span { from: columns[i].from, to: columns[i].to }
  }

  prove every i in 0..columns.size {
    if layout.to - layout.from < columns.size { columns[i].to == columns[i].from + 1 }
  } by {
    layout.even_boundaries_step(i)
  }

  prove every i in 1..columns.size {
    columns[i - 1].from <= columns[i].from <= columns[i - 1].to
      and (layout.to - layout.from < columns.size or columns[i].from == columns[i - 1].to)
  } by {
    layout.neighbors_meet(i - 1)
  }
}

// A column that was swept from a level has the extent of its readings.
proof fn Pyramid.swept_column_is_exact(self, column: Column, level: [i16], grid: Int) {
  require grid % bucket_size == 0, scans.summarizes(level, @levels.lowest(), grid / bucket_size)
  require sweeps.shows_buckets(column, level, grid)
  claim is_exact(column, @readings)

  (first, end, count) = (column.from / grid, column.to / grid, grid / bucket_size)
  scans.run_is_summarized(level, @levels.lowest(), count, first, end)
  scans.run_has_its_readings(@levels.lowest(), @readings, first * count, end * count)
}
