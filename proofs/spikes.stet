part of spikes

proof fn layout_covers_its_range(layout: WidthLayout, columns: [Column]) {
  require is_laid_out(columns, layout)
  claim covers(columns, layout.from, layout.to)

  prove every i in 0..columns.size {
    layout.column(i) == Span { from: columns[i].from, to: columns[i].to }
  }

  prove every i in 0..columns.size {
    if layout.to - layout.from < columns.size { columns[i].to == columns[i].from + 1 }
  } by {
    layout.even_boundaries_step(i)
  }

  prove every i in 1..columns.size {
    columns[i - 1].from <= columns[i].from <= columns[i - 1].to
      and (layout.to - layout.from < columns.size or columns[i].from == columns[i - 1].to)
  } by {
    layout.neighbors_meet(i - 1)
  }
}

// A column that was swept from a level has the extent of its readings.
proof fn Pyramid.swept_column_has_its_extent(self, column: Column, level: [i16], grid: Int) {
  require grid % bucket_size == 0, scans.summarizes(level, @levels.lowest(), grid / bucket_size)
  require sweeps.shows_buckets(column, level, grid), column.from < column.to
  claim views.is_unmarked(column, @positions)

  (first, end, count) = (column.from / grid, column.to / grid, grid / bucket_size)
  scans.run_is_summarized(level, @levels.lowest(), count, first, end)
  arrivals.run_has_its_readings(
    @levels.lowest(),
    @unfinished,
    @positions,
    first * count,
    end * count,
  )
}

// One that was swept from a piece with nothing missing is exact.
proof fn swept_piece_is_exact(column: Column, piece: [i16], origin: Int, positions: [i16?]) {
  require 0 <= origin, origin + piece.size <= positions.size
  require sweeps.shows_readings(column, piece, origin), column.from < column.to
  claim if piece == arrived(positions[origin..origin + piece.size]) { is_exact(column, positions) }

  arrivals.readings_within(positions, origin, column.from, column.to, origin + piece.size)
}

proof fn Pyramid.dropouts_around_column(self, layout: WidthLayout, index: Int) {
  require layout.to <= @size, 0 <= index < layout.width
  claim index == 0 or dropouts_starting(@positions, layout.edge(1), layout.edge(index)) >= 0
  claim dropouts_starting(@positions, layout.from, layout.edge(index)) >= 0
  claim dropouts_starting(@positions, layout.edge(index), layout.edge(index + 1)) >= 0
  claim dropouts_starting(@positions, layout.edge(index + 1), layout.to) >= 0

  layout.edges_are_in_order(index, index + 1)
  arrivals.dropouts_add_up(@positions, layout.from, layout.edge(index))
  arrivals.dropouts_add_up(@positions, layout.edge(index), layout.edge(index + 1))
  if index > 0 { layout.edges_are_in_order(1, index) }
}

// What `mark_missing` does to a column.
spec fn Pyramid.is_marked(self, column: Column, before: Column) -> Bool {
  column.from == before.from
    and column.to == before.to
    and if views.is_unmarked(before, @positions) { is_exact(column, @positions) }
}

// No column has more missing than its view has. So if that's none, there's nothing to mark.
proof fn Pyramid.columns_share_the_missing(self, layout: WidthLayout, columns: [Column]) {
  require is_laid_out(columns, layout), layout.to <= @size
  claim every i in 0..columns.size {
    if missing_in(@positions, layout.from, layout.to) == 0 { @is_marked(columns[i], columns[i]) }
  } by {
    layout_covers_its_range(layout, columns)

    // A column's readings are some of its view's.
    arrivals.readings_within(@positions, layout.from, columns[i].from, columns[i].to, layout.to)
  }
}

proof fn steps_cover_their_range(steps: Steps, columns: [Column]) {
  require are_steps(columns, steps, steps.count())
  claim covers(columns, steps.from, steps.to) and views.meet_at_multiples(columns, steps.step)

  steps.edges_rise(0, columns.size)
  prove every i in 0..columns.size { steps.from <= columns[i].from < columns[i].to <= steps.to }
}

proof fn Pyramid.dropouts_around_steps(self, steps: Steps, first: Int, end: Int) {
  require steps.to <= @size, 0 <= first <= end <= steps.count()

  (from, to) = (steps.edge(first), steps.edge(end))
  claim steps.from <= from <= to <= steps.to
  claim steps.edge(0) == steps.from and steps.edge(steps.count()) == steps.to
  claim dropouts_starting(@positions, from, to) >= 0
  claim dropouts_starting(@positions, to, steps.to) >= 0
}

proof fn piece_nearly_fills_a_read(steps: Steps, first: Int, end: Int) {
  require steps.step < min_wide_column, 0 <= first < steps.count()
  require end == min(first + max_read / steps.step, steps.count())

  size = steps.edge(end) - steps.edge(first)
  claim first < end and size <= max_read
  claim end == steps.count() or size >= max_read - 2 * min_wide_column
}
