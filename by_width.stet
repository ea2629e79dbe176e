// Makes the columns of a view by width, once `Pyramid.columns` has checked the request.

part of spikes

// Scans the raw readings, in pieces of as many columns as fit in one read.
fn Pyramid.close_by_width<E>(
  self,
  layout: WidthLayout,
  read: fn(Size, Size) -> List<i16> fails E,
) -> List<Column> fails ViewError | E {
  spec most_reads = 1
    + (layout.to - layout.from) / (max_read - min_wide_column)
    + dropouts_starting(@positions, layout.from, layout.to)

  require layout.grid == 1
  proved require layout.to <= @size
  claim fails_with_its_reads(fails)
  claim if succeeds and reads_were_true(@positions) { are_exact(result, @positions) }
  claim if reads_back(read, @positions) { succeeds and are_exact(result, @positions) }

  claim if succeeds { is_laid_out(result, layout) }

  // It reads its whole range, in large pieces.
  claim before read_exactly(a, b, _) { layout.from <= a < b <= layout.to and b - a <= max_read }
  claim read_exactly.calls.size <= most_reads
  claim terminates

  proof arrivals.dropouts_add_up(@positions, layout.from, layout.to)
  var columns = List<Column>()
  while columns.size < layout.width {
    // The columns so far are right.
    invariant follows(layout, columns, []) and read_exactly never failed
    invariant if reads_were_true(@positions) { are_exact(columns, @positions) }
    invariant if reads_back(read, @positions) { are_exact(columns, @positions) }

    // Each piece but the last is within one column of `max_read`.
    invariant read_exactly.calls.size <= most_reads
    invariant columns.size == layout.width
      or (
        read_exactly.calls.size
          - dropouts_starting(@positions, layout.from, layout.edge(columns.size))
      ) * (max_read - min_wide_column) <= layout.edge(columns.size) - layout.from
    decreases layout.width - columns.size

    made = columns.size
    proof layout.even_boundaries_step(made)
    from = layout.column(made).from
    to = min(from + max_read, layout.to)
    proof arrivals.dropouts_add_up(@positions, from, layout.to)
    if @count_arrived(from, to) == to - from {
      proof arrivals.none_is_missing(@positions, from, to)
      @sweep_piece(layout, read_exactly(from, to, read), from, edit columns)
    } else {
      // This reads no further than its last column, since a dropout that two pieces shared would
      // split a read in each.
      spans = layout.columns_up_to(made, to)
      proof layout.spans_are_in_order(spans, made, to)
      piece = Span { from, to: end_of(spans) }
      proof arrivals.dropouts_add_up(@positions, piece.to, layout.to)
      columns.append(@scan_columns(spans, @read_arrived(piece.from, piece.to, read), piece))
    }

    proof if columns.size < layout.width {
      layout.even_boundaries_step(columns.size)
      layout.edges_are_in_order(made, columns.size)
      arrivals.dropouts_add_up(@positions, from, layout.edge(columns.size))
    }
  }

  columns
}

// Adds the next columns, for as long as they lie within a piece in which nothing is missing. This
// is only a fast path. It makes the columns that `scan_columns` would, but four at a time and with
// no search among the dropouts.
inline fn Pyramid.sweep_piece(
  self,
  layout: WidthLayout,
  readings: [i16],
  from: Size,
  edit columns: List<Column>,
) {
  require layout.grid == 1, columns.size < layout.width
  proved require from == layout.edge(columns.size)
  proved require from + readings.size <= layout.to <= @size, follows(layout, columns, [])
  claim follows(layout, columns, old columns)
    and sweeps.has_no_room(layout, columns, from + readings.size)
  claim if readings == arrived(@positions[from..from + readings.size])
      and are_exact(old columns, @positions) {
    are_exact(columns, @positions)
  }

  made = columns.size
  columns.reserve_exact(layout.width - made)
  sweeps.over_readings(readings, from, layout, edit columns)
  prove every i in made..columns.size {
    if readings == arrived(@positions[from..from + readings.size]) {
      is_exact(columns[i], @positions)
    }
  } by {
    swept_piece_is_exact(columns[i], readings, from, @positions)
  }
}

// This is a fast path. Calling `look_up_column` for each column, as a wide view by step does, would
// give the same answer, but here the columns meet at the edges of one level's buckets, and a sweep
// of that level is several times as fast. Only the first column, the last few, and any that the
// level hasn't caught up with have their extents looked up.
//
// The sweep finds the boundaries as it goes, so what's missing is marked afterward. Counting that
// first would find them twice, and made a view with dropouts up to a quarter slower.
fn Pyramid.wide_by_width<E>(
  self,
  layout: WidthLayout,
  read: fn(Size, Size) -> List<i16> fails E,
) -> List<Column> fails ViewError | E {
  require layout.grid > 1
  proved require layout.to <= @size
  claim fails_with_its_reads(fails)
  claim if succeeds and reads_were_true(@positions) { are_exact(result, @positions) }
  claim if reads_back(read, @positions) { succeeds and are_exact(result, @positions) }

  claim if succeeds { is_laid_out(result, layout) }

  // It reads only at the two ends of its range.
  claim read_exactly.calls.size <= 2 + dropouts_starting(@positions, layout.from, layout.to)
  claim before read_exactly(a, b, _) {
    layout.from <= a < b <= layout.to and is_ragged_end(a, b, layout.from, layout.to, @size)
  }

  var columns = List<Column>()
  columns.reserve_exact(layout.width)
  while columns.size < layout.width {
    invariant follows(layout, columns, []) and read_exactly never failed
    invariant if reads_were_true(@positions) { are_unmarked(columns, @positions) }
    invariant if reads_back(read, @positions) { are_unmarked(columns, @positions) }

    // Only the first column and the last read anything.
    invariant read_exactly.calls.size
      <= if columns.size == 0 {
        0
      } else if columns.size < layout.width {
        1 + dropouts_starting(@positions, layout.from, layout.edge(1))
      } else {
        2 + dropouts_starting(@positions, layout.from, layout.to)
      }

    proof {
      layout.edges_rise(columns.size)
      @dropouts_around_column(layout, columns.size)
      layout.inner_edges_split_no_bucket(columns.size)
      layout.inner_edges_split_no_bucket(columns.size + 1)
    }

    span = layout.column(columns.size)
    extent = @look_up_extent(span, read)
    columns.push(Column { from: span.from, to: span.to, extent })
    if columns.size == 1
        and layout.width > 1
        and @levels.with_bucket_size(layout.grid) is some(level) {
      sweeps.over_buckets(level, layout, edit columns)
      prove every i in 1..columns.size { views.is_unmarked(columns[i], @positions) } by {
        @swept_column_has_its_extent(columns[i], level, layout.grid)
      }
    }
  }

  @mark_missing(layout, edit columns)
  columns
}

// Gives swept columns their missing counts, and takes the extent from any in which nothing arrived.
fn Pyramid.mark_missing(self, layout: WidthLayout, edit columns: [Column]) {
  proved require layout.grid > 1, is_laid_out(columns, layout), layout.to <= @size
  claim is_laid_out(columns, layout)
  claim if are_unmarked(old columns, @positions) { are_exact(columns, @positions) }

  proof layout_covers_its_range(layout, columns)
  proof @columns_share_the_missing(layout, columns)
  if @count_arrived(layout.from, layout.to) == layout.to - layout.from { return }

  missing = @count_missing_in_each(layout.from, columns.map(column => column.to))
  prove every j in 0..columns.size {
    missing[j] == missing_in(@positions, columns[j].from, columns[j].to)
  }

  for i, edit column in columns {
    invariant every j in 0..columns.size {
      if j < i { @is_marked(columns[j], (old columns)[j]) } else { columns[j] == (old columns)[j] }
    }

    column.missing = missing[i]
    if column.missing == column.to - column.from { column.extent = none }
  }
}
