// Makes columns for views of either kind. A close view scans its readings, and a wide one looks
// its columns up in the levels.

part of spikes

// Makes a column for each span, from the readings that arrived in a piece that has them all.
fn Pyramid.scan_columns(self, spans: [Span], readings: [i16], piece: Span) -> List<Column> {
  proved require piece.from <= piece.to <= @size
  proved require every span in spans { piece.from <= span.from <= span.to <= piece.to }
  proved require readings.size == arrived(@positions[piece.from..piece.to]).size
  claim result.size == spans.size
  claim every i in 0..spans.size {
    result[i].from == spans[i].from and result[i].to == spans[i].to
  }

  claim if readings == arrived(@positions[piece.from..piece.to]) { are_exact(result, @positions) }

  var columns = List<Column>()
  for index, span in spans {
    invariant columns.size == index

    Span { from, to } = span
    proof arrivals.readings_within(@positions, piece.from, from, to, piece.to)
    own = readings[@count_arrived(piece.from, from)..@count_arrived(piece.from, to)]
    extent = if own.is_empty() { none } else { some(extents.of_readings(own)) }
    columns.push(Column { from, to, extent, missing: to - from - own.size })
  }

  columns
}

fn end_of(spans: [Span]) -> Size {
  proved require spans.size > 0

  spans[spans.size - 1].to
}

fn Pyramid.count_arrived(self, from: Size, to: Size) -> Size {
  proved require from <= to <= @size
  claim result == arrived(@positions[from..to]).size

  proof @all_dropouts.total_is_exact(@positions, from, to)
  to - from - @all_dropouts.count(from, to)
}

// Returns how many positions are missing from each column of a wide view, which the levels don't
// know. The first column starts at `from`, and each other one where the one before it ends.
inline fn Pyramid.count_missing_in_each(self, from: Size, ends: [Size]) -> List<Size> {
  proved require every i in 0..ends.size { start_of(from, ends, i) <= ends[i] <= @size }
  claim result.size == ends.size
  claim every i in 0..ends.size {
    result[i] == missing_in(@positions, start_of(from, ends, i), ends[i])
  } by {
    // The dropouts' totals agree with a count of the positions.
    @all_dropouts.total_is_exact(@positions, start_of(from, ends, i), ends[i])
  }

  @all_dropouts.count_each(from, ends)
}

// Returns the column for a span of any size, of whose positions `missing` are missing.
fn Pyramid.look_up_column<E>(
  self,
  span: Span,
  missing: Size,
  read: fn(Size, Size) -> List<i16> fails E,
) -> Column fails ViewError | E {
  proved require span.from < span.to <= @size, missing == missing_in(@positions, span.from, span.to)
  claim fails_with_its_reads(fails)
  claim if succeeds and reads_were_true(@positions) { is_exact(result, @positions) }
  claim if reads_back(read, @positions) { succeeds and is_exact(result, @positions) }

  claim if succeeds { result.from == span.from and result.to == span.to }

  // It reads less than a bucket at each end.
  claim before read_exactly(a, b, _) { span.from <= a < b <= span.to and b - a < bucket_size }
  claim read_exactly.calls.size <= 2 + dropouts_starting(@positions, span.from, span.to)

  Span { from, to } = span
  proof arrivals.dropouts_add_up(@positions, from, to)
  proof { unfold extent_in(@positions, from, to) }
  if missing == to - from { return Column { from, to, extent: none, missing } }

  extent = if to - from < bucket_size {
    extents.of_readings(@read_arrived(from, to, read))
  } else {
    @look_up_extent(span, read)
  }

  Column { from, to, extent, missing }
}

// Returns the extent of a column that's at least as wide as a bucket.
fn Pyramid.look_up_extent<E>(self, span: Span, read: fn(Size, Size) -> List<i16> fails E) -> Extent
    fails ViewError | E {
  spec ragged_ends = Int(span.from % bucket_size != 0) + Int(span.to % bucket_size != 0)

  proved require span.from + bucket_size <= span.to <= @size
  claim fails_with_its_reads(fails)
  claim if succeeds and reads_were_true(@positions) {
    result == extent_in(@positions, span.from, span.to)
  }

  claim if reads_back(read, @positions) {
    succeeds and result == extent_in(@positions, span.from, span.to)
  }

  // It reads only at an end that falls inside a bucket, and isn't the recording's.
  claim before read_exactly(a, b, _) {
    span.from <= a < b <= span.to
      and (b <= span.from.round_up(bucket_size)
        or (a >= span.to.round_down(bucket_size) and span.to < @size))
  }

  claim read_exactly.calls.size
    <= if ragged_ends == 0 {
      0
    } else {
      ragged_ends + dropouts_starting(@positions, span.from, span.to)
    }

  (from, to) = (span.from.round_up(bucket_size), span.to.round_down(bucket_size))
  proof {
    arrivals.run_has_its_readings(
      @levels.lowest(),
      @unfinished,
      @positions,
      from / bucket_size,
      to / bucket_size,
    )
    arrivals.extents_join(@positions, span.from, from, to)
    arrivals.extents_join(@positions, span.from, to, span.to)
    unfold extent_in(@positions, span.from, from)
    unfold extent_in(@positions, to, span.to)
    arrivals.all_are_missing(@positions, from, from)
    arrivals.all_are_missing(@positions, to, to)
    arrivals.dropouts_add_up(@positions, span.from, from)
    arrivals.dropouts_add_up(@positions, from, to)
    arrivals.dropouts_add_up(@positions, to, span.to)
  }

  var extent = @levels.extent(from / bucket_size, to / bucket_size)
  if span.from < from {
    extent = extent.join(extents.of_readings(@read_arrived(span.from, from, read)))
  }

  if span.to == @size { return extent.join(@unfinished) }
  if to < span.to {
    extent = extent.join(extents.of_readings(@read_arrived(to, span.to, read)))
  }

  extent
}
