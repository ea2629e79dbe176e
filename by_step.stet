// Makes the columns of a view by step, once `Pyramid.columns_by_step` has checked the request.

part of spikes

// Scans the raw readings, in pieces of as many columns as fit in one read.
fn Pyramid.close_by_step<E>(
  self,
  steps: Steps,
  read: fn(Size, Size) -> List<i16> fails E,
) -> List<Column> fails ViewError | E {
  spec most_reads = 1
    + (steps.to - steps.from) / (max_read - 2 * min_wide_column)
    + dropouts_starting(@positions, steps.from, steps.to)

  require steps.step < min_wide_column
  proved require steps.to <= @size
  claim fails_with_its_reads(fails)
  claim if succeeds and reads_were_true(@positions) { are_exact(result, @positions) }
  claim if reads_back(read, @positions) { succeeds and are_exact(result, @positions) }

  claim if succeeds { are_steps(result, steps, steps.count()) }

  // It reads its whole range, in large pieces.
  claim before read_exactly(a, b, _) { steps.from <= a < b <= steps.to and b - a <= max_read }
  claim read_exactly.calls.size <= most_reads
  claim terminates

  proof @dropouts_around_steps(steps, 0, steps.count())
  var columns = List<Column>()
  columns.reserve_exact(steps.count())
  while columns.size < steps.count() {
    // The columns so far are right.
    invariant columns.size <= steps.count() and are_steps(columns, steps, columns.size)
    invariant read_exactly never failed
    invariant if reads_were_true(@positions) { are_exact(columns, @positions) }
    invariant if reads_back(read, @positions) { are_exact(columns, @positions) }

    // Each piece but the last is within two steps of `max_read`.
    invariant read_exactly.calls.size <= most_reads
    invariant columns.size == steps.count()
      or (
        read_exactly.calls.size
          - dropouts_starting(@positions, steps.from, steps.edge(columns.size))
      ) * (max_read - 2 * min_wide_column) <= steps.edge(columns.size) - steps.from
    decreases steps.count() - columns.size

    end = min(columns.size + max_read / steps.step, steps.count())
    proof @dropouts_around_steps(steps, columns.size, end)
    proof piece_nearly_fills_a_read(steps, columns.size, end)
    spans = steps.columns(columns.size, end)
    piece = Span { from: spans[0].from, to: end_of(spans) }
    columns.extend(@scan_columns(spans, @read_arrived(piece.from, piece.to, read), piece))
  }

  columns
}

// Takes each column from the levels, and reads back only the buckets that its ends split.
fn Pyramid.wide_by_step<E>(
  self,
  steps: Steps,
  read: fn(Size, Size) -> List<i16> fails E,
) -> List<Column> fails ViewError | E {
  proved require steps.to <= @size
  claim fails_with_its_reads(fails)
  claim if succeeds and reads_were_true(@positions) { are_exact(result, @positions) }
  claim if reads_back(read, @positions) { succeeds and are_exact(result, @positions) }

  claim if succeeds { are_steps(result, steps, steps.count()) }

  // It reads less than a bucket at each end of each column.
  claim before read_exactly(a, b, _) { steps.from <= a < b <= steps.to and b - a < bucket_size }
  claim read_exactly.calls.size
    <= 2 * steps.count() + dropouts_starting(@positions, steps.from, steps.to)

  proof @dropouts_around_steps(steps, 0, steps.count())

  // Counting first brings the dropouts near each boundary into the cache, where the reads need
  // them.
  spans = steps.columns(0, steps.count())
  missing = @count_missing_in_each(steps.from, spans.map(span => span.to))
  var columns = List<Column>()
  columns.reserve_exact(spans.size)
  for i, span in spans {
    // The columns so far are right.
    invariant are_steps(columns, steps, i) and read_exactly never failed
    invariant if reads_were_true(@positions) { are_exact(columns, @positions) }
    invariant if reads_back(read, @positions) { are_exact(columns, @positions) }

    // Each has read only at its two ends.
    invariant read_exactly.calls.size
      <= 2 * i + dropouts_starting(@positions, steps.from, steps.edge(i))

    proof @dropouts_around_steps(steps, i, i + 1)
    columns.push(@look_up_column(span, missing[i], read))
  }

  columns
}
