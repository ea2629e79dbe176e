// Reads readings back from the caller. Only `read_exactly` calls the caller's `read`.
//
// Each helper that leads here begins with the same three claims, and then has those that are its
// own. The first is that it fails just when a read does. The other two are that its answer is
// exact, and they can't be joined: one covers any `read`, such as one from a file, but a caller's
// proof can only use the other, which asks about no calls.
//
// The public calls claim that no missing position is read. That covers their helpers, which don't
// have to repeat it.

part of spikes

// Returns the readings that arrived in from..to, with one read for each run of them.
fn Pyramid.read_arrived<E>(
  self,
  from: Size,
  to: Size,
  read: fn(Size, Size) -> List<i16> fails E,
) -> List<i16> fails ViewError | E {
  proved require from <= to <= @size
  claim fails_with_its_reads(fails)
  claim if succeeds and reads_were_true(@positions) { result == arrived(@positions[from..to]) }
  claim if reads_back(read, @positions) { succeeds and result == arrived(@positions[from..to]) }

  claim if succeeds { result.size == arrived(@positions[from..to]).size }

  // It reads around the dropouts, so each adds at most one read.
  claim before read_exactly(a, b, _) { from <= a < b <= to and all_arrived(@positions, a, b) }
  claim read_exactly.calls.size <= 1 + dropouts_starting(@positions, from, to)

  spans = @all_dropouts.within(from, to)
  prove arrivals.are_dropouts_of(spans, @positions, from, to)
  var readings = List<i16>(), at = from
  for i, dropout in spans {
    invariant at == arrivals.run_start(spans, from, i) and from <= at <= to
    invariant read_exactly never failed
    invariant read_exactly.calls.size <= dropouts_starting(@positions, from, at)
    invariant readings.size == arrived(@positions[from..at]).size
    invariant if reads_were_true(@positions) { readings == arrived(@positions[from..at]) }
    invariant if reads_back(read, @positions) { readings == arrived(@positions[from..at]) }

    proof {
      arrivals.run_arrived(spans, @positions, from, to, i)
      arrivals.dropout_is_skipped(spans, @positions, from, to, i)
      arrivals.dropouts_add_up(@positions, dropout.to, to)
    }

    if at < dropout.from { readings.append(read_exactly(at, dropout.from, read)) }
    at = dropout.to
  }

  proof arrivals.run_arrived(spans, @positions, from, to, spans.size)
  if at < to { readings.append(read_exactly(at, to, read)) }
  readings
}

fn read_exactly<E>(from: Size, to: Size, read: fn(Size, Size) -> List<i16> fails E) -> List<i16>
    fails ViewError | E {
  require from <= to
  claim if succeeds { result.size == to - from }
  claim if read(from, to) returns got {
    if got.size == to - from {
      succeeds and result == got
    } else {
      fails ViewError.wrong_count(to - from, got.size)
    }
  } else {
    fails
  }

  readings = read(from, to)
  if readings.size != to - from { fail ViewError.wrong_count(to - from, readings.size) }
  readings
}

spec fn fails_with_its_reads(has_failed: Bool) -> Bool {
  if has_failed { read_exactly failed _ } else { read_exactly never failed }
}

// Each call of `read` so far has returned the readings that it was asked for.
spec fn reads_were_true(positions: [i16?]) -> Bool {
  every read_exactly(from, to, _) returned got {
    from <= to <= positions.size and got == arrived(positions[from..to])
  }
}
