part of dropouts

// Just the first `started` dropouts start before the position.
spec fn have_started(runs: [Dropout], started: Int, position: Int) -> Bool {
  is_narrowed(runs, started, 0, position)
}

// At least `started` of them do, and at most `left` more.
spec fn is_narrowed(runs: [Dropout], started: Int, left: Int, position: Int) -> Bool {
  0 <= started <= started + left <= runs.size
    and (started == 0 or runs[started - 1].from < position)
    and (started + left == runs.size or position <= runs[started + left].from)
}

// The last dropout to have started gives the same total as counting would.
proof fn Dropouts.total_from_last(self, position: Int, started: Int) {
  require position >= 0, have_started(@runs, started, position)
  claim @total(position)
    == if started == 0 {
      0
    } else {
      @runs[started - 1].missing_before
        + min(position, @runs[started - 1].to)
        - @runs[started - 1].from
    }

  decreases position

  if position > 0 {
    if started > 0 and @runs[started - 1].from == position - 1 {
      @total_from_last(position - 1, started - 1)
    } else {
      @total_from_last(position - 1, started)
    }
  }
}

pub proof fn Dropouts.total_rises(self, from: Int, to: Int) {
  require 0 <= from <= to
  claim 0 <= @total(to) - @total(from) <= to - from
  decreases to - from

  if from < to { @total_rises(from, to - 1) }
}

pub proof fn Dropouts.total_is_exact(self, positions: [i16?], from: Int, to: Int) {
  require @describe(positions), 0 <= from <= to <= positions.size
  claim @total(to) - @total(from) == arrivals.missing_in(positions, from, to)
  decreases to - from

  if from < to { @total_is_exact(positions, from, to - 1) }
}
