// Keeps track of which positions are missing. Each question takes a binary search or two.

import ./arrivals
import ./spans { Span }

part proofs/dropouts

// The positions from..to are missing, and so are `missing_before` earlier ones.
type Dropout { from: Size, to: Size, missing_before: Size }

pub type Dropouts { runs: List<Dropout> }
  claim are_apart(@runs) and are_counted(@runs)

// The dropouts are in order, none is empty, and no two touch.
spec fn are_apart(runs: [Dropout]) -> Bool {
  every j in 0..runs.size {
    runs[j].missing_before <= runs[j].from < runs[j].to
      and every i in 0..j { runs[i].to < runs[j].from }
  }
}

spec fn are_counted(runs: [Dropout]) -> Bool {
  every i in 0..runs.size { runs[i].missing_before == missing_in_first(runs, i) }
}

// How many positions the first `count` dropouts have.
spec fn missing_in_first(runs: [Dropout], count: Int) -> Int {
  require 0 <= count <= runs.size

  if count == 0 { return 0 }
  last = runs[count - 1]
  last.missing_before + last.to - last.from
}

pub spec fn Dropouts.has(self, position: Int) -> Bool {
  opaque

  any i in 0..@runs.size { @runs[i].from <= position < @runs[i].to }
}

// Where the last dropout ends.
pub spec fn Dropouts.end(self) -> Int {
  if @runs.size == 0 { 0 } else { @runs[@runs.size - 1].to }
}

// How many of the positions before this one are missing.
pub spec fn Dropouts.total(self, position: Int) -> Int {
  opaque

  if position <= 0 { 0 } else { @total(position - 1) + Int(@has(position - 1)) }
}

// The dropouts have a recording's missing positions, and no others.
pub spec fn Dropouts.describe(self, positions: [i16?]) -> Bool {
  @end() <= positions.size and every at in 0..positions.size { @has(at) == (positions[at] is none) }
}

pub fn Dropouts.new() -> Dropouts {
  claim result.end() == 0

  Dropouts { runs: [] }
}

// Adds a dropout after all the others. If it touches the last, they become one.
pub fn Dropouts.add(edit self, from: Size, to: Size) {
  proved require @end() <= from < to
  claim @end() == to
  claim every position: Int {
    @has(position) == ((old self).has(position) or from <= position < to)
  }

  if @runs.last()?.to == from {
    @runs[@runs.size - 1].to = to
  } else {
    @runs.push(Dropout { from, to, missing_before: @count_all() })
  }
}

// Returns how many positions are missing in all, with no search.
pub fn Dropouts.count_all(self) -> Size {
  claim every position: Int {
    if position >= @end() { result == @total(position) }
  } by {
    @total_from_last(position, @runs.size)
  }

  @runs.last().map(last => last.missing_before + last.to - last.from) else 0
}

// Returns how many of the positions from..to are missing.
pub fn Dropouts.count(self, from: Size, to: Size) -> Size {
  require from <= to
  claim result == @total(to) - @total(from)

  @missing_before(to) - @missing_before(from)
}

fn Dropouts.missing_before(self, position: Size) -> Size {
  claim result == @total(position)

  @missing_up_to(position, @started_before(position))
}

// Like `count`, for ranges that follow one another from `from`, and have these ends.
pub fn Dropouts.count_each(self, from: Size, ends: [Size]) -> List<Size> {
  proved require every i in 0..ends.size { start_of(from, ends, i) <= ends[i] }
  claim result.size == ends.size
  claim every i in 0..ends.size {
    result[i] == @total(ends[i]) - @total(start_of(from, ends, i))
  }

  // Each count takes the place of the search that it came from.
  var counts = @started_before_each(ends), before = @missing_before(from)
  spec started = counts
  for i, end in ends {
    invariant counts.size == ends.size and before == @total(start_of(from, ends, i))

    // The earlier items are counts, and the rest are still what their searches found.
    invariant every j in 0..ends.size {
      counts[j]
        == if j < i { @total(ends[j]) - @total(start_of(from, ends, j)) } else { started[j] }
    }

    // No count is negative.
    proof @total_rises(start_of(from, ends, i), end)
    total = @missing_up_to(end, counts[i])
    (counts[i], before) = (total - before, total)
  }

  counts
}

pub spec fn start_of(from: Int, ends: [Size], index: Int) -> Int {
  require 0 <= index <= ends.size

  if index == 0 { from } else { ends[index - 1] }
}

// `started` is how many dropouts start before the position.
fn Dropouts.missing_up_to(self, position: Size, started: Size) -> Size {
  proved require have_started(@runs, started, position)
  claim result == @total(position)

  proof @total_from_last(position, started)
  if started == 0 { return 0 }

  last = @runs[started - 1]
  last.missing_before + min(position, last.to) - last.from
}

// Returns the dropouts in from..to, in order and cut to that range.
pub fn Dropouts.within(self, from: Size, to: Size) -> List<Span> {
  proved require from <= to
  claim arrivals.lie_apart(result, from, to)
  claim every at in from..to { @has(at) == arrivals.is_in_any(result, at) }

  if from == to { return [] }

  ended = @runs.partition_point(run => run.to <= from)
  @runs[ended..@started_before(to)].map(run => {
    Span { from: max(run.from, from), to: min(run.to, to) }
  })
}

fn Dropouts.started_before(self, position: Size) -> Size {
  claim have_started(@runs, result, position)

  @runs.partition_point(run => run.from < position)
}

// Like `started_before`, for many positions. Their searches go in step, so that their waits for
// memory overlap. That's several times as fast if the dropouts aren't in the cache.
fn Dropouts.started_before_each(self, positions: [Size]) -> List<Size> {
  claim result.size == positions.size
  claim every i in 0..positions.size { have_started(@runs, result[i], positions[i]) }

  // Each search has passed `started[i]` dropouts, and may pass up to `left` more.
  var started = List.filled(positions.size, Size(0)), left = @runs.size
  while left > 0 {
    invariant every j in 0..positions.size { is_narrowed(@runs, started[j], left, positions[j]) }
    decreases left

    half = left.ceil_div(2)
    for i, position in positions {
      // The searches before this one have taken this round's step.
      invariant every j in 0..positions.size {
        is_narrowed(@runs, started[j], if j < i { left - half } else { left }, positions[j])
      }

      started[i] += half * Int(@runs[started[i] + half - 1].from < position)
    }

    left -= half
  }

  started
}
