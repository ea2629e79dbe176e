// Decides which positions each column of a view by step covers.

must not panic

import ./spans { Span }

part proofs/steps

// The positions from..to, cut at each multiple of `step`.
pub type Steps { pub readonly from: Size, pub readonly to: Size, pub readonly step: Int }
  where from < to and step >= 1

pub fn Steps.new(from: Size, to: Size, step: Int) -> Steps {
  require from < to, step >= 1

  Steps { from, to, step }
}

// How many steps the range touches.
pub fn Steps.count(self) -> Size { (@to - 1) / @step - @from / @step + 1 }

// Returns the positions that a column covers, which are those of its step that are in the range.
pub fn Steps.column(self, index: Int) -> Span {
  require 0 <= index < @count()
  claim result.from == @edge(index) and result.to == @edge(index + 1)
  claim @from <= result.from < result.to <= @to

  start = (@from / @step + index) * @step
  Span { from: max(start, @from), to: start + min(@step, @to - start) }
}

// Returns what each of the columns first..end covers.
pub fn Steps.columns(self, first: Size, end: Size) -> List<Span> {
  require first <= end <= @count()
  claim result.size == end - first
  claim every i in 0..result.size {
    result[i].from == @edge(first + i) and result[i].to == @edge(first + i + 1)
  }

  claim every i in 0..result.size { @edge(first) <= result[i].from < result[i].to <= @edge(end) }

  List.filled_by(end - first, i => @column(first + i))
}

// The rule for boundaries: each multiple of the step in turn, kept within the range.
pub spec fn Steps.edge(self, index: Int) -> Int {
  opaque

  min(max((@from / @step + index) * @step, @from), @to)
}
