// The arithmetic behind the claims about a view by step.

part of steps

pub proof fn Steps.edges_rise(self, first: Int, last: Int) {
  require 0 <= first <= last <= @count()

  (from, to) = (@edge(first), @edge(last))
  claim @from <= from and to <= @to
  claim last - first <= to - from <= (last - first) * @step
  claim if first == 0 { from == @from }
  claim if last == @count() { to == @to } else { to - from > (last - first - 1) * @step }
}

// A whole step that's in the range is one of its columns.
pub proof fn Steps.whole_step_is_a_column(self, start: Int) {
  require @from <= start, start + @step <= @to, start / @step == (start + @step - 1) / @step

  index = start / @step - @from / @step
  claim 0 <= index < @count() and @edge(index) == start and @edge(index + 1) == start + @step
}
