// Steps through a layout's evenly spaced boundaries without dividing, as in drawing a line.

import ./layout { Layout }

// A walk is at `at + remainder / width`, and moves by `step + extra / width`.
pub type Walk {
  pub readonly at: Size,
  remainder: Int,
  pub readonly step: Size,
  extra: Int,
  width: Int,
  pub readonly layout: ProofOnly<Layout>,
  // Which of the layout's boundaries it has reached.
  pub readonly index: ProofOnly<Int>,
} where 0 <= remainder < width and 0 <= extra < width
  claim 0 <= @index <= @width and @width == @layout.width
  claim @step == @layout.step() and @at == @layout.even_boundary(@index)
  claim @layout.from <= @at <= @layout.to and (@at == @layout.to) == (@index == @width)
  claim is_share(@layout, 1, @step, @extra)
    and is_share(@layout, @index, @at - @layout.from, @remainder)

// `count` even columns have `whole + part / width` readings.
spec fn is_share(layout: Layout, count: Int, whole: Int, part: Int) -> Bool {
  opaque

  whole * layout.width + part == (layout.to - layout.from) * count
}

// Returns a walk that's where even spacing would start a column.
pub fn Walk.new(layout: Layout, index: Int) -> Walk {
  require 0 <= index < layout.width
  claim result.at == layout.even_boundary(index)
  claim result.layout == layout and result.index == index

  (size, width) = (layout.to - layout.from, layout.width)
  (step, extra) = (size / width, size % width)
  carried = extra.mul_div(index, width, :floor) else never
  remainder = Int(i128(extra) * index - i128(carried) * width)
  Walk {
    at: layout.from + step * index + carried,
    remainder,
    step,
    extra,
    width,
    layout: proof_only(layout),
    index: proof_only(index),
  }
}

// Moves to the next boundary, and returns it.
pub inline fn Walk.next(edit self) -> Size {
  proved require @index < @layout.width
  claim result == @at and old @at + @step <= @at <= old @at + @step + 1
  claim @layout == old @layout and @index == old @index + 1

  proof @layout.even_boundaries_step(@index)
  over = @remainder - (@width - @extra)
  @at += @step + Int(over >= 0)
  @remainder = if over >= 0 { over } else { @remainder + @extra }
  @index = proof_only(@index + 1)
  @at
}
