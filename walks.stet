// Steps through a layout's evenly spaced boundaries without dividing, as in drawing a line.

import ./layout { Layout }

// A walk is at `at + remainder / width`, and moves by `step + extra / width`.
pub type Walk {
  pub readonly at: Size,
  remainder: Int,
  pub readonly step: Size,
  extra: Int,
  width: Int,
} where 0 <= remainder < width and 0 <= extra < width

// Returns a walk that's where even spacing would start a column.
pub fn Walk.new(layout: Layout, index: Int) -> Walk {
  require 0 <= index < layout.width
  claim result.at == layout.even_boundary(index)

  (size, width) = (layout.to - layout.from, layout.width)
  (step, extra) = (size / width, size % width)
  carried = extra.mul_div(index, width, :floor) else never
  remainder = Int(i128(extra) * index - i128(carried) * width)
  Walk { at: layout.from + step * index + carried, remainder, step, extra, width }
}

// Moves to the next boundary, and returns it.
pub inline fn Walk.next(edit self) -> Size {
  claim result == @at and @at >= old @at + @step

  over = @remainder - (@width - @extra)
  @at += @step + Int(over >= 0)
  @remainder = if over >= 0 { over } else { @remainder + @extra }
  @at
}
