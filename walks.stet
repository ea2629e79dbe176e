// Goes through a WidthLayout's evenly spaced boundaries without dividing, as in drawing a line.

import ./width_layout { WidthLayout }

// A walk is at `at + remainder / width`, and moves by `per_column + extra / width`.
pub type Walk {
  pub readonly at: Size,
  remainder: Int,
  pub readonly per_column: Size,
  extra: Int,
  width: Int,
  pub readonly layout: ProofOnly<WidthLayout>,
  // Which of the layout's boundaries it has reached.
  pub readonly index: ProofOnly<Int>,
} where 0 <= remainder < width and 0 <= extra < width
  claim 0 <= @index <= @width and @width == @layout.width
  claim @per_column == @layout.per_column() and @at == @layout.even_boundary(@index)
  claim @layout.from <= @at <= @layout.to and (@at == @layout.to) == (@index == @width)
  claim is_share(@layout, 1, @per_column, @extra)
    and is_share(@layout, @index, @at - @layout.from, @remainder)

// `count` even columns have `whole + part / width` positions.
spec fn is_share(layout: WidthLayout, count: Int, whole: Int, part: Int) -> Bool {
  opaque

  whole * layout.width + part == (layout.to - layout.from) * count
}

// Returns a walk that's where even spacing would start a column.
pub fn Walk.new(layout: WidthLayout, index: Int) -> Walk {
  require 0 <= index < layout.width
  claim result.at == layout.even_boundary(index)
  claim result.layout == layout and result.index == index

  (size, width) = (layout.to - layout.from, layout.width)
  (per_column, extra) = (size / width, size % width)
  carried = extra.mul_div(index, width, :floor) else never
  remainder = Int(i128(extra) * index - i128(carried) * width)
  Walk {
    at: layout.from + per_column * index + carried,
    remainder,
    per_column,
    extra,
    width,
    layout: proof_only(layout),
    index: proof_only(index),
  }
}

// Moves to the next boundary, and returns it.
pub inline fn Walk.next(edit self) -> Size {
  proved require @index < @layout.width
  claim result == @at and old @at + @per_column <= @at <= old @at + @per_column + 1
  claim @layout == old @layout and @index == old @index + 1

  proof @layout.even_boundaries_step(@index)
  over = @remainder - (@width - @extra)
  @at += @per_column + Int(over >= 0)
  @remainder = if over >= 0 { over } else { @remainder + @extra }
  @index = proof_only(@index + 1)
  @at
}
