// Decides which positions each column of a view by width covers.

must not panic

import ./extents
import ./spans { Span, min_buckets_per_column, min_wide_column }

part proofs/width_layout

// The positions from..to, spread over `width` columns. Each boundary between two columns is a
// multiple of `grid`, which is the size of a bucket, or 1 if the view is close.
pub type WidthLayout {
  pub readonly from: Size,
  pub readonly to: Size,
  pub readonly width: Int,
  pub readonly grid: Size,
} where from < to and width >= 1 and grid.is_power_of_two()
  claim @grid == 1 or min_buckets_per_column * @grid * @width <= @to - @from
  claim @grid == 1 or @grid % extents.bucket_size == 0
  claim @grid > 1 or @per_column() < min_wide_column

// Uses the largest buckets that suit the columns, so that each column has only a few to look at.
pub fn WidthLayout.new(from: Size, to: Size, width: Int) -> WidthLayout {
  require from < to, width >= 1
  claim result.from == from and result.to == to and result.width == width
  claim (result.grid == 1) == (to - from < min_wide_column * width)

  largest_grid = (to - from) / width / min_buckets_per_column
  var grid: Size = 1, next = extents.bucket_size
  while next <= largest_grid {
    grid = next
    next *= extents.fan_out
  }

  WidthLayout { from, to, width, grid }
}

// Returns the positions that a column covers.
pub fn WidthLayout.column(self, index: Int) -> Span {
  require 0 <= index < @width
  claim @from <= result.from < result.to <= @to
  claim if index == 0 { result.from == @from }
  claim if index == @width - 1 { result.to == @to }
  claim result.from == @edge(index) and result.to == max(@edge(index + 1), result.from + 1)

  // If there are more columns than positions, two boundaries can be equal. The column between them
  // shows the position that it lies on.
  start = @boundary(index)
  Span { from: start, to: max(@boundary(index + 1), start + 1) }
}

// Returns what each column covers, from the one at `first` to the last that ends by `end`.
pub fn WidthLayout.columns_up_to(self, first: Size, end: Size) -> List<Span> {
  require first < @width
  claim @lays_out(result, first) and every span in result { span.to <= end }
  claim first + result.size == @width
    or max(@edge(first + result.size + 1), @edge(first + result.size) + 1) > end

  var spans = List<Span>()
  for index in first..@width {
    invariant first + spans.size == index and @lays_out(spans, first)
    invariant every made in spans { made.to <= end }

    span = @column(index)
    if span.to > end { break }
    spans.push(span)
  }

  spans
}

// The spans are those of the columns from the one at `first` on.
pub spec fn WidthLayout.lays_out(self, spans: [Span], first: Int) -> Bool {
  first + spans.size <= @width and every i in 0..spans.size {
    spans[i].from == @edge(first + i)
      and spans[i].to == max(@edge(first + i + 1), spans[i].from + 1)
  }
}

fn WidthLayout.boundary(self, index: Int) -> Size {
  require 0 <= index <= @width
  claim result == @edge(index)
  claim -@grid < 2 * (result - @even_boundary(index)) <= @grid
  claim if index == 0 { result == @from }
  claim if index == @width { result == @to } else { @from <= result < @to }

  even = @from + ((@to - @from).mul_div(index, @width, :floor) else never)
  prove even == @even_boundary(index)
  if index == 0 or index == @width { return even }

  proof leaves_room_at_the_ends(self, index)
  (even + @grid / 2).round_down(@grid)
}

// Where even spacing would put a boundary, rounded down to a whole position.
pub spec fn WidthLayout.even_boundary(self, index: Int) -> Int {
  opaque

  @from + (@to - @from) * index / @width
}

// Even spacing gives each column this many positions, or one more.
pub spec fn WidthLayout.per_column(self) -> Int {
  opaque

  (@to - @from) / @width
}

// The rule for boundaries: the range's own two ends, and otherwise the nearest multiple of the
// grid.
pub spec fn WidthLayout.edge(self, index: Int) -> Int {
  even = @even_boundary(index)
  if index == 0 or index == @width { even } else { nearest_multiple(even, @grid) }
}

pub spec fn nearest_multiple(at: Int, grid: Int) -> Int {
  opaque

  require grid > 0
  claim if grid == 1 { result == at }

  (at + grid / 2) / grid * grid
}

// Columns go forward and leave no gap. They only overlap if they outnumber the positions.
pub proof fn WidthLayout.neighbors_meet(self, index: Int) {
  require 0 <= index < @width - 1

  (left, right) = (@column(index), @column(index + 1))
  claim left.from <= right.from <= left.to
  claim if @to - @from >= @width { right.from == left.to }

  even_columns_are_wide_enough(self, index)
}

// A column starts within an eighth of a column of where even spacing would start it.
pub proof fn columns_are_nearly_even(layout: WidthLayout, index: Int) {
  require 0 <= index < layout.width

  size = layout.to - layout.from
  error = layout.column(index).from - layout.even_boundary(index)
  claim -size <= 8 * layout.width * error <= size

  prove -layout.grid < 2 * error <= layout.grid
}
