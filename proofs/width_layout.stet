// The arithmetic behind the claims about a WidthLayout, here and in the code that follows one.

part of width_layout

proof fn leaves_room_at_the_ends(layout: WidthLayout, index: Int) {
  require 0 < index < layout.width

  (even, room) = (layout.even_boundary(index), if layout.grid == 1 { 0 } else { layout.grid })
  claim layout.from + room <= even < layout.to - room
}

proof fn even_columns_are_wide_enough(layout: WidthLayout, index: Int) {
  require 0 <= index < layout.width

  size = layout.even_boundary(index + 1) - layout.even_boundary(index)
  claim size >= 0
  claim if layout.to - layout.from >= layout.width { size >= 1 }
  claim if layout.grid > 1 { size >= min_buckets_per_column * layout.grid }
}

pub proof fn WidthLayout.even_boundaries_step(self, index: Int) {
  require 0 <= index < @width

  (from, to) = (@even_boundary(index), @even_boundary(index + 1))
  claim @from <= from < @to and to <= @to
  claim @per_column() <= to - from <= @per_column() + 1
}

pub proof fn WidthLayout.edges_rise(self, index: Int) {
  require 0 <= index < @width, @per_column() > 0
  claim @from <= @edge(index) < @edge(index + 1) <= @to
  claim if @grid > 1 { @edge(index + 1) - @edge(index) >= @grid }

  even_columns_are_wide_enough(self, index)
}

pub proof fn WidthLayout.edges_are_in_order(self, first: Int, last: Int) {
  require 0 <= first <= last <= @width
  claim @from <= @edge(first) <= @edge(last) <= @to
  decreases last

  if last > 0 {
    @edges_are_in_order(min(first, last - 1), last - 1)
    @even_boundaries_step(last - 1)
    if @per_column() > 0 { @edges_rise(last - 1) }
  }
}

// The spans that `columns_up_to` finds lie between the first's start and the last's end, and the
// next column starts there.
pub proof fn WidthLayout.spans_are_in_order(self, spans: [Span], first: Int, end: Int) {
  next = first + spans.size

  require first >= 0, spans.size > 0, @lays_out(spans, first), @grid == 1
  require spans[spans.size - 1].to <= end,
    next == @width or max(@edge(next + 1), @edge(next) + 1) > end

  claim every i in 0..spans.size {
    @edge(first) <= spans[i].from < spans[i].to <= spans[spans.size - 1].to
  } by {
    @edges_are_in_order(first, first + i)
  }

  claim if next < @width { @edge(next) == spans[spans.size - 1].to } by {
    @even_boundaries_step(next)
  }
}

pub proof fn WidthLayout.inner_edges_split_no_bucket(self, index: Int) {
  claim if @grid > 1 and 0 < index < @width { @edge(index) % extents.bucket_size == 0 }
}

// A column that's at neither end of the range covers whole buckets, about its even share.
pub proof fn WidthLayout.covers_whole_buckets(self, index: Int, count: Int, limit: Int) {
  require 0 < index < @width - 1

  (first, end) = (@edge(index) / @grid, @edge(index + 1) / @grid)
  claim @edge(index) == first * @grid and @edge(index + 1) == end * @grid and 0 <= first <= end
  claim if @per_column() < count * @grid { end - first <= count } else { end - first >= count }
  claim if @even_boundary(index + 1) <= limit * @grid { end <= limit }

  @even_boundaries_step(index)
}
