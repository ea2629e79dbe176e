fn columns(from: Size, to: Size, width: Int) -> List<(Size, Size)> {
  layout = WidthLayout.new(from, to, width)
  List.filled_by(width, index => layout.column(index)).map(span => (span.from, span.to))
}

test "narrow columns are as even as whole positions allow" {
  expect columns(10, 20, 3) == [(10, 13), (13, 16), (16, 20)]
}

test "columns share positions if there are too few" {
  expect columns(7, 9, 5) == [(7, 8), (7, 8), (7, 8), (8, 9), (8, 9)]
}

test "wide columns meet at the nearest edge of a bucket, but the range's own ends stay put" {
  expect columns(100, 4000, 3) == [(100, 1280), (1280, 2816), (2816, 4000)]
}

test "the grid is the largest bucket that fits in a column four times" {
  for (per_column, grid) in [(1, 1), (1023, 1), (1024, 256), (16_383, 256), (16_384, 4096)] {
    expect WidthLayout.new(5, 5 + 10 * per_column, 10).grid == grid
  }
}

test "the largest range and width don't overflow" {
  layout = WidthLayout.new(0, 1 << 56, Int.max_value())
  expect layout.column(Int.max_value() - 1) == Span { from: (1 << 56) - 1, to: 1 << 56 }
  expect columns(0, 1 << 56, 2) == [(0, 1 << 55), (1 << 55, 1 << 56)]
}
