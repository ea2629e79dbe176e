fn columns(from: Size, to: Size, step: Int) -> List<(Size, Size)> {
  steps = Steps.new(from, to, step)
  List.filled_by(steps.count(), index => steps.column(index)).map(span => (span.from, span.to))
}

test "columns meet at the multiples of the step" {
  expect columns(6, 15, 3) == [(6, 9), (9, 12), (12, 15)]
  expect columns(7, 9, 1) == [(7, 8), (8, 9)]
}

test "the first and last columns are cut to the range" {
  expect columns(3, 9, 4) == [(3, 4), (4, 8), (8, 9)]
  expect columns(5, 7, 4) == [(5, 7)]
  expect columns(99, 101, 100) == [(99, 100), (100, 101)]
}

test "the largest range and step don't overflow" {
  end = 1 << 56
  expect columns(5, end, Int.max_value()) == [(5, end)]
  expect columns(5, end, end - 1) == [(5, end - 1), (end - 1, end)]
  expect Steps.new(0, end, 1).column(end - 1) == Span { from: end - 1, to: end }
}
