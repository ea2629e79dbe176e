test "a walk visits the even boundaries" (from: u32, size: u32, width: u8, first: u8) {
  layout = WidthLayout.new(from, Int(from) + size + 1, Int(width) + 1)
  var walk = Walk.new(layout, min(first, width))
  for index in Int(min(first, width))..layout.width {
    expect walk.at == from + (Int(size) + 1) * index / layout.width
    expect walk.next() == walk.at
  }

  expect walk.at == layout.to
}

test "a walk over the largest range and width doesn't overflow" {
  var walk = Walk.new(WidthLayout.new(0, 1 << 56, Int.max_value()), Int.max_value() - 2)
  expect walk.next() == (1 << 56) - 1
  expect walk.next() == 1 << 56
}
