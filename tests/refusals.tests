// Which requests are refused, and with what error. test/limits.sh tries the limits at full size.
import ../spikes { BadCount, Pyramid, TooManyMissing, ViewError }
import ./helpers { pyramid_of, pyramid_of_positions, two_dropouts, unplugged, zeros }

// A bad request is refused, and an empty range is not.

test "an empty range has no columns" {
  expect Pyramid.new().columns(0, 0, 80, zeros) == []
  expect pyramid_of([1, 2]).columns(2, 2, 80, zeros) == []
}

test "a bad range or width is refused" {
  pyramid = pyramid_of(zeros(0, 10))
  for (from, to) in [(-1, 5), (0, 11), (6, 5), (11, 11), (Int.min_value(), Int.max_value())] {
    expect pyramid.columns(from, to, 4, zeros) fails ViewError.bad_range(from, to, 10)
  }

  expect pyramid.columns(0, 10, 0, zeros) fails ViewError.bad_width(0)
  expect pyramid.columns(0, 10, -3, zeros) fails ViewError.bad_width(-3)
}

test "an empty range has no steps, and a bad range is refused before a bad step" {
  pyramid = pyramid_of_positions(two_dropouts)
  expect pyramid.columns_by_step(4, 4, 2, unplugged) == []
  expect pyramid.columns_by_step(5, 5, 2, unplugged) == []
  expect Pyramid.new().columns_by_step(0, 0, 1, unplugged) == []
  for (from, to, step) in [(0, 12, 0), (0, 12, -4), (4, 4, 0), (0, 12, Int.min_value())] {
    expect pyramid.columns_by_step(from, to, step, zeros) fails ViewError.bad_step(step)
  }

  for (from, to, step) in [(0, 16, 4), (8, 4, 4), (0, 16, 0), (-4, 4, 4)] {
    expect pyramid.columns_by_step(from, to, step, zeros) fails ViewError.bad_range(from, to, 12)
  }
}

test "a new pyramid has nothing missing, and refuses a bad range before a bad width" {
  pyramid = Pyramid.new()
  expect pyramid.count_missing(0, 0) == 0 and pyramid.dropouts(0, 0) == []
  expect pyramid.columns(0, 0, 0, unplugged) fails ViewError.bad_width(0)
  expect pyramid.columns(0, 1, 0, unplugged) fails ViewError.bad_range(0, 1, 0)
}

// No view has more than ten million columns.

// No read is needed to refuse a view, so these use one that always fails.
test "a width of more than ten million is refused" {
  pyramid = pyramid_of([5, 900, -3])
  for width in [10_000_001, 100_000_000_000, Int.max_value()] {
    expect pyramid.columns(0, 3, width, unplugged) fails ViewError.too_many_columns(width)
  }
}

test "a range that touches more than ten million steps is refused" {
  var pyramid = pyramid_of([4, 4])
  pyramid.add_missing(20_000_000)

  // The second is only as long as ten million steps, but both of its ends cut one.
  for (from, to, step) in [(0, 10_000_001, 1), (1, 20_000_001, 2)] {
    expect pyramid.columns_by_step(from, to, step, unplugged) fails ViewError.too_many_columns(
      10_000_001
    )
  }
}

test "the other refusals come before too many columns, and an empty range has none at any width" {
  var pyramid = pyramid_of([5, 900, -3])
  expect pyramid.columns(2, 2, 100_000_000_000, unplugged) == []
  expect pyramid.columns(0, 4, 100_000_000_000, unplugged) fails ViewError.bad_range(0, 4, 3)

  pyramid.add_missing(20_000_000)
  size = pyramid.size
  expect pyramid.columns_by_step(0, size, 0, unplugged) fails ViewError.bad_step(0)
  expect pyramid.columns_by_step(-1, size, 1, unplugged) fails ViewError.bad_range(-1, size, size)
}

// The errors have texts that a caller can show.

test "each error says what was wrong" {
  expect "{ViewError.bad_range(5, 20, 10)}" == "5..20 isn't a range of the 10 readings"
  expect "{ViewError.bad_width(0)}" == "a view needs at least 1 column, and was given 0"
  expect "{ViewError.bad_step(-4)}" == "a view needs a step of at least 1, and was given -4"
  expect "{ViewError.too_many_columns(10_000_001)}"
    == "too many columns: a view can have at most 10000000, and this would have 10000001"
  expect "{ViewError.wrong_count(8, 7)}" == "asked to read back 8 readings, but got 7"
  expect "{BadCount { count: -1 }}"
    == "a count of missing readings has to be from 0 to 10000000000, and was -1"
  expect "{TooManyMissing { count: 6 }}"
    == "6 more missing would make the total too large: the limit is 100000000000"
}
