// What a view by step shows.
import random
import ../plain
import ../spikes { Column, Pyramid }
import ./helpers {
  add_positions, blank, checked_steps, column, pyramid_of_positions, pyramid_with_two_dropouts,
  two_dropouts,
}

// The columns meet at the multiples of the step, and each matches a plain scan.

test "a view by step has a column for each step" {
  pyramid = pyramid_with_two_dropouts(each(false, true))
  expect checked_steps(pyramid, two_dropouts, 0, 12, 4)
    == [column(0, 4, 5, 900, 2), column(4, 8, -3, -3, 3), column(8, 12, 6, 7, 2)]
  expect checked_steps(pyramid, two_dropouts, 6, 9, 1)
    == [blank(6, 7), column(7, 8, -3, -3, 0), column(8, 9, 7, 7, 0)]
  for step in [12, 13, Int.max_value()] {
    expect checked_steps(pyramid, two_dropouts, 0, 12, step) == [column(0, 12, -3, 900, 7)]
  }
}

test "a step that's partly in view shows nothing from outside the range" {
  expect checked_steps(pyramid_of_positions(two_dropouts), two_dropouts, 2, 9, 4)
    == [blank(2, 4), column(4, 8, -3, -3, 3), column(8, 9, 7, 7, 0)]
}

// The readings rise steadily, so a column that's off by one reading gets another answer.
test "steps and ranges on either side of a bucket's edge match a plain scan" {
  positions = List.filled_by(each(10_240, 10_241, 10_495), i => some(i16(i)))
  pyramid = pyramid_of_positions(positions)
  for step in [255, 256, 257, 1023, 1024, 1025, 5000, Int.max_value()] {
    for from in [0, 1, 768, 769, 770, 1024, 4999] {
      for to in [5001, 5120, 5121, 5376, positions.size - 1, positions.size] {
        _ = checked_steps(pyramid, positions, from, to, step)
      }
    }
  }
}

// A whole step holds still.

test "a pan can change a column that's cut to the range, but not a whole step" {
  pyramid = pyramid_of_positions(two_dropouts)
  whole = column(4, 8, -3, -3, 3)
  expect checked_steps(pyramid, two_dropouts, 1, 10, 4)[..2] == [column(1, 4, 900, 900, 2), whole]
  expect checked_steps(pyramid, two_dropouts, 0, 9, 4)[..2] == [column(0, 4, 5, 900, 2), whole]
}

test "panning leaves the steps in view as they were" {
  var positions = List.filled(1_000_000, some(i16(10)))
  positions[499_999] = 900
  positions[500_000] = -700
  for at in 501_500..503_000 { positions[at] = none }
  pyramid = pyramid_of_positions(positions)
  seconds: List<Column> = [
    column(498_000, 499_000, 10, 10, 0),
    column(499_000, 500_000, 10, 900, 0),
    column(500_000, 501_000, -700, 10, 0),
    column(501_000, 502_000, 10, 10, 500),
    blank(502_000, 503_000),
  ]
  expect checked_steps(pyramid, positions, 498_000, 502_000, 1000) == seconds[..4]
  expect checked_steps(pyramid, positions, 499_000, 503_000, 1000) == seconds[1..]
}

test "adding to the recording leaves the steps in view as they were" {
  var pyramid = pyramid_of_positions(two_dropouts)
  more: List<i16?> = [none, 20, -20, 1]
  add_positions(edit pyramid, more)
  expect checked_steps(pyramid, two_dropouts + more, 4, 16, 4)
    == [column(4, 8, -3, -3, 3), column(8, 12, 6, 7, 2), column(12, 16, -20, 20, 1)]
}

test "no whole step changes as a growing recording is panned" (seed: u64) {
  var rng = random.new(~seed), pyramid = Pyramid.new(), seen = Map<Size, Column>()
  positions = plain.patchy(1 + rng.below(1 << (8 + rng.below(10))), seed)
  step = 1 + rng.below(1 << rng.below(17))
  for piece in positions.chunks(1 + positions.size / 4) {
    add_positions(edit pyramid, piece)
    from = rng.below(pyramid.size)
    for (a, b) in [(from / 2, from + rng.below(pyramid.size - from)), (from, pyramid.size)] {
      for shown in checked_steps(pyramid, positions, a, b, step) {
        if shown.to - shown.from == step { expect seen.get_or_insert(shown.from, shown) == shown }
      }
    }
  }
}
