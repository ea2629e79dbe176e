// How views of both kinds show missing positions.
import random
import ../plain
import ../spikes { Column, Pyramid }
import ./helpers {
  add_positions, blank, checked_patchy_view, checked_steps, column, positions_of,
  pyramid_of_positions, pyramid_with_two_dropouts, two_dropouts, unplugged,
}

// A missing reading never shows as a value, and never hides one.

test "a column shows the readings that arrived, and counts those that didn't" {
  pyramid = pyramid_with_two_dropouts(each(false, true))
  expect checked_patchy_view(pyramid, two_dropouts, 0, 12, 4)
    == [column(0, 3, 5, 900, 1), blank(3, 6), column(6, 9, -3, 7, 1), column(9, 12, 6, 6, 2)]
  expect checked_patchy_view(pyramid, two_dropouts, 0, 12, 1) == [column(0, 12, -3, 900, 7)]
}

test "a dropout can come first, and a recording can be viewed before any reading arrives" {
  var pyramid = Pyramid.new()
  pyramid.add_missing(4)
  expect pyramid.size == 4 and pyramid.columns(0, 4, 2, unplugged) == [blank(0, 2), blank(2, 4)]

  pyramid.add([8])
  expect checked_patchy_view(pyramid, [none, none, none, none, 8], 0, 5, 2)
    == [blank(0, 2), column(2, 5, 8, 8, 2)]
}

test "a wide view shows a surge before a long dropout, and a lone reading between two" {
  var positions = List.filled_by(1_000_000, at => {
    if 249_000 <= at < 760_000 or at == 900_000 { none } else { some(i16(10)) }
  })

  positions[248_999] = 900
  positions[600_000] = -700
  pyramid = pyramid_of_positions(positions)
  expect pyramid.columns(0, 1_000_000, 4, unplugged) == [
    column(0, 249_856, 10, 900, 856),
    blank(249_856, 499_712),
    column(499_712, 749_568, -700, -700, 249_855),
    column(749_568, 1_000_000, 10, 10, 10_433),
  ]
  expect checked_patchy_view(pyramid, positions, 248_990, 760_010, 2)
    == [column(248_990, 503_808, 10, 900, 254_808), column(503_808, 760_010, -700, 10, 256_191)]
}

test "no value is set aside to mean missing" {
  positions: List<i16?> = [-32_768, none, 32_767]
  (least, greatest) = (column(0, 1, -32_768, -32_768, 0), column(2, 3, 32_767, 32_767, 0))
  expect checked_patchy_view(pyramid_of_positions(positions), positions, 0, 3, 6)
    == [least, least, blank(1, 2), blank(1, 2), greatest, greatest]
}

test "a wide column whose one reading is the greatest or the least isn't taken to be blank" {
  var pyramid = Pyramid.new()
  pyramid.add_missing(1023)
  pyramid.add([32_767])
  pyramid.add_missing(1024)
  pyramid.add([-32_768])
  pyramid.add_missing(1023)
  expected: List<Column> = [
    column(0, 1024, 32_767, 32_767, 1023),
    blank(1024, 2048),
    column(2048, 3072, -32_768, -32_768, 1023),
  ]
  expect pyramid.columns(0, 3072, 3, unplugged) == expected
  expect pyramid.columns_by_step(0, 3072, 1024, unplugged) == expected
}

// Each column matches a plain scan, wherever the dropouts lie.

test "every view of every pattern of dropouts in a tiny recording matches a plain scan" {
  readings: List<i16> = [0, 32_767, -1, -32_768, 7, 2]
  for pattern in 0..64 {
    positions =
      List.filled_by(6, i => if (pattern >> i) & 1 == 1 { none } else { some(readings[i]) })
    pyramid = pyramid_of_positions(positions)
    for to in 0..=6 {
      for from in 0..=to {
        for step in 1..=7 { _ = checked_steps(pyramid, positions, from, to, step) }
        if from == to { continue }
        for width in 1..=13 { _ = checked_patchy_view(pyramid, positions, from, to, width) }
      }
    }
  }
}

test "views of a growing recording with dropouts match a plain scan at any zoom" (seed: u64) {
  var rng = random.new(~seed), pyramid = Pyramid.new()
  positions = plain.patchy(1 + rng.below(1 << (8 + rng.below(10))), seed)
  for piece in positions.chunks(1 + positions.size / 4) {
    add_positions(edit pyramid, piece)
    from = rng.below(pyramid.size)
    to = from + 1 + rng.below(pyramid.size - from)
    for (a, b) in [(from, to), (from, pyramid.size), (0, pyramid.size)] {
      _ = checked_patchy_view(pyramid, positions, a, b, 1 + rng.below(1 << rng.below(10)))
    }
  }
}

test "a close view matches a plain scan wherever a dropout lies among its pieces" {
  var positions = positions_of(plain.jagged(140_000, 12))
  (from, to) =
    each((0, 1), (65_535, 65_536), (65_536, 65_537), (60_000, 135_000), (139_999, 140_000))
  for at in from..to { positions[at] = none }
  _ = checked_patchy_view(
    pyramid_of_positions(positions),
    positions,
    0,
    140_000,
    each(140, 150_000),
  )
}

test "small steps match a plain scan wherever a dropout lies among their pieces" {
  var positions = positions_of(plain.jagged(140_000, 14))
  (from, to) = each((0, 0), (65_535, 65_537), (60_000, 135_000))
  for at in from..to { positions[at] = none }
  _ = checked_steps(pyramid_of_positions(positions), positions, 3, 139_999, each(1, 256, 1023))
}

test "the upper levels catch up in the middle of a dropout" {
  var positions = plain.patchy(1_300_000, 13)
  for at in 800_000..1_100_000 { positions[at] = none }
  var pyramid = Pyramid.new()
  for size in [1_100_000, 1_300_000] {
    add_positions(edit pyramid, positions[pyramid.size..size])
    for (from, width) in [(0, 400), (77, 50), (0, 4)] {
      _ = checked_patchy_view(pyramid, positions, from, size, width)
    }
  }
}
