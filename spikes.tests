import random
import ./plain
import ./tests/helpers {
  Scale, Unplugged, add_positions, as_plain, blank, checked_patchy_view, checked_steps,
  checked_view, column, draw, draw_from, positions_of, pyramid_of, pyramid_of_chunks,
  pyramid_of_positions, pyramid_with_two_dropouts, ramp, two_dropouts, unplugged, zeros,
}

// All that a pyramid stores. It has no `==`, since one of its fields is only for proofs.
fn Pyramid.stored(self) -> (Size, Levels, Extent, Dropouts) {
  Pyramid { size, levels, unfinished, missing, positions: _ } = self
  (size, levels, unfinished, missing)
}

test "a bucket that's filled over several chunks has all of their readings" {
  var pyramid = Pyramid.new()
  pyramid.add([7, -3])
  pyramid.add([])
  pyramid.add([9])
  expect pyramid.size == 3 and pyramid.unfinished == Extent { low: -3, high: 9 }

  pyramid.add(List.filled(253, i16(0)) + [50])
  expect pyramid.levels.extent(0, 1) == Extent { low: -3, high: 9 }
  expect pyramid.size == 257 and pyramid.unfinished == Extent { low: 50, high: 50 }
}

// The whole pyramids are compared, so no later question could tell them apart.
test "any chunks build the same pyramid" (seed: u64, size: u16, chunk_sizes: List<u16>) {
  readings = plain.wandering(size, seed)
  expect pyramid_of_chunks(readings, chunk_sizes).stored() == pyramid_of(readings).stored()
}

test "chunks on either side of a bucket's size build the same pyramid" {
  readings = plain.wandering(70_001, 2)
  size =
    each(1, 2, 31, 32, 33, 255, 256, 257, 4095, 4096, 4097, 49_151, 49_152, 65_535, 65_536, 65_537)
  var pyramid = Pyramid.new()
  for chunk in readings.chunks(size) { pyramid.add(chunk) }
  expect pyramid.stored() == pyramid_of(readings).stored()
}

test "a chunk that's shared among the cores can start and end anywhere in a bucket" {
  readings = plain.jagged(66_500, 9)
  sizes: List<u16> = [each(1, 255, 256, 300), each(65_280, 65_535)]
  expect pyramid_of_chunks(readings, sizes).stored()
    == pyramid_of_chunks(readings, List.filled(66, 1000)).stored()
}

test "a small view" {
  readings: List<i16> = [3, 1, 4, 1, 5, 9, 2, 6]
  expect checked_view(pyramid_of(readings), readings, 1, 8, 2) == [
    Column { from: 1, to: 4, extent: Extent { low: 1, high: 4 } },
    Column { from: 4, to: 8, extent: Extent { low: 2, high: 9 } },
  ]
}

test "every view of a tiny recording matches a plain scan" {
  readings: List<i16> = [0, 32_767, -1, -32_768, 7, 7, 2]
  pyramid = pyramid_of(readings)
  for to in 1..=7 {
    for from in 0..to {
      for width in 1..=16 { _ = checked_view(pyramid, readings, from, to, width) }
    }
  }
}

test "views at any zoom match a plain scan" (seed: u64, chunk_sizes: List<u16>) {
  var rng = random.new(seed)
  readings = plain.wandering(1 + rng.below(1 << rng.below(19)), seed)
  pyramid = pyramid_of_chunks(readings, chunk_sizes)
  for _ in 0..8 {
    size = 1 + rng.below(readings.size)
    from = rng.below(readings.size - size + 1)
    to = if rng.below(4) == 0 { readings.size } else { from + size }
    _ = checked_view(pyramid, readings, from, to, 1 + rng.below(1 << rng.below(10)))
  }
}

// The readings rise steadily, so a column that's off by one reading gets another answer.
test "ranges that end on either side of a bucket's edge match a plain scan" {
  readings = List.filled_by(each(40_960, 40_961, 41_215), i => i16(i - 20_000))
  pyramid = pyramid_of(readings)
  for from in [0, 1, 255, 256, 257, 4095, 4096] {
    for to in [36_863, 36_864, 36_865, readings.size - 1, readings.size] {
      for width in [1, 2, 31, 40] { _ = checked_view(pyramid, readings, from, to, width) }
    }
  }
}

test "the widest columns that are read raw, and the narrowest that aren't, match a plain scan" {
  readings = plain.wandering(210_000, 3)
  _ = checked_view(pyramid_of(readings), readings, 77, 77 + 200 * 1024 + each(-1, 0), 200)
}

test "columns of each size, in a view that ends with the recording, match a plain scan" {
  readings = plain.jagged(60_000, 6)
  pyramid = pyramid_of(readings)
  width = each(15, 37)
  for per_column in 0..70 {
    for extra in [1, width - 1, width] {
      size = per_column * width + extra
      _ = checked_view(pyramid, readings, readings.size - size, readings.size, width)
    }
  }
}

test "columns of each number of buckets match a plain scan" {
  readings = plain.jagged(19 * 70 * 256, 7)
  pyramid = pyramid_of(readings)
  for buckets in [4, 5, 7, 8, 9, 15, 16, 17, 31, 32, 33, 48, 63, 64, 69] {
    size = 19 * buckets * 256 + 2000
    _ = checked_view(pyramid, readings, readings.size - size, readings.size, 19)
  }
}

// The second level has taken in only the first 1,048,576 readings.
test "columns from a level that's behind the recording match a plain scan" {
  readings = plain.jagged(1_300_000, 10)
  pyramid = pyramid_of(readings)
  for (from, width) in [(0, 79), (77, 19), (500_000, 30), (1_100_000, 9)] {
    _ = checked_view(pyramid, readings, from, readings.size, width)
  }
}

test "a close view that takes several reads matches a plain scan" {
  readings = plain.jagged(140_000, 8)
  _ = checked_view(pyramid_of(readings), readings, 3, 140_000, each(150, 9000, 100_000, 150_000))
}

test "a lone spike shows in just one column at every zoom" {
  size = 600_100
  at = each(0, 255, 256, 65_535, 65_536, 333_333, 600_063, 600_064, 600_099)
  height: i16 = each(1, -1)
  var readings = List.filled(size, i16(0))
  readings[at] = height
  pyramid = pyramid_of(readings)
  for shift in 0..=17 {
    (from, to) = (max(at - (size >> shift), 0), min(at + 1 + (size >> shift), size))
    for width in [2, 5] {
      columns = pyramid.columns(from, to, width, (a, b) => readings[a..b])
      [spike] = columns.filter(column => column.extent != Extent { low: 0, high: 0 }) else {
        panic("the spike isn't in just one column")
      }

      expect spike.from <= at < spike.to
        and (spike.extent?.low == height or spike.extent?.high == height)
    }
  }
}

test "a spike just outside the range doesn't show" {
  (from, to) = each((1, 9000), (256, 8192), (300, 700), (300, 9099))
  var readings = List.filled(9100, i16(0))
  readings[from - 1] = 99
  readings[to] = -99
  columns = checked_view(pyramid_of(readings), readings, from, to, 3)
  expect columns.all(column => column.extent == Extent { low: 0, high: 0 })
}

test "a recording can be viewed while it grows" {
  readings = plain.wandering(30_000, 4)
  var pyramid = Pyramid.new()
  for chunk in readings.chunks(777) {
    pyramid.add(chunk)
    _ = checked_view(pyramid, readings, 0, pyramid.size, 4)
  }
}

// The upper levels catch up once in 1,048,576 readings. Each list has the sizes at which to stop
// and look, so the chunk that ends a batch is in turn one reading, a short one, one that's shared
// among the cores, and one that ends two batches.
test "a recording can be viewed just before and after its upper levels catch up" {
  set_time_limit(120s)
  batch = 1 << 20
  stops: List<Size> = each(
    [batch - 1, batch, batch + 1, 2 * batch - 300, 2 * batch + 300],
    [batch - 70_000, batch + 70_000, 2 * batch],
    [batch - 1, 2 * batch + 77],
  )
  readings = plain.jagged(stops[stops.size - 1], 11)
  var pyramid = Pyramid.new()
  for size in stops {
    pyramid.add(readings[pyramid.size..size])

    // These use buckets of 256, 4,096 and 65,536 readings.
    for (from, width) in [(size - 100_000, 40), (77, 50), (0, 3)] {
      _ = checked_view(pyramid, readings, from, size, width)
    }
  }

  expect pyramid.stored() == pyramid_of(readings).stored()
}

// Returns the ranges that a view of 300,000 readings asks to read back.
fn reads_for(from: Int, to: Int, scale: Scale) -> List<(Int, Int)> {
  readings = zeros(0, 300_000)
  draw_from(pyramid_of(readings), positions_of(readings), from, to, scale).reads
}

test "a wide view reads back only its ragged ends, and a close one reads large pieces" {
  expect reads_for(0, 300_000, :width(100)) == []
  expect reads_for(100, 299_000, :width(100)) == [(100, 256), (298_752, 299_000)]
  expect reads_for(0, 100_000, :width(100)) == [(0, 65_536), (65_000, 100_000)]
}

test "an empty range has no columns" {
  expect Pyramid.new().columns(0, 0, 80, zeros) == []
  expect pyramid_of([1, 2]).columns(2, 2, 80, zeros) == []
}

test "a bad range or width is refused" {
  pyramid = pyramid_of(zeros(0, 10))
  for (from, to) in [(-1, 5), (0, 11), (6, 5), (11, 11), (Int.min_value(), Int.max_value())] {
    expect pyramid.columns(from, to, 4, zeros) fails ViewError.bad_range(from, to, 10)
  }

  expect pyramid.columns(0, 10, 0, zeros) fails ViewError.bad_width(0)
  expect pyramid.columns(0, 10, -3, zeros) fails ViewError.bad_width(-3)
}

test "a read that's too short or too long fails the view" {
  pyramid = pyramid_of(zeros(0, 9000))
  (from, to, asked) = each((0, 10, 10), (200, 9000, 56), (0, 8200, 8))
  extra = each(-1, 1)
  expect pyramid.columns(from, to, 2, (a, b) => zeros(a, b + extra)) fails ViewError.wrong_count(
    asked,
    asked + extra,
  )
}

// The claim that a short read fails only covers a `read` with no effects, and this one has one.
test "a short read fails the view even if the earlier ones were whole" {
  pyramid = pyramid_of(zeros(0, 100_000))
  (from, to, width, asked) = each((0, 100_000, 100, 35_000), (200, 8200, 2, 8))
  var reads = 0
  expect pyramid.columns(from, to, width, (a, b) => {
    reads += 1
    zeros(a, b - Int(reads == 2))
  }) fails ViewError.wrong_count(asked, asked - 1)
}

test "the caller's own failure comes back from a view" {
  pyramid = pyramid_of(zeros(0, 9000))
  expect pyramid.columns(1, each(10, 9000), 2, (_, _) => fail Unplugged {}) fails Unplugged {}
}

data LostRead { number: Int }

// Spoils each of a view's reads in turn, in a recording of `size` zeros with some `missing`. The
// claims can't see the calls of `read` itself, so this counts them.
fn check_each_spoiled_read(
  size: Size,
  missing: [Size],
  range: Span,
  scale: Scale,
  reads_needed: Size,
) {
  var positions = positions_of(zeros(0, size))
  for at in missing { positions[at] = none }
  pyramid = pyramid_of_positions(positions)
  wanted = draw_from(pyramid, positions, range.from, range.to, scale).reads
  expect wanted.size == reads_needed

  for earlier, (from, to) in wanted {
    var reads = 0
    expect draw(pyramid, range.from, range.to, scale, (a, b) => {
      reads += 1
      if reads > earlier { fail LostRead { number: reads } }
      zeros(a, b)
    }) fails LostRead { number: earlier + 1 }

    expect reads == earlier + 1

    for extra in [-1, 1] {
      reads = 0
      expect draw(pyramid, range.from, range.to, scale, (a, b) => {
        reads += 1
        zeros(a, if reads > earlier { b + extra } else { b })
      }) fails ViewError.wrong_count(to - from, to - from + extra)

      expect reads == earlier + 1
    }
  }
}

test "whichever read fails or is the wrong size, the view stops there with that failure" {
  for (width, reads) in [(1, 2), (100, 2), (1000, 4), (210_000, 4)] {
    check_each_spoiled_read(200_000, [], Span { from: 200, to: 199_000 }, :width(width), reads)
  }

  // In the rest, dropouts split some of the reads.
  for (width, reads) in [(2, 4), (100, 3)] {
    check_each_spoiled_read(9000, [220, 8200], Span { from: 200, to: 8250 }, :width(width), reads)
  }

  for (step, reads) in [(1000, 4), (46_600, 8)] {
    check_each_spoiled_read(140_000, [220], Span { from: 200, to: 139_900 }, :step(step), reads)
  }
}

test "each error says what was wrong" {
  expect "{ViewError.bad_range(5, 20, 10)}" == "5..20 isn't a range of the 10 readings"
  expect "{ViewError.bad_width(0)}" == "a view needs at least 1 column, and was given 0"
  expect "{ViewError.bad_step(-4)}" == "a view needs a step of at least 1, and was given -4"
  expect "{ViewError.too_many_columns(10_000_001)}"
    == "too many columns: a view can have at most 10000000, and this would have 10000001"
  expect "{ViewError.wrong_count(8, 7)}" == "asked to read back 8 readings, but got 7"
  expect "{BadCount { count: -1 }}"
    == "a count of missing readings has to be from 0 to 10000000000, and was -1"
  expect "{TooManyMissing { count: 6 }}"
    == "6 more missing would make the total too large: the limit is 100000000000"
}

test "a range's missing positions are counted, and its dropouts are cut to it" {
  pyramid = pyramid_with_two_dropouts(each(false, true))
  expect pyramid.size == 12
  expect pyramid.count_missing(0, 12) == 7
  expect pyramid.dropouts(0, 12) == [Span { from: 2, to: 7 }, Span { from: 10, to: 12 }]
  expect pyramid.count_missing(3, 11) == 5
  expect pyramid.dropouts(3, 11) == [Span { from: 3, to: 7 }, Span { from: 10, to: 11 }]
  expect pyramid.count_missing(0, 7) == 5
  for (from, to) in [(7, 10), (4, 4)] {
    expect pyramid.count_missing(from, to) == 0 and pyramid.dropouts(from, to) == []
  }

  for (from, to) in [(0, 13), (5, 4), (-1, 3), (13, 13), (Int.min_value(), Int.max_value())] {
    expect pyramid.count_missing(from, to) fails ViewError.bad_range(from, to, 12)
    expect pyramid.dropouts(from, to) fails ViewError.bad_range(from, to, 12)
  }
}

test "a count of 0 does nothing, and a bad one is refused and changes nothing" {
  var pyramid = pyramid_of([4])
  pyramid.add_missing(0)
  for count in [-1, 10_000_000_001, Int.min_value(), Int.max_value()] {
    expect pyramid.add_missing(count) fails BadCount { count }
  }

  expect pyramid.size == 1 and pyramid.stored() == pyramid_of([4]).stored()
}

test "any pieces of readings and dropouts build the same pyramid" (seed: u64, size: u16) {
  positions = plain.patchy(size, seed)
  var pyramid = Pyramid.new(), rng = random.new(seed)
  while pyramid.size < size {
    end = min(pyramid.size + rng.below(2 << rng.below(12)), size)
    add_positions(edit pyramid, positions[pyramid.size..end])
  }

  expect pyramid.stored() == pyramid_of_positions(positions).stored()
}

test "a column shows the readings that arrived, and counts those that didn't" {
  pyramid = pyramid_with_two_dropouts(each(false, true))
  expect checked_patchy_view(pyramid, two_dropouts, 0, 12, 4)
    == [column(0, 3, 5, 900, 1), blank(3, 6), column(6, 9, -3, 7, 1), column(9, 12, 6, 6, 2)]
  expect checked_patchy_view(pyramid, two_dropouts, 0, 12, 1) == [column(0, 12, -3, 900, 7)]
}

test "a view of a dropout needs no read, and a bad read beside one fails the view" {
  pyramid = pyramid_of_positions(two_dropouts)
  expect pyramid.columns(2, 7, 1, unplugged) == [blank(2, 7)]
  expect pyramid.columns(2, 8, 1, unplugged) fails Unplugged {}
  expect pyramid.columns(0, 12, 4, (a, b) => zeros(a, b - 1)) fails ViewError.wrong_count(2, 1)

  // The two reads would add up to the right count.
  expect pyramid.columns(0, 12, 4, (a, b) => zeros(b - a, 5)) fails ViewError.wrong_count(2, 3)
}

test "no value is set aside to mean missing" {
  positions: List<i16?> = [-32_768, none, 32_767]
  (least, greatest) = (column(0, 1, -32_768, -32_768, 0), column(2, 3, 32_767, 32_767, 0))
  expect checked_patchy_view(pyramid_of_positions(positions), positions, 0, 3, 6)
    == [least, least, blank(1, 2), blank(1, 2), greatest, greatest]
}

test "a dropout can come first, and a recording can be viewed before any reading arrives" {
  var pyramid = Pyramid.new()
  pyramid.add_missing(4)
  expect pyramid.size == 4 and pyramid.columns(0, 4, 2, unplugged) == [blank(0, 2), blank(2, 4)]

  pyramid.add([8])
  expect checked_patchy_view(pyramid, [none, none, none, none, 8], 0, 5, 2)
    == [blank(0, 2), column(2, 5, 8, 8, 2)]
}

test "a wide view shows a surge before a long dropout, and a lone reading between two" {
  var positions = List.filled_by(1_000_000, at => {
    if 249_000 <= at < 760_000 or at == 900_000 { none } else { some(i16(10)) }
  })

  positions[248_999] = 900
  positions[600_000] = -700
  pyramid = pyramid_of_positions(positions)
  expect pyramid.columns(0, 1_000_000, 4, unplugged) == [
    column(0, 249_856, 10, 900, 856),
    blank(249_856, 499_712),
    column(499_712, 749_568, -700, -700, 249_855),
    column(749_568, 1_000_000, 10, 10, 10_433),
  ]
  expect checked_patchy_view(pyramid, positions, 248_990, 760_010, 2)
    == [column(248_990, 503_808, 10, 900, 254_808), column(503_808, 760_010, -700, 10, 256_191)]
}

test "every view of every pattern of dropouts in a tiny recording matches a plain scan" {
  readings: List<i16> = [0, 32_767, -1, -32_768, 7, 2]
  for pattern in 0..64 {
    positions =
      List.filled_by(6, i => if (pattern >> i) & 1 == 1 { none } else { some(readings[i]) })
    pyramid = pyramid_of_positions(positions)
    for to in 0..=6 {
      for from in 0..=to {
        for step in 1..=7 { _ = checked_steps(pyramid, positions, from, to, step) }
        if from == to { continue }
        for width in 1..=13 { _ = checked_patchy_view(pyramid, positions, from, to, width) }
      }
    }
  }
}

test "views of a growing recording with dropouts match a plain scan at any zoom" (seed: u64) {
  var rng = random.new(~seed), pyramid = Pyramid.new()
  positions = plain.patchy(1 + rng.below(1 << (8 + rng.below(10))), seed)
  for piece in positions.chunks(1 + positions.size / 4) {
    add_positions(edit pyramid, piece)
    from = rng.below(pyramid.size)
    to = from + 1 + rng.below(pyramid.size - from)
    for (a, b) in [(from, to), (from, pyramid.size), (0, pyramid.size)] {
      _ = checked_patchy_view(pyramid, positions, a, b, 1 + rng.below(1 << rng.below(10)))
    }
  }
}

test "a close view matches a plain scan wherever a dropout lies among its pieces" {
  var positions = positions_of(plain.jagged(140_000, 12))
  (from, to) =
    each((0, 1), (65_535, 65_536), (65_536, 65_537), (60_000, 135_000), (139_999, 140_000))
  for at in from..to { positions[at] = none }
  _ = checked_patchy_view(
    pyramid_of_positions(positions),
    positions,
    0,
    140_000,
    each(140, 150_000),
  )
}

// With nothing missing, both of the view's pieces would have 65,000..65,536.
test "dropouts where two pieces would overlap add only one read each" {
  var positions = List.filled(100_000, some(i16(1)))
  for at in 65_100..65_500 by 2 { positions[at] = none }
  _ = checked_patchy_view(pyramid_of_positions(positions), positions, 0, 100_000, 100)
}

test "the upper levels catch up in the middle of a dropout" {
  var positions = plain.patchy(1_300_000, 13)
  for at in 800_000..1_100_000 { positions[at] = none }
  var pyramid = Pyramid.new()
  for size in [1_100_000, 1_300_000] {
    add_positions(edit pyramid, positions[pyramid.size..size])
    for (from, width) in [(0, 400), (77, 50), (0, 4)] {
      _ = checked_patchy_view(pyramid, positions, from, size, width)
    }
  }
}

// README.md has this example.
test "a caller who stores only what arrived finds its place by the count" {
  pyramid = pyramid_of_positions(two_dropouts)
  stored: List<i16> = [5, 900, -3, 7, 6]
  columns = pyramid.columns(0, pyramid.size, 4, (from, to) => {
    skipped = pyramid.count_missing(0, from)
    stored[from - skipped..to - skipped]
  })

  expect columns.map(as_plain) == plain.view(two_dropouts, 0, 12, 4)
}

test "a view by step has a column for each step" {
  pyramid = pyramid_with_two_dropouts(each(false, true))
  expect checked_steps(pyramid, two_dropouts, 0, 12, 4)
    == [column(0, 4, 5, 900, 2), column(4, 8, -3, -3, 3), column(8, 12, 6, 7, 2)]
  expect checked_steps(pyramid, two_dropouts, 6, 9, 1)
    == [blank(6, 7), column(7, 8, -3, -3, 0), column(8, 9, 7, 7, 0)]
  for step in [12, 13, Int.max_value()] {
    expect checked_steps(pyramid, two_dropouts, 0, 12, step) == [column(0, 12, -3, 900, 7)]
  }
}

test "a step that's partly in view shows nothing from outside the range" {
  expect checked_steps(pyramid_of_positions(two_dropouts), two_dropouts, 2, 9, 4)
    == [blank(2, 4), column(4, 8, -3, -3, 3), column(8, 9, 7, 7, 0)]
}

test "a pan can change a column that's cut to the range, but not a whole step" {
  pyramid = pyramid_of_positions(two_dropouts)
  whole = column(4, 8, -3, -3, 3)
  expect checked_steps(pyramid, two_dropouts, 1, 10, 4)[..2] == [column(1, 4, 900, 900, 2), whole]
  expect checked_steps(pyramid, two_dropouts, 0, 9, 4)[..2] == [column(0, 4, 5, 900, 2), whole]
}

test "adding to the recording leaves the steps in view as they were" {
  var pyramid = pyramid_of_positions(two_dropouts)
  more: List<i16?> = [none, 20, -20, 1]
  add_positions(edit pyramid, more)
  expect checked_steps(pyramid, two_dropouts + more, 4, 16, 4)
    == [column(4, 8, -3, -3, 3), column(8, 12, 6, 7, 2), column(12, 16, -20, 20, 1)]
}

test "panning leaves the steps in view as they were" {
  var positions = List.filled(1_000_000, some(i16(10)))
  positions[499_999] = 900
  positions[500_000] = -700
  for at in 501_500..503_000 { positions[at] = none }
  pyramid = pyramid_of_positions(positions)
  seconds: List<Column> = [
    column(498_000, 499_000, 10, 10, 0),
    column(499_000, 500_000, 10, 900, 0),
    column(500_000, 501_000, -700, 10, 0),
    column(501_000, 502_000, 10, 10, 500),
    blank(502_000, 503_000),
  ]
  expect checked_steps(pyramid, positions, 498_000, 502_000, 1000) == seconds[..4]
  expect checked_steps(pyramid, positions, 499_000, 503_000, 1000) == seconds[1..]
}

test "an empty range has no steps, and a bad range is refused before a bad step" {
  pyramid = pyramid_of_positions(two_dropouts)
  expect pyramid.columns_by_step(4, 4, 2, unplugged) == []
  expect pyramid.columns_by_step(5, 5, 2, unplugged) == []
  expect Pyramid.new().columns_by_step(0, 0, 1, unplugged) == []
  for (from, to, step) in [(0, 12, 0), (0, 12, -4), (4, 4, 0), (0, 12, Int.min_value())] {
    expect pyramid.columns_by_step(from, to, step, zeros) fails ViewError.bad_step(step)
  }

  for (from, to, step) in [(0, 16, 4), (8, 4, 4), (0, 16, 0), (-4, 4, 4)] {
    expect pyramid.columns_by_step(from, to, step, zeros) fails ViewError.bad_range(from, to, 12)
  }
}

test "steps within a dropout need no read, and a failed read elsewhere fails the view" {
  pyramid = pyramid_of_positions(two_dropouts)
  expect pyramid.columns_by_step(2, 6, 2, unplugged) == [blank(2, 4), blank(4, 6)]
  expect pyramid.columns_by_step(0, 12, 4, unplugged) fails Unplugged {}
}

// The readings rise steadily, so a column that's off by one reading gets another answer.
test "steps and ranges on either side of a bucket's edge match a plain scan" {
  positions = List.filled_by(each(10_240, 10_241, 10_495), i => some(i16(i)))
  pyramid = pyramid_of_positions(positions)
  for step in [255, 256, 257, 1023, 1024, 1025, 5000, Int.max_value()] {
    for from in [0, 1, 768, 769, 770, 1024, 4999] {
      for to in [5001, 5120, 5121, 5376, positions.size - 1, positions.size] {
        _ = checked_steps(pyramid, positions, from, to, step)
      }
    }
  }
}

test "no whole step changes as a growing recording is panned" (seed: u64) {
  var rng = random.new(~seed), pyramid = Pyramid.new(), seen = Map<Size, Column>()
  positions = plain.patchy(1 + rng.below(1 << (8 + rng.below(10))), seed)
  step = 1 + rng.below(1 << rng.below(17))
  for piece in positions.chunks(1 + positions.size / 4) {
    add_positions(edit pyramid, piece)
    from = rng.below(pyramid.size)
    for (a, b) in [(from / 2, from + rng.below(pyramid.size - from)), (from, pyramid.size)] {
      for shown in checked_steps(pyramid, positions, a, b, step) {
        if shown.to - shown.from == step { expect seen.get_or_insert(shown.from, shown) == shown }
      }
    }
  }
}

test "small steps match a plain scan wherever a dropout lies among their pieces" {
  var positions = positions_of(plain.jagged(140_000, 14))
  (from, to) = each((0, 0), (65_535, 65_537), (60_000, 135_000))
  for at in from..to { positions[at] = none }
  _ = checked_steps(pyramid_of_positions(positions), positions, 3, 139_999, each(1, 256, 1023))
}

test "small steps are read in large pieces, and large ones only where they split a bucket" {
  expect reads_for(500, 100_000, :step(1000)) == [(500, 65_000), (65_000, 100_000)]
  expect reads_for(0, 300_000, :step(200_000)) == [(199_936, 200_000), (200_000, 200_192)]
  expect reads_for(0, 300_000, :step(1024)) == []
}

// No read is needed to refuse a view, so these use one that always fails.
test "a width of more than ten million is refused" {
  pyramid = pyramid_of([5, 900, -3])
  for width in [10_000_001, 100_000_000_000, Int.max_value()] {
    expect pyramid.columns(0, 3, width, unplugged) fails ViewError.too_many_columns(width)
  }
}

test "a range that touches more than ten million steps is refused" {
  var pyramid = pyramid_of([4, 4])
  pyramid.add_missing(20_000_000)

  // The second is only as long as ten million steps, but both of its ends cut one.
  for (from, to, step) in [(0, 10_000_001, 1), (1, 20_000_001, 2)] {
    expect pyramid.columns_by_step(from, to, step, unplugged) fails ViewError.too_many_columns(
      10_000_001
    )
  }
}

test "the other refusals come before too many columns, and an empty range has none at any width" {
  var pyramid = pyramid_of([5, 900, -3])
  expect pyramid.columns(2, 2, 100_000_000_000, unplugged) == []
  expect pyramid.columns(0, 4, 100_000_000_000, unplugged) fails ViewError.bad_range(0, 4, 3)

  pyramid.add_missing(20_000_000)
  size = pyramid.size
  expect pyramid.columns_by_step(0, size, 0, unplugged) fails ViewError.bad_step(0)
  expect pyramid.columns_by_step(-1, size, 1, unplugged) fails ViewError.bad_range(-1, size, size)
}

// Widths and steps for a wide view of 1..9000 and a close one, each of which has to read back.
const view_sizes: List<(Int, Int)> = [(2, 4500), (900, 10)]

test "a read's failure can be caught right at the view, even if it's a view's own kind of error" (
  problem: ViewError,
) {
  pyramid = pyramid_of(zeros(0, 9000))
  for (width, step) in view_sizes {
    var caught = List<ViewError>()
    _ = pyramid.columns(1, 9000, width, (_, _) => fail problem) catch e { caught.push(e) }
    _ = pyramid.columns_by_step(1, 9000, step, (_, _) => fail problem) catch e { caught.push(e) }
    expect caught == [problem, problem]
  }
}

// A read can fail with its own error, or pass on any of the package's.
type ReadProblem = own(Int) | view(ViewError) | bad_count(Int) | too_many_missing(Int)

fn failing_read(problem: ReadProblem) -> List<i16> {
  match problem {
    :own(number) => fail LostRead { number }
    :view(error) => fail error
    :bad_count(count) => fail BadCount { count }
    :too_many_missing(count) => fail TooManyMissing { count }
  }
}

test "a read that can fail in many ways has each caught as it was" (problem: ReadProblem) {
  pyramid = pyramid_of(zeros(0, 9000))
  (width, step) = each(view_sizes)
  is_by_step = each(false, true)
  _ = (if is_by_step {
    pyramid.columns_by_step(1, 9000, step, (_, _) => failing_read(problem))
  } else {
    pyramid.columns(1, 9000, width, (_, _) => failing_read(problem))
  }) catch e {
    expect problem == match e {
      LostRead(lost) => ReadProblem.own(lost.number)
      ViewError(error) => ReadProblem.view(error)
      BadCount(bad) => ReadProblem.bad_count(bad.count)
      TooManyMissing(bad) => ReadProblem.too_many_missing(bad.count)
    }

    return
  }

  panic("the view didn't fail")
}

test "columns that would meet halfway between two edges of buckets meet at the later one" {
  (pyramid, positions) = (pyramid_of(ramp(0, 2304)), positions_of(ramp(0, 2304)))
  whole = draw_from(pyramid, positions, 0, 2304, :width(2))
  expect whole.columns == [column(0, 1280, 0, 1279, 0), column(1280, 2304, 1280, 2303, 0)]
  expect whole.reads == []

  shorter = draw_from(pyramid, positions, 0, 2303, :width(2))
  expect shorter.columns == [column(0, 1024, 0, 1023, 0), column(1024, 2303, 1024, 2302, 0)]
  expect shorter.reads == [(2048, 2303)]
}

test "a step of 1,024 reads back only its ragged ends, and one of 1,023 reads the whole range" {
  (readings, step) = (ramp(0, 2304), each(1024, 1023))
  drawn = draw_from(pyramid_of(readings), positions_of(readings), 1000, 2100, :step(step))
  expect drawn.reads == if step == 1024 { [(1000, 1024), (2048, 2100)] } else { [(1000, 2100)] }
  expect drawn.columns == [(1000, step), (step, 2 * step), (2 * step, 2100)].map(((from, to)) => {
    column(from, to, i16(from), i16(to - 1), 0)
  })
}

test "a wide column whose one reading is the greatest or the least isn't taken to be blank" {
  var pyramid = Pyramid.new()
  pyramid.add_missing(1023)
  pyramid.add([32_767])
  pyramid.add_missing(1024)
  pyramid.add([-32_768])
  pyramid.add_missing(1023)
  expected: List<Column> = [
    column(0, 1024, 32_767, 32_767, 1023),
    blank(1024, 2048),
    column(2048, 3072, -32_768, -32_768, 1023),
  ]
  expect pyramid.columns(0, 3072, 3, unplugged) == expected
  expect pyramid.columns_by_step(0, 3072, 1024, unplugged) == expected
}

test "a wide view whose ends are both in dropouts needs no read" {
  var pyramid = Pyramid.new()
  pyramid.add_missing(300)
  pyramid.add(List.filled(1500, i16(7)))
  pyramid.add_missing(600)
  expect pyramid.columns(100, 2300, 2, unplugged)
    == [column(100, 1280, 7, 7, 200), column(1280, 2300, 7, 7, 500)]
}

test "a new pyramid has nothing missing, and refuses a bad range before a bad width" {
  pyramid = Pyramid.new()
  expect pyramid.count_missing(0, 0) == 0 and pyramid.dropouts(0, 0) == []
  expect pyramid.columns(0, 0, 0, unplugged) fails ViewError.bad_width(0)
  expect pyramid.columns(0, 1, 0, unplugged) fails ViewError.bad_range(0, 1, 0)
}

test "a pyramid and its copy can be fed differently" {
  var original = pyramid_of([5, 900])
  original.add_missing(5)
  var other = copy original
  other.add_missing(2041)
  original.add(List.filled(2041, i16(-3)))
  expect original.columns(0, 2048, 1, unplugged) == [column(0, 2048, -3, 900, 5)]
  expect original.dropouts(0, 2048) == [Span { from: 2, to: 7 }]
  expect other.columns(0, 2048, 1, unplugged) == [column(0, 2048, 5, 900, 2046)]
  expect other.dropouts(0, 2048) == [Span { from: 2, to: 2048 }]
}

// README.md warns of this.
test "a read that returns other readings fails no view, and hides a spike from a close one" {
  var readings = zeros(0, 1_000_000)
  readings[654_321] = 900
  pyramid = pyramid_of(readings)
  expect pyramid.columns_by_step(600_000, 660_000, 60_000, zeros)
    == [column(600_000, 660_000, 0, 900, 0)]
  expect pyramid.columns_by_step(654_000, 655_000, 1000, zeros)
    == [column(654_000, 655_000, 0, 0, 0)]
}
