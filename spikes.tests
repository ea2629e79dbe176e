// What a pyramid keeps of the readings and the dropouts that it's given. The tests of its views are
// in tests/, by subject.
import random
import ./plain
import ./tests/helpers {
  add_positions, checked_view, column, pyramid_of, pyramid_of_chunks, pyramid_of_positions,
  pyramid_with_two_dropouts, unplugged,
}

// All that a pyramid stores. It has no `==`, since one of its fields is only for proofs.
fn Pyramid.stored(self) -> (Size, Levels, Extent, Dropouts) {
  Pyramid { size, levels, unfinished, all_dropouts: missing, positions: _ } = self
  (size, levels, unfinished, missing)
}

// How the readings and the dropouts are cut into pieces never changes the pyramid.

test "a bucket that's filled over several chunks has all of their readings" {
  var pyramid = Pyramid.new()
  pyramid.add([7, -3])
  pyramid.add([])
  pyramid.add([9])
  expect pyramid.size == 3 and pyramid.unfinished == Extent { low: -3, high: 9 }

  pyramid.add(List.filled(253, i16(0)) + [50])
  expect pyramid.levels.extent(0, 1) == Extent { low: -3, high: 9 }
  expect pyramid.size == 257 and pyramid.unfinished == Extent { low: 50, high: 50 }
}

// The whole pyramids are compared, so no later question could tell them apart.
test "any chunks build the same pyramid" (seed: u64, size: u16, chunk_sizes: List<u16>) {
  readings = plain.wandering(size, seed)
  expect pyramid_of_chunks(readings, chunk_sizes).stored() == pyramid_of(readings).stored()
}

test "chunks on either side of a bucket's size build the same pyramid" {
  readings = plain.wandering(70_001, 2)
  size =
    each(1, 2, 31, 32, 33, 255, 256, 257, 4095, 4096, 4097, 49_151, 49_152, 65_535, 65_536, 65_537)
  var pyramid = Pyramid.new()
  for chunk in readings.chunks(size) { pyramid.add(chunk) }
  expect pyramid.stored() == pyramid_of(readings).stored()
}

test "a chunk that's shared among the cores can start and end anywhere in a bucket" {
  readings = plain.jagged(66_500, 9)
  sizes: List<u16> = [each(1, 255, 256, 300), each(65_280, 65_535)]
  expect pyramid_of_chunks(readings, sizes).stored()
    == pyramid_of_chunks(readings, List.filled(66, 1000)).stored()
}

test "any pieces of readings and dropouts build the same pyramid" (seed: u64, size: u16) {
  positions = plain.patchy(size, seed)
  var pyramid = Pyramid.new(), rng = random.new(seed)
  while pyramid.size < size {
    end = min(pyramid.size + rng.below(2 << rng.below(12)), size)
    add_positions(edit pyramid, positions[pyramid.size..end])
  }

  expect pyramid.stored() == pyramid_of_positions(positions).stored()
}

// The upper levels catch up once in 1,048,576 readings. Each list has the sizes at which to stop
// and look, so the chunk that ends a batch is in turn one reading, a short one, one that's shared
// among the cores, and one that ends two batches.
test "a recording can be viewed just before and after its upper levels catch up" {
  set_time_limit(120s)
  batch = 1 << 20
  stops: List<Size> = each(
    [batch - 1, batch, batch + 1, 2 * batch - 300, 2 * batch + 300],
    [batch - 70_000, batch + 70_000, 2 * batch],
    [batch - 1, 2 * batch + 77],
  )
  readings = plain.jagged(stops[stops.size - 1], 11)
  var pyramid = Pyramid.new()
  for size in stops {
    pyramid.add(readings[pyramid.size..size])

    // These use buckets of 256, 4,096 and 65,536 readings.
    for (from, width) in [(size - 100_000, 40), (77, 50), (0, 3)] {
      _ = checked_view(pyramid, readings, from, size, width)
    }
  }

  expect pyramid.stored() == pyramid_of(readings).stored()
}

// Dropouts are counted and listed, and a bad report is refused.

test "a range's missing positions are counted, and its dropouts are cut to it" {
  pyramid = pyramid_with_two_dropouts(each(false, true))
  expect pyramid.size == 12
  expect pyramid.count_missing(0, 12) == 7
  expect pyramid.dropouts(0, 12) == [Span { from: 2, to: 7 }, Span { from: 10, to: 12 }]
  expect pyramid.count_missing(3, 11) == 5
  expect pyramid.dropouts(3, 11) == [Span { from: 3, to: 7 }, Span { from: 10, to: 11 }]
  expect pyramid.count_missing(0, 7) == 5
  for (from, to) in [(7, 10), (4, 4)] {
    expect pyramid.count_missing(from, to) == 0 and pyramid.dropouts(from, to) == []
  }

  for (from, to) in [(0, 13), (5, 4), (-1, 3), (13, 13), (Int.min_value(), Int.max_value())] {
    expect pyramid.count_missing(from, to) fails ViewError.bad_range(from, to, 12)
    expect pyramid.dropouts(from, to) fails ViewError.bad_range(from, to, 12)
  }
}

test "a count of 0 does nothing, and a bad one is refused and changes nothing" {
  var pyramid = pyramid_of([4])
  pyramid.add_missing(0)
  for count in [-1, 10_000_000_001, Int.min_value(), Int.max_value()] {
    expect pyramid.add_missing(count) fails BadCount { count }
  }

  expect pyramid.size == 1 and pyramid.stored() == pyramid_of([4]).stored()
}

// A pyramid is a value.

test "a pyramid and its copy can be fed differently" {
  var original = pyramid_of([5, 900])
  original.add_missing(5)
  var other = copy original
  other.add_missing(2041)
  original.add(List.filled(2041, i16(-3)))
  expect original.columns(0, 2048, 1, unplugged) == [column(0, 2048, -3, 900, 5)]
  expect original.dropouts(0, 2048) == [Span { from: 2, to: 7 }]
  expect other.columns(0, 2048, 1, unplugged) == [column(0, 2048, 5, 900, 2046)]
  expect other.dropouts(0, 2048) == [Span { from: 2, to: 2048 }]
}
