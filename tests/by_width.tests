// What a view by width shows, when nothing is missing.
import random
import ../plain
import ../spikes { Column, Extent, Pyramid }
import ./helpers {
  checked_view, column, draw_from, positions_of, pyramid_of, pyramid_of_chunks, ramp,
}

// Each column matches a plain scan, at any zoom.

test "a small view" {
  readings: List<i16> = [3, 1, 4, 1, 5, 9, 2, 6]
  expect checked_view(pyramid_of(readings), readings, 1, 8, 2) == [
    Column { from: 1, to: 4, extent: Extent { low: 1, high: 4 } },
    Column { from: 4, to: 8, extent: Extent { low: 2, high: 9 } },
  ]
}

test "every view of a tiny recording matches a plain scan" {
  readings: List<i16> = [0, 32_767, -1, -32_768, 7, 7, 2]
  pyramid = pyramid_of(readings)
  for to in 1..=7 {
    for from in 0..to {
      for width in 1..=16 { _ = checked_view(pyramid, readings, from, to, width) }
    }
  }
}

test "views at any zoom match a plain scan" (seed: u64, chunk_sizes: List<u16>) {
  var rng = random.new(seed)
  readings = plain.wandering(1 + rng.below(1 << rng.below(19)), seed)
  pyramid = pyramid_of_chunks(readings, chunk_sizes)
  for _ in 0..8 {
    size = 1 + rng.below(readings.size)
    from = rng.below(readings.size - size + 1)
    to = if rng.below(4) == 0 { readings.size } else { from + size }
    _ = checked_view(pyramid, readings, from, to, 1 + rng.below(1 << rng.below(10)))
  }
}

test "a recording can be viewed while it grows" {
  readings = plain.wandering(30_000, 4)
  var pyramid = Pyramid.new()
  for chunk in readings.chunks(777) {
    pyramid.add(chunk)
    _ = checked_view(pyramid, readings, 0, pyramid.size, 4)
  }
}

// A lone spike shows where it happened, and nowhere else.

test "a lone spike shows in just one column at every zoom" {
  size = 600_100
  at = each(0, 255, 256, 65_535, 65_536, 333_333, 600_063, 600_064, 600_099)
  height: i16 = each(1, -1)
  var readings = List.filled(size, i16(0))
  readings[at] = height
  pyramid = pyramid_of(readings)
  for shift in 0..=17 {
    (from, to) = (max(at - (size >> shift), 0), min(at + 1 + (size >> shift), size))
    for width in [2, 5] {
      columns = pyramid.columns(from, to, width, (a, b) => readings[a..b])
      [spike] = columns.filter(column => column.extent != Extent { low: 0, high: 0 }) else {
        panic("the spike isn't in just one column")
      }

      expect spike.from <= at < spike.to
        and (spike.extent?.low == height or spike.extent?.high == height)
    }
  }
}

test "a spike just outside the range doesn't show" {
  (from, to) = each((1, 9000), (256, 8192), (300, 700), (300, 9099))
  var readings = List.filled(9100, i16(0))
  readings[from - 1] = 99
  readings[to] = -99
  columns = checked_view(pyramid_of(readings), readings, from, to, 3)
  expect columns.all(column => column.extent == Extent { low: 0, high: 0 })
}

// These aim at the edges of buckets, and at the sizes where a view takes another path.

test "columns that would meet halfway between two edges of buckets meet at the later one" {
  (pyramid, positions) = (pyramid_of(ramp(0, 2304)), positions_of(ramp(0, 2304)))
  whole = draw_from(pyramid, positions, 0, 2304, :width(2))
  expect whole.columns == [column(0, 1280, 0, 1279, 0), column(1280, 2304, 1280, 2303, 0)]
  expect whole.reads == []

  shorter = draw_from(pyramid, positions, 0, 2303, :width(2))
  expect shorter.columns == [column(0, 1024, 0, 1023, 0), column(1024, 2303, 1024, 2302, 0)]
  expect shorter.reads == [(2048, 2303)]
}

// The readings rise steadily, so a column that's off by one reading gets another answer.
test "ranges that end on either side of a bucket's edge match a plain scan" {
  readings = List.filled_by(each(40_960, 40_961, 41_215), i => i16(i - 20_000))
  pyramid = pyramid_of(readings)
  for from in [0, 1, 255, 256, 257, 4095, 4096] {
    for to in [36_863, 36_864, 36_865, readings.size - 1, readings.size] {
      for width in [1, 2, 31, 40] { _ = checked_view(pyramid, readings, from, to, width) }
    }
  }
}

test "the widest columns that are read raw, and the narrowest that aren't, match a plain scan" {
  readings = plain.wandering(210_000, 3)
  _ = checked_view(pyramid_of(readings), readings, 77, 77 + 200 * 1024 + each(-1, 0), 200)
}

test "columns of each size, in a view that ends with the recording, match a plain scan" {
  readings = plain.jagged(60_000, 6)
  pyramid = pyramid_of(readings)
  width = each(15, 37)
  for per_column in 0..70 {
    for extra in [1, width - 1, width] {
      size = per_column * width + extra
      _ = checked_view(pyramid, readings, readings.size - size, readings.size, width)
    }
  }
}

test "a close view that takes several reads matches a plain scan" {
  readings = plain.jagged(140_000, 8)
  _ = checked_view(pyramid_of(readings), readings, 3, 140_000, each(150, 9000, 100_000, 150_000))
}

test "columns of each number of buckets match a plain scan" {
  readings = plain.jagged(19 * 70 * 256, 7)
  pyramid = pyramid_of(readings)
  for buckets in [4, 5, 7, 8, 9, 15, 16, 17, 31, 32, 33, 48, 63, 64, 69] {
    size = 19 * buckets * 256 + 2000
    _ = checked_view(pyramid, readings, readings.size - size, readings.size, 19)
  }
}

// The second level has taken in only the first 1,048,576 readings.
test "columns from a level that's behind the recording match a plain scan" {
  readings = plain.jagged(1_300_000, 10)
  pyramid = pyramid_of(readings)
  for (from, width) in [(0, 79), (77, 19), (500_000, 30), (1_100_000, 9)] {
    _ = checked_view(pyramid, readings, from, readings.size, width)
  }
}
