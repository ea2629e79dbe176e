import random
import ./plain

fn Levels.add_readings(edit self, readings: [i16]) {
  expect @add(readings, 0, extents.nothing) == extents.nothing
}

fn Levels.add_bucket(edit self, extent: Extent) {
  expect @add([extent.low], bucket_size - 1, extent) == extents.nothing
}

test "each bucket of each level matches a plain scan of its readings" {
  readings = plain.wandering(4200 * 256, 1)
  var levels = Levels.new()
  levels.add_readings(readings[..15 * 256])
  (low, high) = plain.scan(readings[15 * 256..16 * 256])
  levels.add_bucket(Extent { low, high })
  levels.add_readings(readings[16 * 256..])

  expect levels.levels.map(level => level.size / 2) == [4200, 256, 16, 1]
  for height, level in levels.levels {
    size = 256 * 16.pow(height)
    for i in 0..level.size / 2 {
      extent = extents.pair_at(level, i)
      expect (extent.low, extent.high) == plain.scan(readings[i * size..(i + 1) * size])
    }
  }
}

// Finding none would meet the claim, and only make views slower.
test "each level is found by the size of its buckets" {
  var levels = Levels.new()
  levels.add_readings(List.filled(4200 * 256, i16(0)))
  for (grid, buckets) in [(256, 4200), (4096, 256), (65_536, 16), (1 << 20, 1)] {
    expect levels.with_bucket_size(grid)?.size == 2 * buckets
  }

  expect levels.with_bucket_size(each(1, 512, 1 << 24)) is none
}

// The extents rise steadily, so a run that's off by one bucket at either end gets another answer.
test "a run of buckets reaches exactly to its two ends" (seed: u64) {
  var levels = Levels.new(), rng = random.new(seed)
  for i in 0..5000 { levels.add_bucket(Extent { low: i16(i), high: i16(i + 1) }) }
  for _ in 0..200 {
    from = rng.below(5000)
    to = from + 1 + rng.below(5000 - from)
    expect levels.extent(from, to) == Extent { low: i16(from), high: i16(to) }
  }
}

test "a spike shows in exactly the runs that hold its bucket" {
  spike = each(0, 15, 16, 255, 256, 2500, 4095, 4096, 4999)
  var levels = Levels.new()
  for i in 0..5000 {
    levels.add_bucket(Extent { low: -i16(i == spike), high: i16(i == spike) })
  }

  for from in [0, 1, 15, 16, 17, 255, 256, 257, 2500] {
    for to in [2501, 4095, 4096, 4097, 4864, 4992, 4999, 5000] {
      height = i16(from <= spike < to)
      expect levels.extent(from, to) == Extent { low: -height, high: height }
    }
  }
}

test "a chunk that's shared among the cores builds the same levels as smaller ones" {
  buckets = each(min_parallel_readings / 256, 255, 256, 4096, 4101)
  readings = plain.wandering(768 + buckets * 256, 5)
  var shared_out = Levels.new(), serial = Levels.new()
  shared_out.add_readings(readings[..768])
  shared_out.add_readings(readings[768..])
  for chunk in readings.chunks(1 << 14) { serial.add_readings(chunk) }
  expect shared_out == serial
}

test "a dropout's buckets have no readings at any level, and hide none beside them" {
  count = each(1, 2, 4095, 4096, 9000)
  var levels = Levels.new(), one_by_one = Levels.new()
  levels.add_missing(count, Extent { low: 3, high: 4 })
  one_by_one.add_bucket(Extent { low: 3, high: 4 })
  for _ in 1..count { one_by_one.add_missing(1, extents.nothing) }
  expect levels == one_by_one

  levels.add_bucket(Extent { low: 5, high: 6 })
  expect levels.extent(1, count) == extents.nothing
  expect levels.extent(0, count + 1) == Extent { low: 3, high: 6 }
}
