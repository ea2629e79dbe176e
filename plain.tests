// What the tests compare the package with. Nothing here calls the package's code.
import random

// The low and high of some readings, by a plain scan.
pub fn scan(readings: [i16]) -> (i16, i16) {
  var low = readings[0], high = readings[0]
  for reading in readings {
    if reading < low { low = reading }
    if reading > high { high = reading }
  }

  (low, high)
}

// A position has a reading, or none if it's missing.
pub fn missing(positions: [i16?]) -> Int { positions.count(position => position is none) }

// Each run of missing positions in from..to, as (from, to).
pub fn dropouts(positions: [i16?], from: Int, to: Int) -> List<(Int, Int)> {
  var runs = List<(Int, Int)>(), start = from
  for at in from..=to {
    if at < to and positions[at] is none { continue }
    if start < at { runs.push((start, at)) }
    start = at + 1
  }

  runs
}

// A column's from and to, its low and high if it has any, and how many positions are missing.
pub type Column = (Int, Int, (i16, i16)?, Int)

// A view's columns, worked out one at a time as README.md describes them.
pub fn view(positions: [i16?], from: Int, to: Int, width: Int) -> List<Column> {
  var grid = 1
  for size in [256, 4096, 65_536, 1 << 20, 1 << 24] {
    if 4 * size * width <= to - from { grid = size }
  }

  edges = List.filled_by(width + 1, i => {
    even = from + (to - from) * i / width
    if i == 0 or i == width { even } else { (even + grid / 2) / grid * grid }
  })

  List.filled_by(width, i => column(positions, edges[i], max(edges[i + 1], edges[i] + 1)))
}

// A view by step. It goes through the range, and ends a column at each multiple that it comes to.
pub fn view_by_step(positions: [i16?], from: Int, to: Int, step: Int) -> List<Column> {
  var columns = List<Column>(), start = from
  for at in from + 1..=to {
    if at % step != 0 and at < to { continue }
    columns.push(column(positions, start, at))
    start = at
  }

  columns
}

fn column(positions: [i16?], from: Int, to: Int) -> Column {
  own = positions[from..to]
  readings = own.filter_map(reading => reading)
  (from, to, if readings.is_empty() { none } else { some(scan(readings)) }, missing(own))
}

// Readings that wander, with an occasional spike. White noise wouldn't do, as any long run of it
// has nearly the same low and high, which would hide a range that's a little off.
pub fn wandering(size: Size, seed: u64) -> List<i16> {
  var rng = random.new(seed), level = rng.below(40_001) - 20_000, readings = List<i16>()
  for _ in 0..size {
    level = (level + rng.below(21) - 10).clamp(-32_768, 32_767)
    readings.push(i16(if rng.below(5000) == 0 { rng.below(65_536) - 32_768 } else { level }))
  }

  readings
}

// Readings of every magnitude, where large ones are rare. So a column's low or high is as likely to
// be in one place as another, and is seldom the same as its neighbor's.
pub fn jagged(size: Size, seed: u64) -> List<i16> {
  var rng = random.new(seed)
  List.filled_by(size, _ => i16((rng.below(65_536) - 32_768) / (1 + rng.below(300))))
}

// Jagged readings with dropouts. The seed decides whether each of the two comes in short runs or in
// long ones, and some runs end at the edge of a bucket.
pub fn patchy(size: Size, seed: u64) -> List<i16?> {
  var rng = random.new(seed), positions = jagged(size, seed).map(reading => some(reading))
  (missing_bits, arrived_bits) = (1 + rng.below(18), 1 + rng.below(18))
  var at = 0, is_missing = rng.below(2) == 0
  while at < size {
    var end =
      at + 1 + rng.below(1 << rng.below(if is_missing { missing_bits } else { arrived_bits }))
    if rng.below(16) == 0 { end = end.round_up(256) }
    if is_missing {
      for i in at..min(end, size) { positions[i] = none }
    }

    (at, is_missing) = (end, not is_missing)
  }

  positions
}
