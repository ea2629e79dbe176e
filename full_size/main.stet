// Checks the built package at full size, with real vector instructions and threads.
import random
import spikes { Column, Extent, Pyramid, Span }
import ../demo/recording

fn main() {
  even = feed(() => 1 << 16)
  var rng = random.new(1)
  ragged = feed(() => rng.below(1 << rng.below(24)))

  check_view(even, ragged, 0, recording.size, 1920)
  check_view(even, ragged, 12_345, recording.size - 54_321, 1)
  for shift in 2..30 {
    reach = recording.size >> shift
    from = recording.spike_at - rng.below(reach)
    check_view(even, ragged, from, recording.spike_at + 1 + rng.below(reach), 1 + rng.below(4000))
  }

  for step in [1, 7, 1000, 1023, 1024, 1025, 60_000, 3_600_000, Int.max_value()] {
    reach = min(step, 300_000) * 1000
    check_steps(ragged, recording.spike_at - reach, recording.spike_at + reach, step)
  }

  check_steps(even, 0, recording.size, 1000)
  check_while_growing()
  check_past_32_bits()
  check_views_of_the_largest_report()
  check_a_million_dropouts()
}

fn feed(next_size: fn() -> Size) -> Pyramid {
  var pyramid = Pyramid.new()
  while pyramid.size < recording.size {
    pyramid.add(recording.read(pyramid.size, min(pyramid.size + next_size(), recording.size)))
  }

  pyramid
}

// Checks a view that has the spike in it.
fn check_view(pyramid: Pyramid, other: Pyramid, from: Int, to: Int, width: Int) {
  view = "{from}..{to} in {width} columns"
  var read_back = 0
  columns = pyramid.columns(from, to, width, (a, b) => {
    read_back += b - a
    recording.read(a, b)
  })

  if columns != other.columns(from, to, width, recording.read) { panic("{view}: chunks matter") }
  if read_back > (if to - from >= 1024 * width { 510 } else { 1050 * width }) {
    panic("{view}: read back {read_back}")
  }

  var covered = from
  for column in columns {
    if not (from <= column.from <= covered) { panic("{view}: a gap before {column}") }
    if column != plain_scan(column.from, column.to) { panic("{view}: {column} is wrong") }
    covered = column.to
  }

  if columns.size != width or covered != to { panic("{view}: the columns end at {covered}") }
  if not columns.any(column => column.extent?.high == recording.spike) { panic("{view}: no spike") }
}

fn check_steps(pyramid: Pyramid, from: Int, to: Int, step: Int) {
  var read_back = 0
  columns = pyramid.columns_by_step(from, to, step, (a, b) => {
    read_back += b - a
    recording.read(a, b)
  })

  if read_back > 1024 * columns.size { panic("steps of {step}: read back {read_back}") }
  check_boundaries(columns, from, to, step)
  for column in columns {
    if column != plain_scan(column.from, column.to) { panic("steps of {step}: {column} is wrong") }
  }
}

fn check_boundaries(columns: [Column], from: Int, to: Int, step: Int) {
  var covered = from
  for column in columns {
    if column.from != covered or column.to != min((covered / step + 1) * step, to) {
      panic("steps of {step}: {column} is in the wrong place")
    }

    covered = column.to
  }

  if covered != to { panic("steps of {step}: the columns end at {covered}") }
}

fn plain_scan(from: Size, to: Size) -> Column {
  var low = i16.max_value(), high = i16.min_value()
  for at in from..to by 10_000 {
    for reading in recording.read(at, min(at + 10_000, to)) {
      if reading < low { low = reading }
      if reading > high { high = reading }
    }
  }

  Column { from, to, extent: Extent { low, high } }
}

// Views a recording after each chunk, until it has five levels. Half of the chunks end within a
// reading of where the upper levels catch up.
fn check_while_growing() {
  batch = 1 << 20
  var pyramid = Pyramid.new(), rng = random.new(2)
  while pyramid.size < 48 * batch {
    size = if rng.below(2) == 0 {
      (pyramid.size + 2).round_up(batch) + rng.below(3) - 1
    } else {
      pyramid.size + 1 + rng.below(1 << (12 + rng.below(11)))
    }

    pyramid.add(recording.read(pyramid.size, size))
    (from, width) = (rng.below(1 + size / 8), 1 + rng.below(8 << rng.below(7)))
    for column in pyramid.columns(from, size, width, recording.read) {
      if column != plain_scan(column.from, column.to) {
        panic("after {size} readings: {column} is wrong")
      }
    }
  }
}

// Positions don't wrap in a recording that has more readings than 32 bits can count.
fn check_past_32_bits() {
  var pyramid = Pyramid.new()
  quiet = List.filled(1 << 20, i16(0))
  for _ in 0..4200 { pyramid.add(quiet) }
  spike_at = pyramid.size
  pyramid.add([-9])
  for _ in 0..100 { pyramid.add(quiet) }

  var reads = 0
  columns = pyramid.columns(0, pyramid.size, 1000, (from, to) => {
    reads += 1
    quiet[..to - from]
  })

  if reads > 0 { panic("the whole view read back") }
  for column in columns {
    low: i16 = if column.from <= spike_at < column.to { -9 } else { 0 }
    if column.extent != (Extent { low, high: 0 }) { panic("past 32 bits: {column} is wrong") }
  }

  if columns[999].to != 4300 * quiet.size + 1 { panic("past 32 bits: the columns end early") }
}

data UnwantedRead { from: Size, to: Size }

fn no_reads(from: Size, to: Size) -> List<i16> { fail UnwantedRead { from, to } }

fn check_views_of_the_largest_report() {
  var pyramid = Pyramid.new()
  pyramid.add([4])
  pyramid.add_missing(10_000_000_000)
  pyramid.add([9])

  size = 10_000_000_002
  if pyramid.size != size or pyramid.dropouts(0, size) != [Span { from: 1, to: 10_000_000_001 }] {
    panic("the largest report's dropout is in the wrong place")
  }

  whole = Column { from: 0, to: size, extent: Extent { low: 4, high: 9 }, missing: 10_000_000_000 }
  if pyramid.columns(0, size, 1, no_reads) != [whole] {
    panic("the largest report's view is wrong")
  }

  minutes = pyramid.columns_by_step(0, size, 60_000, no_reads)
  check_boundaries(minutes, 0, size, 60_000)
  if minutes.filter_map(minute => minute.extent?.high) != [4, 9]
      or minutes.sum(minute => minute.missing) != 10_000_000_000 {
    panic("the largest report's view by step is wrong")
  }
}

// Each thousand positions has one dropout, which this returns.
fn dropout_in(thousand: Size) -> Span {
  from = 1000 * thousand + thousand * 7919 % 300
  Span { from, to: from + 1 + thousand * 104_729 % 691 }
}

fn check_a_million_dropouts() {
  var pyramid = Pyramid.new(), rng = random.new(3)
  dropouts = List.filled_by(1_000_000, i => dropout_in(i))
  for dropout in dropouts {
    pyramid.add(recording.read(pyramid.size, dropout.from))
    pyramid.add_missing(dropout.to - dropout.from)
  }

  pyramid.add(recording.read(pyramid.size, recording.size))
  if pyramid.dropouts(0, recording.size) != dropouts { panic("the million dropouts are wrong") }
  check_patchy_columns(pyramid, pyramid.columns(0, recording.size, 2000, no_reads))
  for (size, step) in [
    (recording.size, 60_001),
    (5_000_000, 1025),
    (5_000_000, 999),
    (200_000, 1),
  ] {
    columns = pyramid.columns_by_step(77, size, step, read_between_dropouts)
    check_boundaries(columns, 77, size, step)
    check_patchy_columns(pyramid, columns)
  }

  for shift in 3..30 {
    size = recording.size >> shift
    from = rng.below(recording.size - size)
    columns = pyramid.columns(from, from + size, 1 + rng.below(4000), read_between_dropouts)
    check_patchy_columns(pyramid, columns)
  }
}

fn read_between_dropouts(from: Size, to: Size) -> List<i16> {
  if patchy_scan(from, to).missing > 0 { panic("{from}..{to} has a missing position") }
  recording.read(from, to)
}

fn check_patchy_columns(pyramid: Pyramid, columns: [Column]) {
  for column in columns {
    if column != patchy_scan(column.from, column.to) { panic("among dropouts: {column} is wrong") }
    if column.missing != pyramid.count_missing(column.from, column.to) {
      panic("among dropouts: the count for {column} is wrong")
    }
  }
}

// Like `plain_scan`, but leaves out what `dropout_in` says is missing.
fn patchy_scan(from: Size, to: Size) -> Column {
  var low = i16.max_value(), high = i16.min_value(), missing = 0
  for thousand in from / 1000..to.ceil_div(1000) {
    (start, dropout) = (max(1000 * thousand, from), dropout_in(thousand))
    for i, reading in recording.read(start, min(1000 * (thousand + 1), to)) {
      if dropout.from <= start + i < dropout.to {
        missing += 1
      } else {
        (low, high) = (min(low, reading), max(high, reading))
      }
    }
  }

  extent = if missing == to - from { none } else { some(Extent { low, high }) }
  Column { from, to, extent, missing }
}
