// Checks the built package at full size, with real vector instructions and threads.
import random
import spikes { Column, Extent, Pyramid }
import ../demo/recording

fn main() {
  even = feed(() => 1 << 16)
  var rng = random.new(1)
  ragged = feed(() => rng.below(1 << rng.below(24)))

  check_view(even, ragged, 0, recording.size, 1920)
  check_view(even, ragged, 12_345, recording.size - 54_321, 1)
  for shift in 2..30 {
    reach = recording.size >> shift
    from = recording.spike_at - rng.below(reach)
    check_view(even, ragged, from, recording.spike_at + 1 + rng.below(reach), 1 + rng.below(4000))
  }

  check_while_growing()
  check_past_32_bits()
}

fn feed(next_size: fn() -> Size) -> Pyramid {
  var pyramid = Pyramid.new()
  while pyramid.size < recording.size {
    pyramid.add(recording.read(pyramid.size, min(pyramid.size + next_size(), recording.size)))
  }

  pyramid
}

// Checks a view that has the spike in it.
fn check_view(pyramid: Pyramid, other: Pyramid, from: Int, to: Int, width: Int) {
  view = "{from}..{to} in {width} columns"
  var read_back = 0
  columns = pyramid.columns(from, to, width, (a, b) => {
    read_back += b - a
    recording.read(a, b)
  })

  if columns != other.columns(from, to, width, recording.read) { panic("{view}: chunks matter") }
  if read_back > (if to - from >= 1024 * width { 510 } else { 1050 * width }) {
    panic("{view}: read back {read_back}")
  }

  var covered = from
  for column in columns {
    if not (from <= column.from <= covered) { panic("{view}: a gap before {column}") }
    if column != plain_scan(column.from, column.to) { panic("{view}: {column} is wrong") }
    covered = column.to
  }

  if columns.size != width or covered != to { panic("{view}: the columns end at {covered}") }
  if not columns.any(column => column.extent?.high == recording.spike) { panic("{view}: no spike") }
}

fn plain_scan(from: Size, to: Size) -> Column {
  var low = i16.max_value(), high = i16.min_value()
  for at in from..to by 10_000 {
    for reading in recording.read(at, min(at + 10_000, to)) {
      if reading < low { low = reading }
      if reading > high { high = reading }
    }
  }

  Column { from, to, extent: Extent { low, high } }
}

// Views a recording after each chunk, until it has five levels. Half of the chunks end within a
// reading of where the upper levels catch up.
fn check_while_growing() {
  batch = 1 << 20
  var pyramid = Pyramid.new(), rng = random.new(2)
  while pyramid.size < 48 * batch {
    size = if rng.below(2) == 0 {
      (pyramid.size + 2).round_up(batch) + rng.below(3) - 1
    } else {
      pyramid.size + 1 + rng.below(1 << (12 + rng.below(11)))
    }

    pyramid.add(recording.read(pyramid.size, size))
    (from, width) = (rng.below(1 + size / 8), 1 + rng.below(8 << rng.below(7)))
    for column in pyramid.columns(from, size, width, recording.read) {
      if column != plain_scan(column.from, column.to) {
        panic("after {size} readings: {column} is wrong")
      }
    }
  }
}

// Positions don't wrap in a recording that has more readings than 32 bits can count.
fn check_past_32_bits() {
  var pyramid = Pyramid.new()
  quiet = List.filled(1 << 20, i16(0))
  for _ in 0..4200 { pyramid.add(quiet) }
  spike_at = pyramid.size
  pyramid.add([-9])
  for _ in 0..100 { pyramid.add(quiet) }

  var reads = 0
  columns = pyramid.columns(0, pyramid.size, 1000, (from, to) => {
    reads += 1
    quiet[..to - from]
  })

  if reads > 0 { panic("the whole view read back") }
  for column in columns {
    low: i16 = if column.from <= spike_at < column.to { -9 } else { 0 }
    if column.extent != (Extent { low, high: 0 }) { panic("past 32 bits: {column} is wrong") }
  }

  if columns[999].to != 4300 * quiet.size + 1 { panic("past 32 bits: the columns end early") }
}
