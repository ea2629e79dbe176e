// Times views and counts of a billion positions, with a thousand dropouts and with a million.
import random
import spikes { Pyramid }
import ../demo/recording

const width = 2000
const views = 21
const counts = 100_000

fn main() {
  raw = recording.read(0, 1 << 20)
  for dropouts in [1000, 1_000_000] {
    var rng = random.new(1), pyramid = Pyramid.new(), start = Clock.monotonic()
    for _ in 0..dropouts {
      missing = 1 + rng.below(200)
      pyramid.add(raw[..recording.size / dropouts - missing])
      pyramid.add_missing(missing)
    }

    Console.print("{dropouts.with_commas()} dropouts, added in {Clock.monotonic() - start}")
    time_view(pyramid, raw, pyramid.size, is_cold: false)
    time_view(pyramid, raw, pyramid.size, is_cold: true)
    time_view(pyramid, raw, 2_047_999, is_cold: false)

    var checksum = 0
    start = Clock.monotonic()
    for _ in 0..counts {
      to = 1 + rng.below(pyramid.size)
      checksum += pyramid.count_missing(rng.below(to), to)
    }

    time = Clock.monotonic() - start
    Console.print("  {counts.with_commas()} counts: {time} (checksum {checksum})")
  }
}

// Prints the median time. Before a cold view, other work pushes the pyramid out of the cache.
fn time_view(pyramid: Pyramid, raw: [i16], size: Size, is_cold: Bool) {
  var times = List<Duration>(), other = List.filled(if is_cold { 1 << 27 } else { 1 }, 0)
  for view in 0..views {
    for edit number in other { number += 1 }
    start = Clock.monotonic()
    columns = pyramid.columns(0, size, width, (a, b) => raw[..b - a])
    times.push(Clock.monotonic() - start)
    other[0] += columns[view].missing
  }

  (time, cache) = (times.sorted()[views / 2], if is_cold { "cold" } else { "warm" })
  Console.print(
    "  {width} columns of {size.with_commas()}, {cache}: {time} (checksum {other.sum()})"
  )
}
