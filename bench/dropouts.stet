// Times views and counts of a billion positions, with a thousand dropouts and with a million.
import random
import spikes { Column, Pyramid, ViewError }
import ../demo/recording

const width = 2000
const views = 21
const counts = 100_000

fn main() {
  raw = recording.read(0, 1 << 20)
  for dropouts in [1000, 1_000_000] {
    var rng = random.new(1), pyramid = Pyramid.new(), start = Clock.monotonic()
    for _ in 0..dropouts {
      missing = 1 + rng.below(200)
      pyramid.add(raw[..recording.size / dropouts - missing])
      pyramid.add_missing(missing)
    }

    Console.print("{dropouts.with_commas()} dropouts, added in {Clock.monotonic() - start}")
    for (size, is_cold) in [(pyramid.size, false), (pyramid.size, true), (2_047_999, false)] {
      time_view("{width} columns of {size.with_commas()}", is_cold, () => {
        pyramid.columns(0, size, width, (a, b) => raw[..b - a])
      })

      step = size / width
      time_view("{width} steps of {step.with_commas()}", is_cold, () => {
        pyramid.columns_by_step(0, width * step, step, (a, b) => raw[..b - a])
      })
    }

    var checksum = 0
    start = Clock.monotonic()
    for _ in 0..counts {
      to = 1 + rng.below(pyramid.size)
      checksum += pyramid.count_missing(rng.below(to), to)
    }

    time = Clock.monotonic() - start
    Console.print("  {counts.with_commas()} counts: {time} (checksum {checksum})")
  }
}

// Prints the median time. Before a cold view, other work pushes the pyramid out of the cache.
fn time_view(title: Str, is_cold: Bool, draw: fn() -> List<Column> fails ViewError) {
  var times = List<Duration>(), other = List.filled(if is_cold { 1 << 27 } else { 1 }, 0)
  for view in 0..views {
    for edit number in other { number += 1 }
    start = Clock.monotonic()
    columns = draw()
    times.push(Clock.monotonic() - start)
    other[0] += columns[view].missing
  }

  (time, cache) = (times.sorted()[views / 2], if is_cold { "cold" } else { "warm" })
  Console.print("  {title}, {cache}: {time} (checksum {other.sum()})")
}
