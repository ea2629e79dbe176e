// Times feeding a billion readings in chunks of several sizes, and then views at several zooms.
import spikes { Pyramid }
import ../demo/recording

const width = 2000
const views = 200

fn main() {
  var pyramid = Pyramid.new()
  for chunk_size in [100, 1 << 12, 1 << 16, 1 << 18, 1 << 20, 1 << 24, 1 << 28] {
    // The same chunk is added each time, so that making up readings isn't timed.
    chunk = recording.read(0, chunk_size)
    start = Clock.monotonic()
    pyramid = Pyramid.new()
    while pyramid.size < recording.size {
      pyramid.add(chunk[..min(chunk_size, recording.size - pyramid.size)])
    }

    Console.print("add, in chunks of {chunk_size.with_commas()}: {Clock.monotonic() - start}")
  }

  // The reads are only copies, from readings that are in memory.
  raw = recording.read(0, spikes.max_read)
  for size in [999_000_000, 100_000_000, 30_000_000, 2_048_000, 2_047_999, 100_000, 2000] {
    var checksum = 0
    start = Clock.monotonic()
    for view in 0..views {
      from = (recording.size - size) / views * view
      columns = pyramid.columns(from, from + size, width, (a, b) => raw[..b - a])
      checksum += columns[view].extent?.high else panic("nothing is missing")
    }

    time = (Clock.monotonic() - start) / views
    Console.print("{width} columns of {size.with_commas()} readings: {time} (checksum {checksum})")
  }

  for step in [400_000, 60_000, 1025, 1000, 50, 1] {
    var checksum = 0
    start = Clock.monotonic()
    for view in 0..views {
      from = (recording.size - width * step) / views * view
      columns = pyramid.columns_by_step(from, from + width * step, step, (a, b) => raw[..b - a])
      checksum += columns[view].extent?.high else panic("nothing is missing")
    }

    time = (Clock.monotonic() - start) / views
    Console.print("{width} steps of {step.with_commas()}: {time} (checksum {checksum})")
  }
}
