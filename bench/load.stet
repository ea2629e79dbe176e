// Times a charting program's day: 20 recordings of a billion readings, each of which is fed to a
// pyramid and then viewed 1,500 times. It needs 2 GB, since each recording is made beforehand.
import random
import spikes { Column, Extent, Pyramid }

const recording_size = 1_000_000_000
const views = 1500
const closest_view = 300

// The recording wanders in straight lines of this many readings.
const stretch = 1024

table Source | title: Str {
  file       | "10 fed in chunks of 65,536"
  bulk       | "5 fed in chunks of 4,000,000"
  sensor     | "5 fed in chunks of 50 to 2,000"
}

fn main() {
  var readings = List.filled(recording_size, i16(0))
  var feeding = [0s; 3], viewing = 0s, checksum: u64 = 0
  for number in 0..20 {
    var rng = random.new(u64(number))
    make_up(edit readings, edit rng)
    source: Source = if number % 2 == 0 { :file } else if number % 4 == 1 { :bulk } else { :sensor }
    sizes = chunk_sizes(source, edit rng)

    start = Clock.monotonic()
    pyramid = feed(readings, sizes)
    feeding[Int(source)] += Clock.monotonic() - start

    for view in 0..views {
      // The zoom sweeps in from the whole recording 15 times, by steps of one ratio.
      step = view % 100 * 15 + view / 100
      zoom = (F64(closest_view) / F64(recording_size)).pow(F64(step) / F64(views - 1))
      size = (F64(recording_size) * zoom).to_int_clamped(closest_view, recording_size)
      from = rng.below(recording_size - size + 1)
      width = 1920 << rng.below(2)

      asked = Clock.monotonic()
      columns = pyramid.columns(from, from + size, width, (a, b) => readings[a..b])
      viewing += Clock.monotonic() - asked
      checksum = checksum *% 31 +% checksum_of(columns)
    }
  }

  for source in Source.all { Console.print("{source.title}: {feeding[Int(source)]}") }
  Console.print("30,000 views: {viewing}")
  Console.print("in all: {feeding[0] + feeding[1] + feeding[2] + viewing}")
  Console.print("checksum of every column: {checksum}")
}

fn feed(readings: [i16], sizes: [Size]) -> Pyramid {
  var pyramid = Pyramid.new(), at = 0
  for size in sizes {
    pyramid.add(readings[at..at + size])
    at += size
  }

  pyramid
}

fn chunk_sizes(source: Source, edit rng: random.Rng) -> List<Size> {
  var sizes = List<Size>(), left = recording_size
  while left > 0 {
    size = min(left, match source {
      :file => 65_536
      :bulk => 4_000_000
      :sensor => 50 + rng.below(1951)
    })

    sizes.push(size)
    left -= size
  }

  sizes
}

// Wandering values, with noise and a few lone spikes.
fn make_up(edit readings: [i16], edit rng: random.Rng) {
  var levels: List<i32> = [0]
  for i in 0..readings.size.ceil_div(stretch) {
    levels.push(i32((levels[i] + rng.below(401) - 200).clamp(-20_000, 20_000)))
  }

  salt = u32(rng.below(1 << 32))
  readings.parallel_chunks(stretch, (at, edit part) => {
    fill(edit part, levels[at / stretch], levels[at / stretch + 1], salt +% u32(at))
  })

  for _ in 0..10 {
    readings[rng.below(readings.size)] = i16(30_000 - 60_000 * rng.below(2))
  }
}

simd fn fill(edit part: [i16], first: i32, last: i32, salt: u32) {
  for i in 0..part.size {
    mixed = (salt +% u32.wrap(i)) *% 0x9e37_79b9
    noise = i32(((mixed ^ (mixed >> 15)) *% 0x85eb_ca6b) >> 25) - 64
    part[i] = i16(first + (last - first) * i32(i) / stretch + noise)
  }
}

fn checksum_of(columns: [Column]) -> u64 {
  var sum: u64 = 0
  for column in columns {
    Extent { low, high } = column.extent else panic("nothing is missing")
    extent = Int(low) * 65_536 + high
    sum = sum *% 1_000_003 +% u64.wrap(column.from *% 7919 +% column.to *% 104_729 +% extent)
  }

  sum
}
