// A made-up recording. Each reading is worked out from its position, so any part can be read again
// and none has to be kept. A real program would read a file here.

pub const size = 1_000_000_000

// One reading is far above all the others.
pub const spike_at = 618_033_988
pub const spike: i16 = 30_000

// Each is a (from, to). The sensor is dead for a long while, and a packet is lost after the spike.
pub const dropouts = [(200_000_000, 290_000_000), (spike_at + 1, spike_at + 13)]

pub fn read(from: Size, to: Size) -> List<i16> {
  var readings = List.filled(to - from, i16(0))
  fill(edit readings, u32(from))
  if from <= spike_at < to { readings[spike_at - from] = spike }
  readings
}

// Three waves, so that there's a shape to see at each zoom, and some noise.
simd fn fill(edit readings: [i16], start: u32) {
  for i in 0..readings.size {
    at = start +% u32.wrap(i)
    mixed = at *% 0x9e37_79b9
    noise = i32(((mixed ^ (mixed >> 15)) *% 0x85eb_ca6b) >> 22) - 512
    waves = (wave(at *% 11) >> 1) + (wave(at *% 9001) >> 2) + (wave(at *% 7_000_003) >> 3)
    readings[i] = i16(waves + noise)
  }
}

// Nearly a sine, from -16,384 to 16,384, with one period over all the values of a u32.
inline fn wave(phase: u32) -> i32 {
  x = i32.wrap(phase) >> 16
  (x * (32_768 - max(x, -x))) >> 14
}
