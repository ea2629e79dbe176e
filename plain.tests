// What the tests compare the package with. Nothing here calls the package's code.
import random

// The low and high of some readings, by a plain scan.
pub fn scan(readings: [i16]) -> (i16, i16) {
  var low = readings[0], high = readings[0]
  for reading in readings {
    if reading < low { low = reading }
    if reading > high { high = reading }
  }

  (low, high)
}

// Readings that wander, with an occasional spike. White noise wouldn't do, as any long run of it
// has nearly the same low and high, which would hide a range that's a little off.
pub fn wandering(size: Size, seed: u64) -> List<i16> {
  var rng = random.new(seed), level = rng.below(40_001) - 20_000, readings = List<i16>()
  for _ in 0..size {
    level = (level + rng.below(21) - 10).clamp(-32_768, 32_767)
    readings.push(i16(if rng.below(5000) == 0 { rng.below(65_536) - 32_768 } else { level }))
  }

  readings
}
