// The sound of sliding pins, which is a great many tiny clinks at random moments.
import math { tau }
import random

pub const sample_rate = 44100
const clink_count = 1600
const clink_length = 260

// A second of it, which loops without a seam.
pub fn samples() -> List<F32> {
  var rng = random.new(1), wave = List.filled(sample_rate, 0.0)
  for _ in 0..clink_count {
    start = rng.below(sample_rate)
    radians_per_sample = (2800.0 + 6500.0 * rng.float()) * tau / F64(sample_rate)
    var level = 0.3 * rng.float() * rng.float()
    for i in 0..clink_length {
      wave[(start + i) % sample_rate] += level * (F64(i) * radians_per_sample).sin()
      level *= 0.98
    }
  }

  wave.map(sample => F32(sample))
}

// Separate clinks add up as the square root of their number.
pub fn loudness(moving_pins: Int) -> F64 { min(F64(moving_pins).sqrt() / 70.0, 0.7) }
