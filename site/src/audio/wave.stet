// The parts that the sounds are built from. Times here are in seconds, and pitches in hertz.
import math { pi, tau }
import random

pub const sample_rate = 32_000
const rate = F64(sample_rate)

// Samples a signal and scales it to a peak of 1. Both ends are faded, so that it can't click.
pub fn record(seconds: F64, signal: fn(F64) -> F64) -> List<F32> {
  var samples = List<F32>(), peak = 0.0
  for i in 0..(seconds * rate).to_int_clamped() {
    time = F64(i) / rate
    sample = signal(time) * ramp(time / 0.002) * ramp((seconds - time) / 0.02)
    peak = max(peak, sample.abs())
    samples.push(F32(sample))
  }

  for edit sample in samples { sample /= F32(peak) }

  samples
}

// Rises smoothly from 0 to 1 as `x` does, and is flat outside that.
pub fn ramp(x: F64) -> F64 {
  if x <= 0.0 { 0.0 } else if x >= 1.0 { 1.0 } else { x * x * (3.0 - 2.0 * x) }
}

// Falls to about a third in each `lifetime`.
pub fn decay(time: F64, lifetime: F64) -> F64 { (-time / lifetime).exp() }

// A pure tone that was struck at time 0.
pub fn ring(time: F64, hertz: F64, lifetime: F64) -> F64 {
  if time > 9.0 * lifetime { 0.0 } else { (tau * hertz * time).sin() * decay(time, lifetime) }
}

const cycle_size = 512
const harmonics = 12

// One cycle of a tone, played round and round. That's far quicker than adding up its harmonics for
// every sample.
pub type Tone { cycle: List<F64>, phase: F64 = 0.0 }

// `strength` is given each harmonic's number, from 1.
pub fn Tone.new(strength: fn(F64) -> F64) -> Tone {
  var cycle = List.filled(cycle_size + 1, 0.0)
  for harmonic in 1..=harmonics {
    size = strength(F64(harmonic))
    if size < 0.002 { continue }
    for i in 0..=cycle_size {
      cycle[i] += size * (tau * F64(harmonic * i) / F64(cycle_size)).sin()
    }
  }

  Tone { cycle }
}

pub fn Tone.sine() -> Tone {
  Tone(harmonic => if harmonic == 1.0 { 1.0 } else { 0.0 })
}

pub fn Tone.next(edit self, hertz: F64) -> F64 {
  position = @phase * F64(cycle_size)
  i = position.to_int_clamped(0, cycle_size - 1)
  @phase += hertz / rate
  if @phase >= 1.0 { @phase -= 1.0 }
  @cycle[i] + (@cycle[i + 1] - @cycle[i]) * (position - F64(i))
}

// Noise in a band round one pitch, from a state-variable filter.
pub type Noise { dice: random.Rng, tuning: F64, low: F64 = 0.0, band: F64 = 0.0 }

pub fn Noise.new(hertz: F64, seed: Int = 0) -> Noise {
  Noise { dice: random.new(seed), tuning: 2.0 * (pi * hertz / rate).sin() }
}

// A `density` of 1 is a smooth hiss, and a small one is a crackle of separate grains.
pub fn Noise.next(edit self, density: F64 = 1.0) -> F64 {
  throw = @dice.float()
  grain = if throw < density { 2.0 * throw / density - 1.0 } else { 0.0 }
  @low += @tuning * @band
  @band += @tuning * (grain - @low - 0.7 * @band)
  @band
}

// The same hiss, with its treble taken off.
pub fn Noise.next_muffled(edit self) -> F64 {
  _ = @next()
  @low
}
