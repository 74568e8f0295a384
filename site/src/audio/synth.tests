import math { tau }

// The strength of one pitch in a sound's first quarter of a second.
fn strength_at(samples: [F32], hertz: F64) -> F64 {
  var across = 0.0, up = 0.0
  for i, sample in samples[..8000] {
    angle = tau * hertz * F64(i) / 32_000.0
    across += F64(sample) * angle.cos()
    up += F64(sample) * angle.sin()
  }

  across.hypot(up)
}

// The energy in each hundredth of a second.
fn energies(samples: [F32]) -> List<F64> {
  List.filled_by(
    samples.size / 320,
    i => math.sum_of(samples[i * 320..(i + 1) * 320], x => F64(x * x)),
  )
}

test "hums and chimes are in tune" {
  (pitch, hertz) = each((-19, 98.0), (-12, 146.83), (0, 293.66), (7, 440.0), (26, 1318.51))
  samples =
    render(each(Sound.hum(:you, pitch, 400), Sound.hum(:neighbor, pitch, 400), Sound.chime(pitch)))
  for astray in [0.5, 0.944, 0.99, 1.01, 1.059, 1.5, 2.0] {
    expect strength_at(samples, hertz) > strength_at(samples, hertz * astray)
  }
}

test "whatever marks the beat is at its loudest within 20 ms" {
  snow = each(Snow.all)
  for sound in List.filled_by(33, turns => Sound.crunch(turns, snow)) + [:pat, :knock] {
    loudness = energies(render(sound))
    expect loudness[2..].all(later => later < max(loudness[0], loudness[1]))
  }
}

test "every sound starts and ends in silence, and peaks at exactly 1" {
  sounds: List<Sound> = [
    :hum(:you, -19, 1312),
    :hum(:neighbor, 33, 233),
    :chime(26),
    :huff(-13),
    :crunch(32, each(Snow.all)),
    :swish(700),
    :swish(1312),
    :pat,
    :knock,
    :scuff,
    :thud,
  ]
  for sound in sounds {
    samples = render(sound)
    expect samples[0] == 0.0 and samples[samples.size - 1].abs() < 0.001
    expect samples.all(x => x.abs() <= 1.0) and samples.any(x => x.abs() == 1.0)
  }
}

// The share of a sound that's treble, which the differences between its samples hold.
fn brightness(samples: [F32]) -> F64 {
  steps =
    math.sum_of_pairs(samples[1..], samples[..samples.size - 1], (a, b) => F64((a - b) * (a - b)))
  steps / math.sum_of(samples, x => F64(x * x))
}

test "at every size, Powder crunches far brighter than Packed, and Wet far duller" {
  turns: Turns = each(1..=32)
  levels = Snow.all.map(snow => brightness(render(:crunch(turns, snow))))
  expect levels[0] > 1.5 * levels[1] and levels[1] > 1.5 * levels[2]
}
