// Every sound in the game, worked out sample by sample.
import ../rules/pace { Length, Turns }
import ../rules/snow { Snow }
import ../rules/tower { Side }
import ./wave { Noise, Tone, decay, ramp, record, ring }

pub type Sound =
  | hum(side: Side, pitch: Int, length: Int)
  | chime(pitch: Int)
  | huff(pitch: Int)
  | crunch(turns: Turns, snow: Snow)
  | swish(length: Length)
  | pat
  | knock
  | scuff
  | thud

pub fn render(sound: Sound) -> List<F32> {
  match sound {
    :hum(side, pitch, length) => hum(side, hertz_of(pitch), F64(length) / 1000.0)
    :chime(pitch) => chime(hertz_of(pitch))
    :huff(pitch) => huff(pitch)
    :crunch(turns, snow) => crunch(turns, texture(snow))
    :swish(length) => swish(F64(length) / 1000.0)
    :pat => thump(1300.0, 220.0, 0.022)
    :knock => knock()
    :scuff => scuff()
    :thud => thump(420.0, 73.4, 0.07)
  }
}

fn hertz_of(pitch: Int) -> F64 { 440.0 * (F64(pitch - 7) / 12.0).exp2() }

// How much a throat that resonates at `center` favors a harmonic at `hertz`.
fn resonance(hertz: F64, center: F64) -> F64 { 1.0 / (1.0 + ((hertz - center) / 220.0).powi(2)) }

// Your snowman sings a round "oo", and the neighbor's a reedier "mm". The resonance stays put as
// the pitch moves, so a big ball is throaty and a small one is as pure as an ocarina.
fn throat(side: Side, hertz: F64) -> Tone {
  Tone(harmonic => match side {
    :you => (1.0 + 3.5 * resonance(harmonic * hertz, 430.0)) / harmonic.pow(2.1)
    :neighbor => (1.0 + 2.5 * resonance(harmonic * hertz, 560.0)) / harmonic.pow(1.8)
  })
}

fn hum(side: Side, hertz: F64, seconds: F64) -> List<F32> {
  var voice = throat(side, hertz), vibrato = Tone.sine()

  // A note fades out as the next one fades in, so that a line is sung on one breath.
  end = seconds + 0.07
  record(end, time => {
    bend = 0.004 * ramp((time - 0.15) / 0.4) * vibrato.next(5.0)
    breath = ramp(time / 0.05) * ramp((end - time) / 0.14) / (1.0 + 0.9 * time)
    voice.next(hertz * (1.0 + bend)) * breath
  })
}

// A tooth of a music box.
fn chime(hertz: F64) -> List<F32> {
  record(0.9, time => {
    tone = ring(time, hertz, 0.24) + 0.2 * ring(time, 2.0 * hertz, 0.07)
    (tone + 0.12 * ring(time, 5.0 * hertz, 0.015)) * ramp((0.9 - time) / 0.3)
  })
}

// It's mostly breath, but there's a note in it.
fn huff(pitch: Int) -> List<F32> {
  hertz = hertz_of(pitch)
  var breath = Noise(750.0, seed: pitch), voice = throat(:neighbor, hertz)
  record(0.19, time => {
    air = breath.next_muffled() * ramp(time / 0.02) * decay(time, 0.06)
    grunt = voice.next(hertz) * ramp((time - 0.01) / 0.04) * decay(time, 0.07)
    (air + 0.08 * grunt) * ramp((0.19 - time) / 0.07)
  })
}

// How high a crunch's grains are pitched, how many there are and how long they go on, against
// Packed's, and how much of a thump there is under them.
data Texture { pitch: F64, density: F64, length: F64, thump: F64 }

// Powder is a fine, dry hiss, and Wet is a low, coarse creak.
table texture(snow: Snow) -> Texture {
  :powder => Texture { pitch: 1.55, density: 5.0, length: 0.7, thump: 0.2 }
  :packed => Texture { pitch: 1.0, density: 1.0, length: 1.0, thump: 0.5 }
  :wet    => Texture { pitch: 0.7, density: 0.35, length: 1.1, thump: 0.8 }
}

// A larger ball crunches lower and longer. The start is always sharp, since that's the beat.
fn crunch(turns: Turns, feel: Texture) -> List<F32> {
  size = F64(turns)
  var crust = Noise(feel.pitch * (2300.0 - 32.0 * size), seed: turns)
  var packing = Noise(feel.pitch * (800.0 - 10.0 * size), seed: -turns)
  record(0.24, time => {
    grains = crust.next(density: 0.03 * feel.density + 0.6 * decay(time, 0.015))
      + 1.6 * packing.next(density: 0.1 * feel.density)

    // Squashing the loudest grains gives the crunch some body, where it would otherwise click.
    (4.0 * grains).tanh() * decay(time, feel.length * (0.05 + 0.0008 * size))
      + feel.thump * ring(time, 160.0 - 2.4 * size, 0.03)
  })
}

// The ball swells toward each crunch, so that the ear can tell when it's coming.
fn swish(seconds: F64) -> List<F32> {
  var snow = Noise(520.0)
  record(seconds, time => snow.next(density: 0.05) * (0.15 + (time / seconds).powi(3)))
}

fn thump(hiss: F64, hertz: F64, lifetime: F64) -> List<F32> {
  var snow = Noise(hiss)
  record(
    6.0 * lifetime,
    time => 2.0 * snow.next() * decay(time, lifetime) + 0.6 * ring(time, hertz, lifetime),
  )
}

// Knuckles on a plank.
fn knock() -> List<F32> {
  record(0.16, time => {
    body = 0.7 * ring(time, 220.0, 0.028) + ring(time, 587.0, 0.02)
    body + 0.6 * ring(time, 1010.0, 0.011) + 0.3 * ring(time, 1870.0, 0.005)
  })
}

// A mitten that slips. It has no sharp edge, so it can't be taken for the beat.
fn scuff() -> List<F32> {
  var wool = Noise(420.0)
  record(0.14, time => wool.next_muffled() * ramp(time / 0.04) * ramp((0.14 - time) / 0.1))
}

// What one ear hears of a clap between the houses.
pub fn echo(ear: Int) -> List<F32> {
  var air = Noise(1100.0, seed: ear), walls = Noise(350.0, seed: ear + 2)
  record(1.5, time => (air.next() + walls.next()) * ramp((time - 0.015) / 0.02) * decay(time, 0.22))
}
