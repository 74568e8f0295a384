// The chords of the lullaby, which is in D major. A pitch counts semitones up from the D above
// middle C, so a deep one is negative.

pub table Chord | root: Int | third: Int {
  d_major       | 0         | 4
  e_minor       | 2         | 3
  f_sharp_minor | 4         | 3
  g_major       | 5         | 4
  a_major       | 7         | 4
  b_minor       | 9         | 3
}

pub const octave = 12
const fifth = 7

fn Chord.above_root(self, pitch: Int) -> Int { (pitch - @root).floor_mod(octave) }

pub fn Chord.has(self, pitch: Int) -> Bool {
  step = @above_root(pitch)
  step == 0 or step == @third or step == fifth
}

// The lowest root that's no lower than `floor`.
pub fn Chord.root_from(self, floor: Int) -> Int { floor + (@root - floor).floor_mod(octave) }

// The chord's lowest note that's no lower than `floor`.
pub fn Chord.note_from(self, floor: Int) -> Int {
  claim @has(result) and floor <= result
  claim every pitch in floor..result { not @has(pitch) }

  step = @above_root(floor)
  if step == 0 { return floor }
  floor - step + if step <= @third { @third } else if step <= fifth { fifth } else { octave }
}

// The chord's highest note that's below `pitch`.
pub fn Chord.note_under(self, pitch: Int) -> Int {
  claim @has(result) and result < pitch

  step = @above_root(pitch - 1)
  pitch - 1 - step + if step >= fifth { fifth } else if step >= @third { @third } else { 0 }
}

// Unisons, thirds, fourths, fifths and sixths are sweet, across any number of octaves. Seconds,
// sevenths and the tritone aren't.
pub spec fn is_consonant(a: Int, b: Int) -> Bool {
  (a - b).floor_mod(12) is 0 | 3 | 4 | 5 | 7 | 8 | 9
}

pub proof fn sounds_sweet(chord: Chord, a: Int, b: Int) {
  require chord.has(a) and chord.has(b)
  claim is_consonant(a, b)
}

expect Chord.g_major.root_from(-19) == -19
expect Chord.d_major.root_from(-19) == -12
expect Chord.b_minor.note_from(1) == 4
expect Chord.a_major.note_under(2) == -1
