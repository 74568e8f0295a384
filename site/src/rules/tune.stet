// The lullaby: sixteen bars in a rocking six-eight, at two beats to the bar.
import ./beat { Place }
import ./chord { Chord }

// One beat of the tune. The build refuses one that strays from its chord.
pub data Strain { chord: Chord, pitches: List<Int> }
  where 1 <= pitches.size <= 3 and pitches.all(pitch => chord.has(pitch))

const low_ti = -1
const doh = 0
const re = 2
const mi = 4
const fa = 5
const so = 7
const la = 9
const ti = 11
const high_doh = 12
const high_re = 14

fn over(chord: Chord, take pitches: List<Int>) -> Strain { Strain { chord, pitches } }

const strains: [Strain; 32] = [
  // The first line rocks down to a question.
  over(:d_major, [mi, so]),
  over(:g_major, [la, fa]),
  over(:d_major, [so, mi, doh]),
  over(:a_major, [re]),
  over(:b_minor, [doh, mi]),
  over(:g_major, [fa, la]),
  over(:d_major, [so, mi]),
  over(:a_major, [re]),
  // The second reaches higher, and comes home.
  over(:d_major, [mi, so]),
  over(:g_major, [la, high_doh]),
  over(:f_sharp_minor, [ti, so, mi]),
  over(:g_major, [la, la]),
  over(:d_major, [so, mi]),
  over(:e_minor, [fa, re]),
  over(:a_major, [re, low_ti]),
  over(:d_major, [doh]),
  // The third wanders off into the minor.
  over(:g_major, [la, high_doh]),
  over(:g_major, [high_doh, la, fa]),
  over(:d_major, [so, high_doh]),
  over(:d_major, [so, mi]),
  over(:e_minor, [fa, la]),
  over(:e_minor, [la, fa, re]),
  over(:b_minor, [mi, la]),
  over(:a_major, [so]),
  // The last climbs to the top of the tune, and settles.
  over(:d_major, [mi, so]),
  over(:g_major, [la, high_doh]),
  over(:a_major, [high_re, ti, so]),
  over(:b_minor, [high_doh, la]),
  over(:d_major, [so, mi]),
  over(:e_minor, [fa, la, fa]),
  over(:a_major, [re, low_ti]),
  over(:d_major, [doh]),
]

pub fn at(place: Place) -> read Strain { strains[place] }
