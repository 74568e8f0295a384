// What the balls hum. Each pair of balls shares one line of the lullaby's arrangement, and every
// note of every line is taken from the chord of its beat. That's why any two snowmen harmonize.
import ./beat { Place }
import ./chord { octave }
import ./pace { Turns }
import ./tower { Level, Pair, Side, Tower }
import ./tune

// A note starts in one of the equal slots that a beat is cut into.
pub const slots_per_beat = 3

// A head sings the tune an octave up unless it has made this many turns.
const turns_for_low_tune = 11

// The harmony drops sooner, or a fourth ball that passed the gutters on its tenth turn would sing
// higher than if it had stopped at nine.
const turns_for_low_harmony = 10

pub data Note { side: Side, pitch: Int, slot: Int, slots: Int }

// The notes of one beat, as rungs up the ladder of its chord.
type Rung = Int where 0 <= it <= 2
type Rungs = List<Rung> where 1 <= it.size <= 3

// The figures that go with the tune. Each is a call of two beats, and then the same call again
// with one more note in it.
table figure(level: Level, step: Int) -> Rungs {
  0 | 1 => [0]
  0 | _ => [0, 2]
  1 | 1 => [1, 0]
  1 | 3 => [2, 1, 0]
  1 | _ => [1]
  2 | 1 => [1]
  2 | 3 => [1, 2]
  2 | _ => [0, 1, 2]
  _ | 1 => [0]
  _ | 3 => [0, 1]
  _ | _ => [2, 1]
}

// The heads have the tune. The balls under them join in, in harmony, if they're past the gutters.
fn follows_tune(pair: Pair) -> Bool {
  pair.is_heads() or (pair.level == 3 and pair.is_past_gutters)
}

fn note_count(pair: Pair, place: Place) -> Size {
  if follows_tune(pair) { tune.at(place).pitches.size } else { figure(pair.level, place % 4).size }
}

// The tune only ever moves by an octave, so that it stays the same tune.
fn tune_pitch(pair: Pair, place: Place, index: Size) -> Int {
  strain = tune.at(place)
  melody = strain.pitches[index]
  sung = if pair.is_heads() { melody } else { strain.chord.note_under(melody) }
  turns_for_low = if pair.is_heads() { turns_for_low_tune } else { turns_for_low_harmony }
  if pair.turns >= turns_for_low { sung } else { sung + octave }
}

// Each turn lowers the foot of the ladder by a semitone. The bottom ball's stands on the root.
fn figure_pitch(pair: Pair, place: Place, index: Size) -> Int {
  harmony = tune.at(place).chord
  foot = if pair.level == 0 {
    harmony.root_from(13 - pair.turns)
  } else {
    harmony.note_from(18 - pair.turns)
  }

  middle = harmony.note_from(foot + 1)
  ladder = [foot, middle, harmony.note_from(middle + 1)]
  ladder[figure(pair.level, place % 4)[index]]
}

// Below the gutters the rivals take a bar each. Above them the two interlock, as their builders
// did: yours has the beats, and the neighbor's has the gaps.
fn singer(pair: Pair, place: Place, index: Size) -> Side {
  is_yours = if pair.is_past_gutters { index == 0 } else { place % 4 < 2 }
  if is_yours { :you } else { :neighbor }
}

// When a note starts and how long it lasts, in slots. Two notes in a beat go long, short.
table rhythm(count: Size, index: Size) -> (Int, Int) {
  1 | _ => (0, 3)
  2 | 0 => (0, 2)
  2 | _ => (2, 1)
  _ | _ => (index, 1)
}

fn note(pair: Pair, place: Place, index: Size) -> Note {
  require index < note_count(pair, place)
  claim tune.at(place).chord.has(result.pitch)

  (slot, slots) = rhythm(note_count(pair, place), index)
  pitch = if follows_tune(pair) {
    tune_pitch(pair, place, index)
  } else {
    figure_pitch(pair, place, index)
  }

  Note { side: singer(pair, place, index), pitch, slot, slots }
}

// What both balls of a pair hum during one beat.
pub fn notes(pair: Pair, place: Place) -> List<Note> {
  claim result.size > 0
  claim every sung in result { tune.at(place).chord.has(sung.pitch) }

  // No note is held over into the next chord.
  claim every sung in result { 0 <= sung.slot < sung.slot + sung.slots <= slots_per_beat }

  // The first note is on the beat, and each of the others starts as the one before it ends.
  claim result[0].slot == 0
  claim every i in 1..result.size { result[i].slot == result[i - 1].slot + result[i - 1].slots }
  claim if pair.is_past_gutters {
    every sung in result { (sung.side == :you) == (sung.slot == 0) }
  }

  List.filled_by(note_count(pair, place), index => note(pair, place, index))
}

// No two balls ever clash, whatever their sizes, their heights and their owners.
pub proof fn any_balls_harmonize(one: Pair, other: Pair, place: Place) {
  claim every a in notes(one, place) {
    every b in notes(other, place) { chord.is_consonant(a.pitch, b.pitch) }
  }
}

// Rolling longer never raises a note of a ball's part, on either side of the gutters.
pub proof fn longer_is_deeper(pair: Pair, more: Turns, place: Place, index: Size) {
  require more >= pair.turns and index < note_count(pair, place)

  spec drop =
    note(pair, place, index).pitch - note(Pair { ..pair, turns: more }, place, index).pitch
  claim drop >= 0
}

// That holds on any two snowmen, except where just one has its fourth ball past the gutters, since
// those two balls sing different parts. The tests compare them as whole phrases.
pub proof fn longer_is_deeper_on_any_snowman(one: Tower, other: Tower, level: Level, place: Place) {
  require level < one.balls.size and level < other.balls.size
  require one.balls[level] <= other.balls[level]
  require level != 3 or one.pair(level).is_past_gutters == other.pair(level).is_past_gutters

  spec shorter = notes(one.pair(level), place)
  spec longer = notes(other.pair(level), place)
  claim longer.size == shorter.size
  claim every i, sung in longer { sung.pitch <= shorter[i].pitch }
}

// Between them, any two heads hum the whole tune, note for note.
pub proof fn heads_share_the_tune(heads: Pair, place: Place) {
  require heads.level == 4

  spec lift = if heads.turns >= turns_for_low_tune { 0 } else { 12 }
  claim notes(heads, place).size == tune.at(place).pitches.size
  claim every i, sung in notes(heads, place) { sung.pitch == tune.at(place).pitches[i] + lift }
}
