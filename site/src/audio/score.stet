// Turns a beat into the sounds that go with it, and says how loud each is and where it comes from.
import ../rules/beat { Beat }
import ../rules/drill { Drill }
import ../rules/phrase { Note, slots_per_beat }
import ../rules/tower { Pair, Side }
import ../rules/tune
import ./synth { Sound }

// The neighbor huffs in the last slot of a beat, which leads the ear into the next crunch.
pub const huff_slot = 2

// A chime that's later than this would be heard as a beat of its own.
const chime_leeway = 140

// `pan` runs from -1, in your yard on the left, to 1 in the neighbor's.
pub data Cue { at: Int, sound: Sound, gain: F64, pan: F64 }

spec fn written_pitch(sound: Sound) -> Int? {
  match sound {
    :hum(_, pitch, _) | :chime(pitch) | :huff(pitch) => pitch
    :crunch(_, _) | :swish(_) | :pat | :knock | :scuff | :thud => none
  }
}

spec fn fits_chord(current: Beat, cue: Cue) -> Bool {
  pitch = written_pitch(cue.sound) else return true
  tune.at(current.place).chord.has(pitch)
}

spec fn is_hum_of(cue: Cue, sung: Sung) -> Bool {
  cue.at == sung.at and cue.sound == :hum(sung.note.side, sung.note.pitch, sung.length)
}

// With a `soloist`, the other snowman keeps quiet.
pub fn cues(current: Beat, soloist: Side? = none) -> List<Cue> {
  // Just the turns crunch, and just the tapped beats knock, at the time that presses are judged by.
  claim (any cue in result { cue.sound is :crunch(_, _) }) == (current.act == :roll)
  claim (any cue in result { cue.sound is :knock }) == current.is_tapped
  claim (any cue in result { cue.sound is :pat }) == (current.act is :count(_))
  claim every cue in result {
    if cue.sound is :crunch(_, _) | :knock | :pat { cue.at == current.at }
  }

  // He huffs in each of your turns and in one more, but never so near a crunch that it's a hit.
  claim (any cue in result { cue.sound is :huff(_) }) == (current.act is :roll | :lift)
  claim every cue in result {
    if cue.sound is :huff(_) {
      leeway = current.tower.snow.leeway
      current.at + leeway < cue.at < current.at + current.length - leeway
    }
  }

  claim every cue in result { fits_chord(current, cue) }
  claim every sung in choir(current, soloist) {
    any cue in result { is_hum_of(cue, sung) }
  }

  yard_work(current) + choir(current, soloist).flat_map(sung => voice(current, sung))
}

fn slot_time(current: Beat, slot: Int) -> Int {
  current.at + current.length * slot / slots_per_beat
}

fn yours(at: Int, sound: Sound, gain: F64) -> Cue { Cue { at, sound, gain, pan: -0.25 } }

fn neighbors(at: Int, sound: Sound, gain: F64) -> Cue { Cue { at, sound, gain, pan: 0.65 } }

fn yard_work(current: Beat) -> List<Cue> {
  at = current.at
  swish = yours(at, :swish(current.length), 0.07)
  var work: List<Cue> = match current.act {
    :count(4) => [yours(at, :pat, 0.3), swish]
    :count(_) => [yours(at, :pat, 0.3)]
    :roll => [yours(at, :crunch(current.turns, current.tower.snow), 0.42), swish, huff(current)]
    :lift => [huff(current)]
    :show(1) => [yours(at, :thud, 0.28)]
    :show(3) => [neighbors(at, :thud, 0.3)]
    :show(_) | :wait | :lullaby => []
  }

  if current.is_tapped { work.push(knock(at)) }
  work
}

fn knock(at: Int) -> Cue { Cue { at, sound: :knock, gain: 0.45, pan: 0.15 } }

pub fn warm_up(round: Drill) -> List<Cue> {
  // Nothing sounds but sixteen knocks, at the times that the latenesses are taken from.
  claim result.size == 16
  claim every i, cue in result { cue.sound is :knock and cue.at == round.knock_at(i) }

  List.filled_by(drill.knocks, i => knock(round.knock_at(i)))
}

// The huffs have the neighbor's half of the tune in them, long before anyone knows it.
fn huff(current: Beat) -> Cue {
  pitches = tune.at(current.place).pitches
  neighbors(slot_time(current, huff_slot), :huff(pitches[pitches.size - 1] - 12), 0.2)
}

// A note, with the pair of balls that it comes from and its time. The picture shows these too.
pub data Sung { pair: Pair, note: Note, at: Int, length: Int }

pub fn choir(current: Beat, soloist: Side?) -> List<Sung> {
  claim every sung in result { tune.at(current.place).chord.has(sung.note.pitch) }

  // Whatever else is going on, each ball that has landed sings every note of its part.
  claim every pair in current.tower.pairs() {
    every note in phrase.notes(pair, current.place) {
      if pair.level < current.balls_on(note.side) and (soloist else note.side) == note.side {
        any sung in result { sung.pair == pair and sung.note == note }
      }
    }
  }

  var all = List<Sung>()
  for pair in current.tower.pairs() {
    for note in phrase.notes(pair, current.place) {
      if pair.level >= current.balls_on(note.side) { continue }
      if soloist is some(side) and side != note.side { continue }
      at = slot_time(current, note.slot)
      all.push(Sung { pair, note, at, length: slot_time(current, note.slot + note.slots) - at })
    }
  }

  all
}

fn voice(current: Beat, sung: Sung) -> List<Cue> {
  Sung { pair, note, at, length } = sung
  pan = if note.side == :you { -distance(current) } else { distance(current) }
  gain = loudness(current, pair, note)
  hum = Cue { at, sound: :hum(note.side, note.pitch, length), gain, pan }

  // The heads take over the music box that your presses have been playing.
  if pair.is_heads() { [hum, Cue { at, sound: :chime(note.pitch), gain: 0.1, pan }] } else { [hum] }
}

// The two voices start far apart, and draw together as the snowmen climb.
fn distance(current: Beat) -> F64 {
  climbed = F64(current.tower.height(:you, current.tower.balls.size)) / F64(tower.gutter_height)
  if climbed > 1.0 { 0.2 } else { 0.85 - 0.4 * climbed }
}

// The newest pair sings out, and the others make room for it. High notes are held back, since the
// ear is keener there.
fn loudness(current: Beat, pair: Pair, note: Note) -> F64 {
  is_newest = pair.level == current.tower.balls.size - 1
  part = if is_newest { 0.17 } else if pair.level == 0 { 0.115 } else { 0.065 }
  under_crunches = if current.act.is_followed() { 0.6 } else { 1.0 }
  part * under_crunches * (F64(-note.pitch) / 30.0).exp2()
}

// A press on the beat plays your half of the tune. If the speaker can't sound it before `soonest`,
// and that's well after the crunch, it waits for a slot so as to stay in rhythm.
pub fn reward(current: Beat, soonest: Int) -> Cue? {
  claim if result is some(cue) { fits_chord(current, cue) and cue.at >= soonest }

  at = if soonest <= current.at + chime_leeway {
    max(soonest, current.at)
  } else {
    try [slot_time(current, 1), slot_time(current, 2)].first_where(time => time >= soonest)
  }

  yours(at, :chime(tune.at(current.place).pitches[0] + 12), 0.16)
}

pub fn fumble(at: Int) -> Cue { yours(at, :scuff, 0.14) }
