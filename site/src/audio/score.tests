import math
import ../rules/samples { Knack, beats_of }
import ../rules/snow { Snow }
import ./wave

const best = [32, 28, 24, 20, 16]

fn first_beat(snow: Snow, is_wanted: fn(Beat) -> Bool) -> Beat {
  beats_of(best, snow).first_where(one => is_wanted(one)) else panic("the game has no such beat")
}

test "each turn starts with one crunch, and the neighbor huffs out of reach of both ends" {
  snow = each(Snow.all)
  for turn in beats_of(best, snow).filter(one => one.act == :roll) {
    crunches = cues(turn).filter(cue => cue.sound is :crunch(_, _))
    expect crunches.map(cue => (cue.at, cue.sound)) == [(turn.at, Sound.crunch(turn.turns, snow))]
    huffs = cues(turn).filter(cue => cue.sound is :huff(_))
    expect huffs.size == 1 and turn.at + snow.leeway < huffs[0].at < turn.ends_at() - snow.leeway
  }
}

test "the neighbor huffs through one more turn than you on every ball" {
  all = beats_of([9, 28, 5, 12, 16], each(Snow.all)).flat_map(one => cues(one))
  expect all.count(cue => cue.sound is :crunch(_, _)) == 70
  expect all.count(cue => cue.sound is :huff(_)) == 75
}

test "the neighbor's head is silent until it has landed" {
  heads =
    beats_of(best, each(Snow.all)).filter(one => one.tower.is_finished() and one.act is :show(_))
  chimes = heads.map(one => cues(one).count(cue => cue.sound is :chime(_) and cue.pan > 0.0))
  expect chimes == [0, 0, 1, 0]
}

test "the voices draw together as the snowmen climb" {
  shows = beats_of([10, 10, 10, 10, 10], each(Snow.all)).filter(one => one.act == :show(1))
  expect shows.map(one => distance(one).to_fixed(2)) == ["0.75", "0.64", "0.54", "0.20", "0.20"]
}

test "a hit chimes with its crunch, or else in a later slot" {
  (snow, slot, next) = each((Snow.powder, 255, 510), (:packed, 238, 476), (:wet, 272, 544))
  turn = first_beat(snow, one => one.act == :roll)
  delays = [-90, 60, 150, 300, next + 24].map(
    late => reward(turn, turn.at + late).map(cue => cue.at - turn.at)
  )
  expect delays == [some(0), some(60), some(slot), some(next), none]
  expect reward(turn, turn.at)?.sound == :chime(16)
}

// What comes out of the left speaker, which is the busier, from `start` on.
fn left_channel(all: [Cue], start: Int) -> List<F64> {
  var mix = List.filled(4 * wave.sample_rate, 0.0)
  for cue in all {
    offset = (cue.at - start) * wave.sample_rate / 1000
    gain = cue.gain * ((cue.pan + 1.0) * math.pi / 4.0).cos()
    for i, sample in synth.render(cue.sound) { mix[offset + i] += gain * F64(sample) }
  }

  mix
}

fn is_loud_but_unclipped(mix: [F64]) -> Bool {
  mix.any(x => x > 0.1) and mix.all(x => x.abs() < 1.0)
}

test "the full choir doesn't clip" {
  beats = beats_of(each(best, [5, 5, 5, 5, 5]), each(Snow.all))
  for i, one in beats {
    if one.tower.is_finished() and one.act is :show(_) {
      expect is_loud_but_unclipped(left_channel(cues(one) + cues(beats[i + 1]), one.at))
    }
  }
}

test "a crunch, a knock, a chime and eight balls don't clip together" {
  for one in beats_of(best, each(Snow.all))
      .filter(it => it.act == :roll and it.tower.balls.size == 4) {
    turn = one.next(:carry_on, samples.form_after_misses(2))
    chime = reward(turn, turn.at) else panic("a hit on time always chimes")
    expect is_loud_but_unclipped(left_channel(cues(turn) + [chime], turn.at))
  }
}

// The differences between samples hold a sound's treble.
fn treble(mix: [F64]) -> F64 {
  math.sum_of_pairs(mix[1..], mix[..mix.size - 1], (a, b) => (a - b) * (a - b))
}

test "the crunch stands out from all else in its beat, even under eight balls" {
  beats = beats_of(each(best, [5, 5, 5, 5, 16]), each(Snow.all))
  for turn in beats.filter(it => it.act == :roll and it.tower.balls.size == 4) {
    mix = left_channel(cues(turn), turn.at)
    for later in 2..14 {
      expect treble(mix[..1600]) > 8.0 * treble(mix[later * 1600..(later + 1) * 1600])
    }
  }
}

fn pitch_of(cue: Cue) -> Int? {
  match cue.sound {
    :hum(_, pitch, _) | :chime(pitch) | :huff(pitch) => pitch
    else => none
  }
}

test "no beat sends the speaker a second, a seventh or a tritone" (knack: Knack) {
  for one in beats_of(knack.built().balls.map(turns => Int(turns)), knack.snow) {
    var sent = cues(one)
    if reward(one, one.at) is some(chime) { sent.push(chime) }
    pitches = sent.filter_map(cue => pitch_of(cue))
    expect pitches.all(a => pitches.all(b => (a - b).abs() % 12 is not 1 | 2 | 6 | 10 | 11))
  }
}

test "the lullaby sends each note of each ball once, in its own voice and in its slot" (
  knack: Knack,
) {
  built = knack.built()
  var current = Beat.encore(built)
  for place in 0..32 {
    current = current.next(:carry_on, samples.form_after_misses(0))
    times = List.filled_by(4, slot => current.at + slot * current.length / 3)
    written = built.pairs().flat_map(pair => phrase.notes(pair, place)).map(note => {
      (start, end) = (times[note.slot], times[note.slot + note.slots])
      (start, Sound.hum(note.side, note.pitch, end - start), note.side == :you)
    })

    hums = cues(current).filter(cue => cue.sound is :hum(_, _, _) and cue.gain > 0.02)
    expect hums.map(cue => (cue.at, cue.sound, cue.pan < 0.0)) == written
  }
}
