import ../rules/samples { beats_of }
import ./wave

const best = [32, 28, 24, 20, 16]

fn first_beat(balls: [Int], is_wanted: fn(Beat) -> Bool) -> Beat {
  beats_of(balls).first_where(one => is_wanted(one)) else panic("the game has no such beat")
}

test "each turn starts with one crunch, and the neighbor huffs out of reach of both ends" {
  for turn in beats_of(best).filter(one => one.act == :roll) {
    expect cues(turn).filter(cue => cue.sound is :crunch(_)).map(cue => cue.at) == [turn.at]
    huffs = cues(turn).filter(cue => cue.sound is :huff(_))
    expect huffs.size == 1 and turn.at + 130 < huffs[0].at < turn.ends_at() - 130
  }
}

test "the neighbor huffs through one more turn than you on every ball" {
  all = beats_of([9, 28, 5, 12, 16]).flat_map(one => cues(one))
  expect all.count(cue => cue.sound is :crunch(_)) == 70
  expect all.count(cue => cue.sound is :huff(_)) == 75
}

test "the neighbor's head is silent until it has landed" {
  heads = beats_of(best).filter(one => one.tower.is_finished() and one.act is :show(_))
  chimes = heads.map(one => cues(one).count(cue => cue.sound is :chime(_) and cue.pan > 0.0))
  expect chimes == [0, 0, 1, 0]
}

test "the voices draw together as the snowmen climb" {
  shows = beats_of([10, 10, 10, 10, 10]).filter(one => one.act == :show(1))
  expect shows.map(one => distance(one).to_fixed(2)) == ["0.75", "0.64", "0.54", "0.20", "0.20"]
}

test "a hit chimes with its crunch, or else on a later tick" {
  turn = first_beat(best, one => one.act == :roll)
  delays =
    [-90, 60, 150, 300, 500].map(late => reward(turn, turn.at + late).map(cue => cue.at - turn.at))
  expect delays == [some(0), some(60), some(238), some(476), none]
  expect reward(turn, turn.at)?.sound == :chime(16)
}

// The largest sample when these are all played through one channel.
fn peak_of(all: [Cue]) -> F64 {
  start = all.map(cue => cue.at).min() else panic("there are no cues")
  var mix = List.filled(4 * wave.sample_rate, 0.0)
  for cue in all {
    offset = (cue.at - start) * wave.sample_rate / 1000
    for i, sample in synth.render(cue.sound) { mix[offset + i] += cue.gain * F64(sample) }
  }

  var peak = 0.0
  for sample in mix { peak = max(peak, sample.abs()) }

  peak
}

test "the fullest moments don't clip" {
  beats = beats_of(each(best, [5, 5, 5, 5, 5]))
  for i, one in beats {
    if one.tower.is_finished() and one.act is :show(_) {
      expect 0.15 < peak_of(cues(one) + cues(beats[i + 1])) < 1.0
    }
  }
}
