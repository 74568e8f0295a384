import ./samples { Knack, tower_of }

// All that one ball hums in one pass through the tune.
fn pitches(pair: Pair, side: Side) -> List<Int> {
  List
    .filled_by(32, place => notes(pair, place))
    .flat_map(sung => sung.filter(one => one.side == side))
    .map(one => one.pitch)
}

test "a full bottom ball rocks between root and fifth, and the neighbor's adds a note" {
  pair = Pair { level: 0, turns: 32, is_past_gutters: false }
  expect pitches(pair, :you)[..3] == [-12, -5, -19]
  expect pitches(pair, :neighbor)[..4] == [-12, -5, -17, -10]
}

test "the heads split the opening of the tune between them" {
  pair = Pair { level: 4, turns: 16, is_past_gutters: true }
  expect pitches(pair, :you)[..4] == [4, 9, 7, 2]
  expect pitches(pair, :neighbor)[..4] == [7, 5, 4, 0]
}

test "the neighbor's phrase always has exactly one more note than yours" (knack: Knack) {
  for pair in knack.built().pairs() {
    phrases = if pair.level >= 3 and pair.is_past_gutters { 1 } else { 8 }
    expect pitches(pair, :neighbor).size == pitches(pair, :you).size + phrases
  }
}

test "a ball that used all its snow is at least an octave below one that was lost at once" {
  level: Level = each(0..5)
  small = Pair { level, turns: 5, is_past_gutters: each(false, true) }
  high = pitches(small, :you)
  deep = pitches(Pair { ..small, turns: tower.turns_of_snow(level) }, :you)
  for i, pitch in deep { expect pitch <= high[i] - 12 }
}

fn average_pitch(pair: Pair, side: Side) -> F64 {
  sung = pitches(pair, side)
  F64(sung.sum()) / F64(sung.size)
}

fn pair_on(below: [Turns], turns: Turns) -> Pair {
  tower_of(below).topped_with(turns).pair(below.size)
}

// A stack of each height that a ball at this level can stand on. Only the height affects its part.
fn stacks_under(level: Level) -> List<List<Turns>> {
  var stack = List.filled(level, Turns(5))
  var stacks: List<List<Turns>> = [stack]
  for lower in 0..level {
    while stack[lower] < tower.turns_of_snow(lower) {
      stack[lower] += 1
      stacks.push(stack)
    }
  }

  stacks
}

test "on no snowman does one more turn raise a phrase as a whole" {
  set_time_limit(120s)
  level: Level = each(0..5)
  side = each(Side.you, Side.neighbor)
  for below in stacks_under(level) {
    for turns in 5..tower.turns_of_snow(level) {
      (shorter, longer) = (pair_on(below, turns), pair_on(below, turns + 1))
      is_shared_afresh = level == 2 and shorter.is_past_gutters != longer.is_past_gutters
      if side == :neighbor and is_shared_afresh { continue }
      expect average_pitch(longer, side) <= average_pitch(shorter, side)
    }
  }
}

test "on every snowman a full roll averages at least an octave below one that was lost at once" {
  level: Level = each(0..5)
  side = each(Side.you, Side.neighbor)
  for below in stacks_under(level) {
    (lost, full) = (pair_on(below, 5), pair_on(below, tower.turns_of_snow(level)))
    expect average_pitch(full, side) + 12.0 <= average_pitch(lost, side)
  }
}

test "the turn that takes the fourth ball past the gutters may raise a note, but lowers the phrase" {
  (under, past) = (pair_on([5, 5, 6], 19), pair_on([5, 5, 6], 20))
  expect notes(under, 9)[0].pitch == 0 and notes(past, 9)[0].pitch == 5
  expect average_pitch(past, :you) < average_pitch(under, :you)
}

test "a fourth ball that passes the gutters on its tenth turn is deeper than one of nine" {
  (under, past) = (pair_on([8, 9, 9], 9), pair_on([8, 9, 9], 10))
  expect past.is_past_gutters and not under.is_past_gutters
  expect average_pitch(past, :you) < average_pitch(under, :you)
}

test "the turn that takes the third ball past the gutters leaves the neighbor its upper notes" {
  (under, past) = (pair_on([15, 15], 19), pair_on([15, 15], 20))
  expect pitches(under, :you)[..4] == [0, 4, 7, 5] and pitches(past, :you)[..2] == [0, 5]
  expect pitches(past, :neighbor)[..2] == [4, 7]
}

test "every note lies between G2 and B6" (knack: Knack) {
  for pair in knack.built().pairs() {
    for side in Side.all { expect pitches(pair, side).all(pitch => -19 <= pitch <= 33) }
  }
}
