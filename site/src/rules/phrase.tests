import ./samples { Knack }

// All that one ball hums in one pass through the tune.
fn pitches(pair: Pair, side: Side) -> List<Int> {
  List
    .filled_by(32, place => notes(pair, place))
    .flat_map(sung => sung.filter(one => one.side == side))
    .map(one => one.pitch)
}

test "a full bottom ball rocks between root and fifth, and the neighbor's adds a note" {
  pair = Pair { level: 0, turns: 32, is_past_gutters: false }
  expect pitches(pair, :you)[..3] == [-12, -5, -19]
  expect pitches(pair, :neighbor)[..4] == [-12, -5, -17, -10]
}

test "the heads split the opening of the tune between them" {
  pair = Pair { level: 4, turns: 16, is_past_gutters: true }
  expect pitches(pair, :you)[..4] == [4, 9, 7, 2]
  expect pitches(pair, :neighbor)[..4] == [7, 5, 4, 0]
}

test "the neighbor's phrase always has exactly one more note than yours" (knack: Knack) {
  for pair in knack.built().pairs() {
    phrases = if pair.level >= 3 and pair.is_past_gutters { 1 } else { 8 }
    expect pitches(pair, :neighbor).size == pitches(pair, :you).size + phrases
  }
}

test "a ball that used all its snow is at least an octave below one that was lost at once" {
  level: Level = each(0..5)
  small = Pair { level, turns: 5, is_past_gutters: each(false, true) }
  high = pitches(small, :you)
  deep = pitches(Pair { ..small, turns: tower.turns_of_snow(level) }, :you)
  for i, pitch in deep { expect pitch <= high[i] - 12 }
}

test "every note lies between G2 and B6" (knack: Knack) {
  for pair in knack.built().pairs() {
    for side in Side.all { expect pitches(pair, side).all(pitch => -19 <= pitch <= 33) }
  }
}
