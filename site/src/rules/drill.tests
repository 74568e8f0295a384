import ./offer { Offer }
import ./snow { Snow }

// These presses are timed from the first knock.
fn drill_of(presses: [Int]) -> Drill {
  var drill = Drill(5000)
  for press in presses { drill.press(5000 + press) }

  drill
}

test "a press belongs to a knock from 250 ms before it to just under 550 ms after" {
  expect drill_of([3200 - 251, 12_000 + 550]).latenesses() == []
  expect drill_of([3200 - 250, 12_000 + 549]).latenesses() == [-250, 549]
  expect drill_of([3200 + 550]).latenesses() == [-250]
}

test "the first four knocks give no lateness, and nor does one that has two presses" {
  expect drill_of([0, 800, 1600, 2400, 3210, 4020, 4020, 4830, 5349, 5640]).latenesses() == [10, 40]
}

test "he can't tell from drumming" {
  start = each(0..150)
  expect drill_of(List.filled_by(100, i => start + 150 * i)).latenesses() == []
}

test "sixteen knocks are left at first, and one fewer as each is heard" {
  left =
    [-5000, 4999, 5000, 5799, 5800, 16_999, 17_000, 30_000].map(at => Drill(5000).knocks_left(at))
  expect left == [16, 16, 15, 15, 14, 1, 0, 0]
}

test "the answer comes two seconds after the last knock, on a quick page or a slow one" {
  var drill = Drill(0)
  for heard in 0..=14_000 by each(1, 40, 200) { expect drill.tick(heard) == (heard == 14_000) }
}

test "a page that was held up over the end waits three ticks for its presses" {
  var drill = Drill(0)
  expect [11_900, 15_000, 15_040, 15_080, 15_120].map(heard => drill.tick(heard))
    == [false, false, false, false, true]
}

type Slip = Int where -70 <= it <= 70
type Habit = Int where -200 <= it <= 560

test "his answer agrees with the warm-up's rules, worked the long way" (
  habit: Habit,
  slips: [Slip; 16],
  strays: [u16; 3],
) {
  presses = List.filled_by(16, knock => 800 * knock + habit + slips[knock])
    + strays.map(stray => Int(stray) % 14_000)
  var lates = List<Int>()
  for knock in 4..16 {
    own = presses.filter(press => (press + 250).floor_div(800) == knock)
    if own.size == 1 { lates.push(own[0] - 800 * knock) }
  }

  var rest = lates.sorted(), lag = 0, expected: Offer? = none
  while rest.size > 2 { rest = rest[1..rest.size - 1] }

  while lag < 400 and rest.first() is some(late) and late >= lag + 5 { lag += 10 }

  for (distance, snow) in [(150, Snow.powder), (60, :packed), (30, :wet)] {
    if lates.count(late => lag - distance <= late <= lag + distance) >= 9 {
      expected = Offer { lag, snow }
    }
  }

  expect offer.offer_for(drill_of(presses).latenesses()) == expected
}
