// Rolling a ball by ear.
import test_tabs { css, wait }
import ./fake_speaker { Device, FakeDevice, FakeSpeaker, knocked_turns, played }
import ./player { Player }
import ./rules/snow { Snow }

with test_tabs
with Device = FakeDevice {}
with Speaker = FakeSpeaker()

test "nothing sounds until the first press" {
  you = Player()
  wait(5s)
  expect played() == [] and Speaker.wake.calls.is_empty()
  you.tab.press("space")
  wait(1s)
  expect played()[0].sound == :pat and Speaker.wake.calls.size == 1
  expect you.caption() == "Four pats, and then press on every crunch."
}

test "a whole ball can be rolled by ear" {
  set_time_limit(120s)
  you = Player()
  you.tab.press("space")
  you.keep_beat(32)
  you.await_caption("That’s all the snow there was.")
  you.await_caption("Yours made 32 turns")
  you.await_caption("His made 33.")
  expect played().count(cue => cue.sound is :chime(_)) == 32
  expect not played().any(cue => cue.sound is :knock | :scuff)
}

test "presses are judged by when a crunch is heard" with Speaker = FakeSpeaker(delay: 220) {
  you = Player(delay: 220, snow: each(Snow.all))
  leeway = you.snow.leeway
  you.tab.press("space")
  you.keep_beat(3, offset: leeway - 5)
  you.keep_beat(3, offset: 5 - leeway)
  expect not played().any(cue => cue.sound == :scuff)

  // This one comes as the crunch leaves the computer, and the next is just too late.
  you.keep_beat(1, offset: -220)
  you.keep_beat(1, offset: leeway + 5)
  expect played().count(cue => cue.sound == :scuff) == 2
}

test "a press is timed by its stamp, however late it's handled"
    with Speaker = FakeSpeaker(busy: 100) {
  you = Player(snow: each(Snow.all))
  (inside, outside) = (you.snow.leeway - 5, you.snow.leeway + 5)
  is_by_key = each(true, false)
  you.tab.press("space")
  for (offset, is_hit) in [(inside, true), (-outside, false), (-inside, true), (outside, false)] {
    you.await_crunch(offset)
    if is_by_key { you.tab.press("space") } else { you.tab.click(css(".playfield")) }
    expect (played().last()?.sound is some(:chime(_))) == is_hit
  }
}

type Answer = chime | scuff

// What the player has heard in answer to the presses.
fn answers() -> List<Answer> {
  played().filter_map(cue => match cue.sound {
    :chime(_) => some(Answer.chime)
    :scuff => some(Answer.scuff)
    else => none
  })
}

test "a hit chimes, though a slow page hadn't yet planned its crunch"
    with Speaker = FakeSpeaker(tick: 200) {
  you = Player(snow: each(Snow.all))
  you.press_at(you.count_in()[1] - you.snow.leeway + 20)
  wait(300ms)
  expect answers() == [:chime]
}

test "an early press scuffs at the first crunch too" {
  you = Player(snow: each(Snow.all))
  you.press_at(you.count_in()[0] - 200)
  expect answers() == [:scuff]
}

test "each hit chimes once and each fumble scuffs once, on a quick page or a slow one"
    with Speaker = FakeSpeaker(tick: each(1, 170, 200)) {
  set_time_limit(120s)
  you = Player(snow: each(Snow.all))
  leeway = you.snow.leeway
  offset = each(-350, -leeway - 1, -leeway, 0, leeway, leeway + 1, 260, 300)
  for crunch in you.count_in() { you.press_at(crunch + offset) }

  wait(400ms)
  expect answers()
    == List.filled(4, if offset.abs() <= leeway { Answer.chime } else { Answer.scuff })
}

test "pressing along with the pats is no fumble" {
  you = Player(snow: each(Snow.all))
  first_crunch = you.count_in()[0]
  pat = you.snow.first_length
  for before in [3 * pat, 2 * pat, pat, 351] { you.press_at(first_crunch - before) }

  expect answers() == []
}

test "the neighbor knocks with the crunches until you recover" {
  you = Player(snow: each(Snow.all))
  you.tab.press("space")
  you.keep_beat(2, offset: 200)
  you.keep_beat(2)
  expect you.caption() == "He’s tapping your beat on the fence. Press with the knocks."
  you.keep_beat(3)
  expect knocked_turns(played()) == [3, 4, 5]
  expect you.caption() == "Press on every crunch, and slow down with it."
}

test "the game can be started and played with the pointer alone" {
  you = Player()
  you.tab.click("Start rolling")
  expect not you.tab.is_visible("Start rolling")
  for _ in 0..3 {
    you.await_crunch()
    you.tab.click(css(".playfield"))
  }

  expect played().count(cue => cue.sound is :chime(_)) == 3
}
