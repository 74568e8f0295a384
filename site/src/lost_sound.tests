// What happens when the device takes the sound away.
import test_tabs { css, wait }
import ./audio/speaker { Speaker }
import ./fake_speaker { Device, FakeDevice, FakeSpeaker, knocked_turns, played, turns_in }
import ./player { Player }
import ./rules/snow { Snow }

with test_tabs
with Device = FakeDevice {}
with Speaker = FakeSpeaker()

test "wherever in a ball the sound stops, it costs no fumble and the ball is counted in again" {
  set_time_limit(120s)
  you = Player(snow: each(Snow.all))
  crunches = you.count_in()

  // In the count, at its very end, and on each side of the second crunch.
  stop =
    crunches[1] + each(-2600, crunches[0] - crunches[1] - 146, -330, -you.snow.leeway - 10, -40, 40)
  start = stop + each(you.snow.leeway + 170, 1500)

  // This player goes on keeping the beat from memory, for as long as the game does.
  for time in (crunches + [stop, start, stop + 1000]).sorted() {
    you.wait_to_hear(time)
    if time == stop { Device.stop() }
    if time == start { Device.start() }
    if time == stop + 1000 { expect you.is_paused() }
    if crunches.has(time) and not you.is_paused() { you.tab.press("space") }
  }

  before = played().size
  wait(500ms)
  expect you.is_paused() and played().size == before
  you.tab.click("Carry on")
  you.await_caption("He’s tapping")

  // It takes two fresh fumbles to bring him over.
  last = turns_in(played()[..before]).max() else panic("nothing had been played")
  expect turns_in(played()[before..]) == [0, 0, 0, 0, last + 1, last + 2, last + 3]
  expect knocked_turns(played()) == [last + 3] and not played().any(cue => cue.sound == :scuff)
}

test "losing the sound pauses the game between balls, and in the lullaby" {
  kind = each(Snow.all)
  (address, caption) =
    each(("/", "Press when"), ("/?snowman=5-5-5-5-5&snow={kind.name}", "It was a duet"))
  you = Player(address: address, snow: if address == "/" { kind } else { :packed })
  you.tab.press("space")
  you.await_caption(caption)
  wait(500ms)
  before = you.lose_the_sound()
  Device.start()
  wait(2s)
  expect you.is_paused() and played().size == before
  you.tab.click("Carry on")
  wait(1500ms)
  expect you.caption().starts_with(caption) and played().size > before
}

test "after the sound is lost, four pats at the ball's own pace lead into its next turn" {
  set_time_limit(120s)
  (kind, pat) = each((Snow.powder, 808), (:packed, 812), (:wet, 928))
  you = Player(snow: kind)
  before = you.lose_the_sound_after_eight_hits()
  you.tab.click("Carry on")
  Device.start()
  you.await_caption("Yours made 13 turns")
  beats = played()[before..].filter(cue => cue.sound is :pat | :crunch(_, _))
  expect turns_in(beats) == [0, 0, 0, 0, 9, 10, 11, 12, 13]
    and knocked_turns(played()) == [11, 12, 13]
  expect beats[..5].map(cue => cue.at - beats[0].at) == [0, pat, 2 * pat, 3 * pat, 4 * pat]
}

test "the game stays paused when the sound comes back, and the whole ball can still be rolled" {
  set_time_limit(120s)
  var you = Player(snow: each(Snow.all))
  before = you.lose_the_sound_after_eight_hits()
  wait(2s)
  Device.start()
  wait(10s)
  expect you.is_paused() and played().size == before
  you.delay += Device.lost()
  you.tab.click("Carry on")
  you.keep_beat(24)
  you.await_caption("Yours made 32 turns")
  expect knocked_turns(played()) == []
}

test "if you carry on with no sound, nothing rolls and no press is judged" {
  set_time_limit(120s)
  you = Player(snow: each(Snow.all))
  before = you.lose_the_sound_after_eight_hits()
  you.tab.click("Carry on")
  ball = you.tab.attribute(css(".lane.you .spinning"), "transform")
  for _ in 0..6 {
    wait(800ms)
    you.tab.press("space")
    expect you.tab.attribute(css(".lane.you .spinning"), "transform") == ball
  }

  expect played().size == before and not you.is_paused()

  // What's left of the turn was hushed, so a press there is no fumble either.
  Device.start()
  you.press_at(you.heard() + 150)
  you.await_caption("He’s tapping")
  expect turns_in(played()[before..]) == [0, 0, 0, 0, 9, 10, 11] and knocked_turns(played()) == [11]
  expect not played().any(cue => cue.sound == :scuff)
}

test "a ball that's to be rolled again waits for the sound, and R takes no more off meanwhile" {
  you = Player(address: "/?snowman=5-6-7-8-9")
  you.tab.press("space")
  wait(500ms)
  before = you.lose_the_sound()
  you.tab.click("Carry on")
  for _ in 0..2 {
    you.tab.press("r")
    wait(800ms)
  }

  expect you.tab.address() == "/?unfinished=5-6-7-8" and played().size == before
  Device.start()
  you.await_caption("He’s tapping")
  expect turns_in(played()[before..]) == [0, 0, 0, 0, 1, 2, 3]
}

test "losing the sound calls a warm-up off, and leaves nothing behind" {
  set_time_limit(120s)
  var you = Player(snow: each(Snow.all))
  knocks = you.warm_up()
  you.wait_to_hear(knocks[9])
  Device.stop()
  you.wait_to_hear(you.heard() + 1000)
  expect you.tab.is_visible("Start rolling") and Speaker.hush.calls.size == 1
  Device.start()
  wait(10s)
  expect you.tab.is_visible("Start rolling") and you.choice() == you.snow
  you.delay += Device.lost()
  you.tab.press("space")
  you.keep_beat(12)
  expect not played()[16..].any(cue => cue.sound is :knock | :scuff)
}

type Press = key | tap | nothing

test "a late press isn't called missed, though the sound was lost just before it" {
  set_time_limit(120s)
  you = Player(snow: :wet)
  crunches = you.count_in()
  you.press_at(crunches[0] - 200)

  // The pause comes after the crunch has cost its fumble, at 260 ms.
  you.wait_to_hear(crunches[1] + 170)
  Device.stop()
  you.wait_to_hear(crunches[1] + 345)
  expect you.is_paused()
  press = each(Press.all)
  if press == :tap { you.tab.click(css(".shield")) }
  if press == :nothing { wait(1s) }
  you.tab.press("space")
  Device.start()
  you.await_caption("Four pats")
  expect you.tab.texts(css(".bubble"))
    == [if press == :nothing { "No, no. Join in." } else { "No, no. Keep up." }]
}
