// What happens when the device takes the sound away.
import test_tabs { css, wait }
import ./fake_speaker { Device, FakeDevice, FakeSpeaker, gaps_in, knocked_turns, played, turns_in }
import ./player { Player, Spot, in_window, let_pass, middle_of }
import ./rules/snow { Snow }

with test_tabs
with Device = FakeDevice {}
with Speaker = FakeSpeaker()

test "wherever in a ball the sound stops, it costs no fumble and the ball is counted in again" {
  set_time_limit(120s)
  you = Player(snow: each(Snow.all))
  crunches = you.count_in()

  // In the count, at its very end, and on each side of the second crunch.
  stop =
    crunches[1] + each(-2600, crunches[0] - crunches[1] - 146, -330, -you.snow.leeway - 10, -40, 40)
  start = stop + each(you.snow.leeway + 170, 1500)

  // This player goes on keeping the beat from memory, for as long as the game does.
  for time in (crunches + [stop, start, stop + 1000]).sorted() {
    you.wait_to_hear(time)
    if time == stop { Device.stop() }
    if time == start { Device.start() }
    if time == stop + 1000 { expect you.is_paused() }
    if crunches.has(time) and not you.is_paused() { you.tab.press("space") }
  }

  before = played().size
  wait(500ms)
  expect you.is_paused() and played().size == before
  you.tab.click("Carry on")
  you.await_caption("He’s tapping")

  // It takes two fresh fumbles to bring him over.
  last = turns_in(played()[..before]).max() else panic("nothing had been played")
  expect turns_in(played()[before..]) == [0, 0, 0, 0, last + 1, last + 2, last + 3]
  expect knocked_turns(played()) == [last + 3] and not played().any(cue => cue.sound == :scuff)
}

// Returns how many sounds had been sent.
fn lose_the_sound(you: Player) -> Size {
  expect not you.is_paused()
  Device.stop()
  you.wait_to_hear(you.heard() + 1000)
  expect you.is_paused()
  played().size
}

test "losing the sound pauses the game between balls, and in the lullaby" {
  kind = each(Snow.all)
  (address, caption) =
    each(("/", "Press when"), ("/?snowman=5-5-5-5-5&snow={kind.name}", "It was a duet"))
  you = Player(address: address, snow: if address == "/" { kind } else { :packed })
  you.tab.press("space")
  you.await_caption(caption)
  wait(500ms)
  before = lose_the_sound(you)
  Device.start()
  wait(2s)
  expect you.is_paused() and played().size == before
  you.tab.click("Carry on")
  wait(1500ms)
  expect you.caption().starts_with(caption) and played().size > before
}

fn lose_the_sound_after_eight_hits(you: Player) -> Size {
  you.tab.press("space")
  you.keep_beat(8)
  you.wait_to_hear(you.heard() + 180)
  lose_the_sound(you)
}

test "after the sound is lost, four pats at the ball's own pace lead into its next turn" {
  set_time_limit(120s)
  (kind, pat) = each((Snow.powder, 808), (:packed, 812), (:wet, 928))
  you = Player(snow: kind)
  before = lose_the_sound_after_eight_hits(you)
  you.tab.click("Carry on")
  Device.start()
  you.await_caption("Yours made 13 turns")
  beats = played()[before..].filter(cue => cue.sound is :pat | :crunch(_, _))
  expect turns_in(beats) == [0, 0, 0, 0, 9, 10, 11, 12, 13]
    and knocked_turns(played()) == [11, 12, 13]
  expect beats[..5].map(cue => cue.at - beats[0].at) == [0, pat, 2 * pat, 3 * pat, 4 * pat]
}

test "the game stays paused when the sound comes back, and the whole ball can still be rolled" {
  set_time_limit(120s)
  var you = Player(snow: each(Snow.all))
  before = lose_the_sound_after_eight_hits(you)
  wait(2s)
  Device.start()
  wait(10s)
  expect you.is_paused() and played().size == before
  you.delay += Device.lost()
  you.tab.click("Carry on")
  you.keep_beat(24)
  you.await_caption("Yours made 32 turns")
  expect knocked_turns(played()) == []
}

test "if you carry on with no sound, nothing rolls and no press is judged" {
  set_time_limit(120s)
  you = Player(snow: each(Snow.all))
  before = lose_the_sound_after_eight_hits(you)
  you.tab.click("Carry on")
  ball = you.tab.attribute(css(".lane.you .spinning"), "transform")
  for _ in 0..6 {
    wait(800ms)
    you.tab.press("space")
    expect you.tab.attribute(css(".lane.you .spinning"), "transform") == ball
  }

  expect played().size == before and not you.is_paused()

  // What's left of the turn was hushed, so a press there is no fumble either.
  Device.start()
  you.press_at(you.heard() + 150)
  you.await_caption("He’s tapping")
  expect turns_in(played()[before..]) == [0, 0, 0, 0, 9, 10, 11] and knocked_turns(played()) == [11]
  expect not played().any(cue => cue.sound == :scuff)
}

test "a ball that's to be rolled again waits for the sound, and R takes no more off meanwhile" {
  you = Player(address: "/?snowman=5-6-7-8-9")
  you.tab.press("space")
  wait(500ms)
  before = lose_the_sound(you)
  you.tab.click("Carry on")
  for _ in 0..2 {
    you.tab.press("r")
    wait(800ms)
  }

  expect you.tab.address() == "/?unfinished=5-6-7-8" and played().size == before
  Device.start()
  you.await_caption("He’s tapping")
  expect turns_in(played()[before..]) == [0, 0, 0, 0, 1, 2, 3]
}

test "losing the sound calls a warm-up off, and leaves nothing behind" {
  set_time_limit(120s)
  var you = Player(snow: each(Snow.all))
  knocks = you.warm_up()
  you.wait_to_hear(knocks[9])
  Device.stop()
  you.wait_to_hear(you.heard() + 1000)
  expect you.tab.is_visible("Start rolling") and Speaker.hush.calls.size == 1
  Device.start()
  wait(10s)
  expect you.tab.is_visible("Start rolling") and you.choice() == you.snow
  you.delay += Device.lost()
  you.tab.press("space")
  you.keep_beat(12)
  expect not played()[16..].any(cue => cue.sound is :knock | :scuff)
}

fn tap_the_beat(you: Player, spot: Spot, taps: Int, is_by_mouse: Bool = false) {
  for _ in 0..taps {
    wait(800ms)
    you.tap(spot, is_by_mouse: is_by_mouse)
  }
}

test "going on tapping where Start over comes up costs nothing" {
  set_time_limit(240s)
  var you = in_window(390, 800)
  _ = lose_the_sound_after_eight_hits(you)
  tap_the_beat(you, you.spot_of("Start over"), 5)
  expect you.is_paused()
  Device.start()
  you.delay += Device.lost()
  before = played().size
  you.tab.tap("Carry on")
  you.keep_beat(24)
  you.await_caption("Yours made 32 turns")
  expect gaps_in(played()[before..])[..4] == [812, 812, 812, 812]
  expect you.tab.address() == "/?unfinished=32" and you.saved() is none
}

// The sound stops just after the eighth knock.
fn lose_a_warm_up(you: Player) {
  eighth = you.warm_up()[7]
  while you.heard() < eighth { wait(200ms) }

  Device.stop()
  you.wait_to_hear(you.heard() + 400)
}

test "taps after a warm-up from a pause is lost leave the ball waiting" {
  set_time_limit(240s)
  you = in_window(390, 800)
  you.tab.press("space")
  you.keep_beat(8)
  you.tab.press("escape")
  lose_a_warm_up(you)
  tap_the_beat(you, you.spot_of("Start over"), 3)
  expect you.is_paused()
  Device.start()
  you.tab.tap("Carry on")
  expect you.next_pace() == 812
}

test "taps after a warm-up from the title card is lost leave that card as it was" {
  set_time_limit(120s)
  you = in_window(390, 800)
  spot = you.spot_of(each(css("[value=wet]"), "Start rolling"))
  lose_a_warm_up(you)
  tap_the_beat(you, spot, 3)
  expect you.tab.is_visible("Start rolling") and you.choice() == :packed
}

type Surprise = lost_roll | hidden_tab | lost_warm_up_from_pause | lost_warm_up_from_title

// The page takes this long at most to find that the sound has started, or has stopped.
const time_to_notice = 400ms

// Brings up a card that the player didn't ask for.
fn spring(you: Player, surprise: Surprise) {
  if surprise != :lost_warm_up_from_title { you.tab.press("space") }
  if surprise == :lost_warm_up_from_pause { you.tab.press("escape") }
  if surprise is :lost_warm_up_from_pause | :lost_warm_up_from_title { _ = you.warm_up() }
  let_pass(time_to_notice)
  if surprise == :hidden_tab {
    you.tab.hide()
    wait(3s)
    you.tab.show()
  } else {
    Device.stop()
    let_pass(time_to_notice)
  }
}

// All that a tap could have changed, or set going.
fn standing(you: Player) -> (Text, Text?, Size) {
  (you.tab.screen(), you.saved(), Speaker.wake.calls.size)
}

test "on a card that I didn't ask for, no tap does anything while I go on tapping, but Carry on" {
  set_time_limit(240s)
  (width, height, is_by_mouse) = each((390, 800, false), (1280, 720, true))
  you = in_window(width, height)
  spring(you, each(Surprise.all))
  card = if you.is_paused() { "dialog" } else { ".title" }
  controls = you.tab.bounding_boxes(css("{card} :is(h2, input, label, button):not([autofocus])"))
  outside = [Spot { x: 5.0, y: F64(height - 5) }, Spot { x: F64(width - 30), y: 30.0 }]
  before = standing(you)
  for spot in controls.map(middle_of) + outside {
    you.tap(spot, is_by_mouse: is_by_mouse)
    expect standing(you) == before

    // No turn is longer than this.
    wait(1312ms)
  }
}

fn has_shield(you: Player) -> Bool { you.tab.count(css(".shield")) == 1 }

test "two seconds after my last tap, Start over works at the first tap" {
  set_time_limit(120s)
  you = in_window(390, 800)
  you.tab.press("space")
  you.keep_beat(1)
  _ = lose_the_sound(you)
  spot = you.spot_of("Start over")
  you.tap(spot)
  wait(1950ms)
  expect has_shield(you)
  wait(100ms)
  expect you.spot_of("Start over") == spot
  Device.start()
  you.tap(spot)
  expect you.next_pace() == 700
}

test "the title card that a hidden tab brings back is dimmed until two seconds after my last tap" {
  set_time_limit(120s)
  you = in_window(390, 800)
  spot = you.spot_of("Start rolling")
  _ = you.warm_up()
  you.wait_to_hear(you.heard() + 4900)
  you.tab.hide()
  wait(10s)
  you.tab.show()
  wait(1s)
  expect has_shield(you)
  before = standing(you)
  you.tap(spot)
  wait(1500ms)
  expect has_shield(you) and standing(you) == before
  wait(1500ms)
  you.tap(spot)
  expect you.next_pace() == 700
}

test "Carry on and the keys work at once, even after a stray tap" {
  set_time_limit(120s)
  you = in_window(390, 800)
  spring(you, :lost_roll)
  you.tap(you.spot_of("Volume"))
  expect you.tab.is_focused("Carry on")
  you.tab.press_in("Headphone delay", "right")
  expect you.tab.value("Headphone delay") == "10"
  match each("tap", "enter", "escape") {
    "tap" => you.tap(you.spot_of("Carry on"))
    "enter" => you.tab.press_in("Carry on", "enter")
    else => you.tab.press("escape")
  }

  expect not you.is_paused()
}

test "a card that I ask for works at once, even just after one that I didn't" {
  you = Player()
  spring(you, each(Surprise.all))
  expect has_shield(you)
  if each(true, false) {
    you.tab.press_in("Warm up", "enter")
    you.tab.click("Stop warming up")
  } else {
    you.tab.press("space")
    if each(true, false) { you.tab.press("escape") } else { you.tab.click("Pause and settings") }
  }

  // Leaving the tab brings up no card, since one is up already.
  you.tab.hide()
  you.tab.show()
  expect not has_shield(you) and you.tab.is_visible("Warm up")
}

type Press = key | tap | nothing

test "a late press isn't called missed, though the sound was lost just before it" {
  set_time_limit(120s)
  you = Player(snow: :wet)
  crunches = you.count_in()
  you.press_at(crunches[0] - 200)

  // The pause comes after the crunch has cost its fumble, at 260 ms.
  you.wait_to_hear(crunches[1] + 170)
  Device.stop()
  you.wait_to_hear(crunches[1] + 345)
  expect you.is_paused()
  press = each(Press.all)
  if press == :tap { you.tab.click(css(".shield")) }
  if press == :nothing { wait(1s) }
  you.tab.press("space")
  Device.start()
  you.await_caption("Four pats")
  expect you.tab.texts(css(".bubble"))
    == [if press == :nothing { "No, no. Join in." } else { "No, no. Keep up." }]
}
