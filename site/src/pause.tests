import test_tabs { css, role, wait }
import ./audio/speaker { Speaker }
import ./fake_speaker { Device, FakeDevice, FakeSpeaker, played }
import ./player { Interruption, Player, in_window, let_pass, time_for_two_pats }
import ./rules/snow { Snow }

with test_tabs
with Device = FakeDevice {}
with Speaker = FakeSpeaker()

test "a pause is silent, costs nothing, and ends with a count" {
  set_time_limit(120s)
  you = Player(snow: each(Snow.all))
  you.tab.press("space")
  you.keep_beat(4)
  you.interrupt(each(Interruption.all), "Pause and settings")
  before = played().size
  wait(1m)
  you.tab.show()
  expect played().size == before and Speaker.hush.calls.size == 1
  you.tab.press("space")
  expect not you.tab.is_visible(role(:dialog))
  you.keep_beat(3)
  expect played()[before..].count(cue => cue.sound == :pat) == 4
  expect not played().any(cue => cue.sound is :knock | :scuff)
  you.await_caption("Yours made 12 turns")
}

test "holding Escape leaves the game paused" {
  you = Player()
  you.tab.press("space")
  you.tab.key_down("escape")
  you.tab.key_repeat("escape")
  you.tab.key_up("escape")
  expect you.tab.is_visible(role(:dialog))
}

// How many times the game has been paused or set going.
fn switches() -> Int { Speaker.hush.calls.size + Speaker.set_gain.calls.size }

test "whichever key pauses or carries on, it does so once however long it's held" {
  // In the lullaby, Space works the pause button too.
  you = Player(address: "/?snowman=5-5-5-5-5")
  you.tab.click("Hear them sing")
  you.tab.focus("Pause and settings")
  key = each("enter", "escape", "space")
  for is_paused in [true, false, true] {
    before = switches()
    you.tab.key_down(key)
    for _ in 0..3 { you.tab.key_repeat(key) }

    you.tab.key_up(key)
    expect switches() == before + 1 and you.tab.is_visible(role(:dialog)) == is_paused
  }
}

test "a held arrow goes on moving a slider" {
  you = Player()
  you.tab.press("space")
  you.tab.press("escape")
  you.tab.focus("Headphone delay")
  you.tab.key_down("right")
  you.tab.key_repeat("right")
  expect you.tab.value("Headphone delay") == "20"
}

test "the settings outlast a reload, and move the judging" {
  you = Player(delay: 230, snow: each(Snow.all))
  you.tab.press("space")
  you.tab.press("escape")
  you.tab.type("Volume", "50")
  you.tab.type("Headphone delay", "200")
  you.tab.press("escape")
  expect Speaker.set_gain.calls.map(call => call.args.gain) == [0.81, 0.25]
  you.keep_beat(3)
  expect played().count(cue => cue.sound is :chime(_)) == 3

  // A page that's closing can't reach a test's fake to hush it, so this pauses first.
  you.tab.press("escape")
  you.tab.reload()
  you.tab.press("space")
  you.tab.press("escape")
  expect you.tab.value("Volume") == "50" and you.tab.value("Headphone delay") == "200"
}

test "starting over forgets the ball and the fumbles" {
  you = Player()
  you.roll(0)
  you.tab.press("space")
  you.keep_beat(2, offset: 200)
  you.tab.press("escape")
  you.tab.click("Start over")
  before = played().size
  you.keep_beat(2)
  expect you.tab.count(css(".tier")) == 0
  expect played()[before..].first_where(cue => cue.sound is :crunch(_, _))?.sound
    == :crunch(1, :packed)
  expect not played()[before..].any(cue => cue.sound == :knock)
}

fn pause_after_three_hits() -> Player {
  you = in_window(1280, 720)
  you.tab.press("space")
  you.keep_beat(3)
  you.tab.press("escape")
  you
}

test "Space carries on after I've moved the headphone delay" {
  set_time_limit(120s)
  you = pause_after_three_hits()
  if each(true, false) {
    // A click lands in the middle.
    you.tab.click("Headphone delay")
  } else {
    for _ in 0..20 { you.tab.press_in("Headphone delay", "right") }
  }

  you.tab.press("space")
  expect not you.is_paused() and you.next_pace() == 742
  you.tab.press("escape")
  expect you.tab.value("Headphone delay") == "200"
}

test "wherever the focus is in a pause, Space carries on, but for Start over and Warm up" {
  set_time_limit(120s)
  you = pause_after_three_hits()

  // Tab goes through every control, in turn. Each pause starts it at Carry on.
  (controls, snows) = (you.tab.count(css("dialog :is(input, button)")), Snow.all.size)
  for tabs in 0..=controls - snows {
    for _ in 0..tabs { you.tab.press("shift+tab") }

    if not (you.tab.is_focused("Start over") or you.tab.is_focused("Warm up")) {
      expect_space_to_carry_on(you)
    } else {
      you.tab.focus("Carry on")
    }
  }

  for place in ["Volume", css("dialog [value=wet]"), css("dialog h2"), css("dialog legend")] {
    you.tab.click(place)
    expect_space_to_carry_on(you)
  }

  you.tab.press_in("Warm up", "space")
  you.tab.click("Stop warming up")
  expect you.is_paused()
  you.choose(:packed)
  you.tab.press_in("Start over", "space")
  expect you.next_pace() == 700
}

// It pauses again afterward, before the count is over.
fn expect_space_to_carry_on(you: Player) {
  saved = you.saved()
  you.tab.press("space")
  expect not you.is_paused() and you.saved() == saved and you.next_pace() == 742
  you.tab.press("escape")
}

test "the Space that carries on between balls doesn't ask for the next one too" {
  you = Player()
  you.roll(0)
  you.tab.press("escape")
  you.tab.focus("Volume")

  // Nothing has the focus after this.
  if each(true, false) { you.tab.press("shift+tab") }
  you.tab.press("space")
  let_pass(time_for_two_pats)
  expect not you.is_paused() and you.caption() == "Press when you’re ready for the next ball."
}
