// What Space and Escape do, wherever the focus is and however long they're held.
import test_tabs { css, role, wait }
import ./audio/speaker { Speaker }
import ./fake_speaker { Device, FakeDevice, FakeSpeaker }
import ./player { Player, in_window, let_pass, snowman_in, time_for_two_pats }
import ./rules/snow { Snow }

with test_tabs
with Device = FakeDevice {}
with Speaker = FakeSpeaker()

test "a held key presses only once" {
  you = Player(snow: each(Snow.all))
  you.tab.key_down("space")
  for _ in 0..5 {
    you.await_crunch()
    you.tab.key_repeat("space")
  }

  you.await_caption("The beat got away")
  you.await_caption("Yours made 5 turns")
}

test "Space warms up only if that has the focus" {
  you = Player()
  you.tab.press_in("Warm up", "space")
  wait(200ms)
  expect you.caption().starts_with("Listen to four") and you.tab.count(css(".press")) == 0
}

test "at any height, Space carries on unless it's on Start over, which Back undoes" {
  (balls, left) = each(
    ("9", "Four balls"),
    ("9-8", "Three balls"),
    ("9-8-7", "Two balls"),
    ("9-8-7-6", "One ball"),
  )
  you = Player(address: "/?unfinished={balls}")
  built = snowman_in(you.tab)
  expect you.tab.texts(css("button")) == ["Carry on", "Roll it again", "Start over"]
  you.tab.press_in("Start over", "space")
  you.await_caption("Four pats")
  expect you.tab.count(css(".tier")) == 0 and you.tab.address() == "/"
  you.tab.back()
  expect snowman_in(you.tab) == built and you.tab.is_visible("{left} left to roll.")
  if each(true, false) { you.tab.focus("Carry on") }
  you.tab.press("space")
  you.await_caption("Four pats")
  expect snowman_in(you.tab) == built
}

test "holding Escape leaves the game paused" {
  you = Player()
  you.tab.press("space")
  you.tab.key_down("escape")
  you.tab.key_repeat("escape")
  you.tab.key_up("escape")
  expect you.tab.is_visible(role(:dialog))
}

// How many times the game has been paused or set going.
fn switches() -> Int { Speaker.hush.calls.size + Speaker.set_gain.calls.size }

test "whichever key pauses or carries on, it does so once however long it's held" {
  // In the lullaby, Space works the pause button too.
  you = Player(address: "/?snowman=5-5-5-5-5")
  you.tab.click("Hear them sing")
  you.tab.focus("Pause and settings")
  key = each("enter", "escape", "space")
  for is_paused in [true, false, true] {
    before = switches()
    you.tab.key_down(key)
    for _ in 0..3 { you.tab.key_repeat(key) }

    you.tab.key_up(key)
    expect switches() == before + 1 and you.tab.is_visible(role(:dialog)) == is_paused
  }
}

test "a held arrow goes on moving a slider" {
  you = Player()
  you.tab.press("space")
  you.tab.press("escape")
  you.tab.focus("Headphone delay")
  you.tab.key_down("right")
  you.tab.key_repeat("right")
  expect you.tab.value("Headphone delay") == "20"
}

fn pause_after_three_hits() -> Player {
  you = in_window(1280, 720)
  you.tab.press("space")
  you.keep_beat(3)
  you.tab.press("escape")
  you
}

test "Space carries on after I've moved the headphone delay" {
  set_time_limit(120s)
  you = pause_after_three_hits()
  if each(true, false) {
    // A click lands in the middle.
    you.tab.click("Headphone delay")
  } else {
    for _ in 0..20 { you.tab.press_in("Headphone delay", "right") }
  }

  you.tab.press("space")
  expect not you.is_paused() and you.next_pace() == 742
  you.tab.press("escape")
  expect you.tab.value("Headphone delay") == "200"
}

test "wherever the focus is in a pause, Space carries on, but for Start over and Warm up" {
  set_time_limit(120s)
  you = pause_after_three_hits()

  // Tab goes through every control, in turn. Each pause starts it at Carry on.
  (controls, snows) = (you.tab.count(css("dialog :is(input, button)")), Snow.all.size)
  for tabs in 0..=controls - snows {
    for _ in 0..tabs { you.tab.press("shift+tab") }

    if not (you.tab.is_focused("Start over") or you.tab.is_focused("Warm up")) {
      expect_space_to_carry_on(you)
    } else {
      you.tab.focus("Carry on")
    }
  }

  for place in ["Volume", css("dialog [value=wet]"), css("dialog h2"), css("dialog legend")] {
    you.tab.click(place)
    expect_space_to_carry_on(you)
  }

  you.tab.press_in("Warm up", "space")
  you.tab.click("Stop warming up")
  expect you.is_paused()
  you.choose(:packed)
  you.tab.press_in("Start over", "space")
  expect you.next_pace() == 700
}

// It pauses again afterward, before the count is over.
fn expect_space_to_carry_on(you: Player) {
  saved = you.saved()
  you.tab.press("space")
  expect not you.is_paused() and you.saved() == saved and you.next_pace() == 742
  you.tab.press("escape")
}

test "the Space that carries on between balls doesn't ask for the next one too" {
  you = Player()
  you.roll(0)
  you.tab.press("escape")
  you.tab.focus("Volume")

  // Nothing has the focus after this.
  if each(true, false) { you.tab.press("shift+tab") }
  you.tab.press("space")
  let_pass(time_for_two_pats)
  expect not you.is_paused() and you.caption() == "Press when you’re ready for the next ball."
}
