// A pause that you ask for, and its settings.
import test_tabs { css, role, wait }
import ./audio/speaker { Speaker }
import ./fake_speaker { Device, FakeDevice, FakeSpeaker, played }
import ./player { Interruption, Player }
import ./rules/snow { Snow }

with test_tabs
with Device = FakeDevice {}
with Speaker = FakeSpeaker()

test "a pause is silent, costs nothing, and ends with a count" {
  set_time_limit(120s)
  you = Player(snow: each(Snow.all))
  you.tab.press("space")
  you.keep_beat(4)
  you.interrupt(each(Interruption.all), "Pause and settings")
  before = played().size
  wait(1m)
  you.tab.show()
  expect played().size == before and Speaker.hush.calls.size == 1
  you.tab.press("space")
  expect not you.tab.is_visible(role(:dialog))
  you.keep_beat(3)
  expect played()[before..].count(cue => cue.sound == :pat) == 4
  expect not played().any(cue => cue.sound is :knock | :scuff)
  you.await_caption("Yours made 12 turns")
}

test "the settings outlast a reload, and move the judging" {
  you = Player(delay: 230, snow: each(Snow.all))
  you.tab.press("space")
  you.tab.press("escape")
  you.tab.type("Volume", "50")
  you.tab.type("Headphone delay", "200")
  you.tab.press("escape")
  expect Speaker.set_gain.calls.map(call => call.args.gain) == [0.81, 0.25]
  you.keep_beat(3)
  expect played().count(cue => cue.sound is :chime(_)) == 3

  // A page that's closing can't reach a test's fake to hush it, so this pauses first.
  you.tab.press("escape")
  you.tab.reload()
  you.tab.press("space")
  you.tab.press("escape")
  expect you.tab.value("Volume") == "50" and you.tab.value("Headphone delay") == "200"
}

test "starting over forgets the ball and the fumbles" {
  you = Player()
  you.roll(0)
  you.tab.press("space")
  you.keep_beat(2, offset: 200)
  you.tab.press("escape")
  you.tab.click("Start over")
  before = played().size
  you.keep_beat(2)
  expect you.tab.count(css(".tier")) == 0
  expect played()[before..].first_where(cue => cue.sound is :crunch(_, _))?.sound
    == :crunch(1, :packed)
  expect not played()[before..].any(cue => cue.sound == :knock)
}
