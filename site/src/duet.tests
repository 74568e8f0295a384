// The lullaby, and its controls.
import test_tabs { css, open_tab, wait }
import ./audio/speaker { Speaker }
import ./fake_speaker { Device, FakeDevice, FakeSpeaker, played }
import ./player { Player, await_beats, singers, snowman_in }

with test_tabs
with Device = FakeDevice {}
with Speaker = FakeSpeaker()

test "five balls end in a duet, whose halves can be heard alone" {
  set_time_limit(120s)
  you = Player()
  for hits in [0, 3, 0, 0] { you.roll(hits) }

  expect you.caption() == "Press when you’re ready to roll the head."
  expect you.tab.name_of(css(".baby")) == "A baby, wide awake"
  expect you.tab.count(css(".knotted")) == 0 and not you.tab.is_visible("Together")
  you.roll(0)
  expect you.caption() == "It was a duet all along."
  expect snowman_in(you.tab) == "Your snowman, of 5, 8, 5, 5, 5 turns"
  expect you.tab.name_of(css(".baby")) == "A baby, fast asleep"
  expect you.tab.count(css(".knotted")) == 1
  expect singers() == [:you, :neighbor]
  expect you.tab.address() == "/?snowman=5-8-5-5-5"

  you.tab.click("Your half")
  expect singers() == [:you] and you.tab.count(css(".resting.neighbor")) == 33
  you.tab.press_in("His half", "space")
  expect singers() == [:neighbor] and you.tab.count(css(".resting.you")) == 32

  // The next game starts afresh, with both voices, and Space is the beat's key again.
  you.tab.click("Build another")
  expect Speaker.hush.calls.size == 1 and you.tab.address() == "/"
  expect snowman_in(you.tab) == "Your yard, with no snowman yet"
  you.roll(4)
  expect snowman_in(you.tab) == "Your snowman, of 9 turns"
  expect singers() == [:you, :neighbor]
}

test "a link brings its snowmen, which sing the tune that's stitched" {
  you = Player(address: "/?snowman=32-28-9-20-16")
  expect snowman_in(you.tab) == "Your snowman, of 32, 28, 9, 20, 16 turns"
  you.tab.click("Hear them sing")
  wait(2500ms)
  chimes = played().filter_map(cue => if cue.sound is :chime(pitch) { some(pitch) } else { none })
  expect chimes == [4, 7, 9, 5, 7, 4, 0]

  // The third beat is sounding, and your note in it is a fifth above the keynote.
  expect you.tab.attribute(css(".sounding.you"), "x") == "60"
  expect you.tab.attribute(css(".sounding.you"), "y") == "25"
  expect you.tab.count(css(".sounding.neighbor")) == 2
  you.tab.click("Copy link")
  expect you.tab.copied()?.ends_with("/?snowman=32-28-9-20-16") == true
}

test "the lullaby has the same notes in every snow" {
  set_time_limit(120s)
  var tunes = List<List<(Side, Int)>>()
  for ending in ["", each("&snow=powder", "&snow=wet")] {
    before = Speaker.play.calls.size
    tab = open_tab("/?snowman=32-28-9-20-16{ending}")
    tab.set_frame_rate(1)
    tab.click("Hear them sing")
    await_beats(before + 32)
    tab.press("escape")
    cues = Speaker.play.calls[before..before + 32].flat_map(call => call.args.cues)
    tunes.push(cues.filter_map(cue => if cue.sound is :hum(side, pitch, _) {
      some((side, pitch))
    } else {
      none
    }))
  }

  expect tunes[0].size > 200 and tunes[0] == tunes[1]
}
