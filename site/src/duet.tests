import test_tabs { css, open_tab, wait }
import ./audio/speaker { Speaker }
import ./fake_speaker { Device, FakeDevice, FakeSpeaker, gaps_in, played }
import ./player { Player, await_beats, snowman_in }
import ./rules/snow { Snow }

with test_tabs
with Device = FakeDevice {}
with Speaker = FakeSpeaker()

// Whose hums are sent in the next five seconds.
fn singers() -> List<Side> {
  before = played().size
  wait(5s)
  sounds = played()[before..].map(cue => cue.sound)
  Side.all.filter(side => sounds.any(sound => sound is :hum(singer, _, _) and singer == side))
}

test "five balls end in a duet, whose halves can be heard alone" {
  set_time_limit(120s)
  you = Player()
  for hits in [0, 3, 0, 0] { you.roll(hits) }

  expect you.caption() == "Press when you’re ready to roll the head."
  expect you.tab.name_of(css(".baby")) == "A baby, wide awake"
  expect you.tab.count(css(".knotted")) == 0 and not you.tab.is_visible("Together")
  you.roll(0)
  expect you.caption() == "It was a duet all along."
  expect snowman_in(you.tab) == "Your snowman, of 5, 8, 5, 5, 5 turns"
  expect you.tab.name_of(css(".baby")) == "A baby, fast asleep"
  expect you.tab.count(css(".knotted")) == 1
  expect singers() == [:you, :neighbor]
  expect you.tab.address() == "/?snowman=5-8-5-5-5"

  you.tab.click("Your half")
  expect singers() == [:you] and you.tab.count(css(".resting.neighbor")) == 33
  you.tab.press_in("His half", "space")
  expect singers() == [:neighbor] and you.tab.count(css(".resting.you")) == 32

  // The next game starts afresh, with both voices, and Space is the beat's key again.
  you.tab.click("Build another")
  expect Speaker.hush.calls.size == 1 and you.tab.address() == "/"
  expect snowman_in(you.tab) == "Your yard, with no snowman yet"
  you.roll(4)
  expect snowman_in(you.tab) == "Your snowman, of 9 turns"
  expect singers() == [:you, :neighbor]
}

test "a link brings its snowmen, which sing the tune that's stitched" {
  you = Player(address: "/?snowman=32-28-9-20-16")
  expect snowman_in(you.tab) == "Your snowman, of 32, 28, 9, 20, 16 turns"
  you.tab.click("Hear them sing")
  wait(2500ms)
  chimes = played().filter_map(cue => if cue.sound is :chime(pitch) { some(pitch) } else { none })
  expect chimes == [4, 7, 9, 5, 7, 4, 0]

  // The third beat is sounding, and your note in it is a fifth above the keynote.
  expect you.tab.attribute(css(".sounding.you"), "x") == "60"
  expect you.tab.attribute(css(".sounding.you"), "y") == "25"
  expect you.tab.count(css(".sounding.neighbor")) == 2
  you.tab.click("Copy link")
  expect you.tab.copied()?.ends_with("/?snowman=32-28-9-20-16") == true
}

test "a broken link just starts a new game" {
  you = Player(
    address: each(
      "/?snowman=32-28-9",
      "/?unfinished=32-29",
      "/?unfinished=",
      "/?snowman=32-28-9-20-16&snow=slush",
      "/?unfinished=32&snow=",
    )
  )
  expect you.tab.is_visible("Start rolling") and you.tab.count(css(".tier")) == 0
}

test "a finished snowman's address is corrected once it sings, whatever the link called it" {
  you = Player(address: "/?unfinished=32-28-24-20-16&snow=wet")
  expect you.tab.texts(css("button")) == ["Hear them sing"]
  you.tab.click("Hear them sing")
  expect you.tab.address() == "/?snowman=32-28-24-20-16&snow=wet"
}

test "an address that has both kinds of snowman goes by the finished one, even if that's broken" {
  (balls, button, snowman) = each(
    ("5-5-5-5-5", "Hear them sing", "Your snowman, of 5, 5, 5, 5, 5 turns"),
    ("32-28", "Start rolling", "Your yard, with no snowman yet"),
  )
  you = Player(address: "/?snowman={balls}&unfinished=9")
  expect you.tab.is_visible(button) and snowman_in(you.tab) == snowman
}

test "Packed is dropped from the address once I carry on" {
  you = Player(address: "/?unfinished=9&snow=packed")
  you.tab.click("Carry on")
  expect you.tab.address() == "/?unfinished=9"
}

test "a link's snow is named, sets the pace, and stays in the address" {
  (ending, name, pat) = each(
    ("&snow=powder", "Powder snow", 760),
    ("", "Packed snow", 700),
    ("&snow=wet", "Wet snow", 800),
  )
  you = Player(address: "/?unfinished=32-28-24-20{ending}")
  expect you.snow_name() == name
  you.tab.click("Carry on")
  you.await_caption("Yours made")
  expect gaps_in(played())[..4] == [pat, pat, pat, pat] and you.snow_name() == name
  expect you.tab.address() == "/?snowman=32-28-24-20-5{ending}"
}

test "the lullaby has the same notes in every snow" {
  set_time_limit(120s)
  var tunes = List<List<(Side, Int)>>()
  for ending in ["", each("&snow=powder", "&snow=wet")] {
    before = Speaker.play.calls.size
    tab = open_tab("/?snowman=32-28-9-20-16{ending}")
    tab.set_frame_rate(1)
    tab.click("Hear them sing")
    await_beats(before + 32)
    tab.press("escape")
    cues = Speaker.play.calls[before..before + 32].flat_map(call => call.args.cues)
    tunes.push(cues.filter_map(cue => if cue.sound is :hum(side, pitch, _) {
      some((side, pitch))
    } else {
      none
    }))
  }

  expect tunes[0].size > 200 and tunes[0] == tunes[1]
}

test "a reload keeps a half-built snowman" {
  you = Player()
  you.roll(3)
  you.tab.press("escape")
  you.tab.reload()
  expect snowman_in(you.tab) == "Your snowman, of 8 turns"
}

test "Back undoes Build another" {
  you = Player(address: "/?snowman=32-28-9-20-16")
  you.hear_them_sing()
  you.tab.click("Build another")
  you.tab.back()
  expect snowman_in(you.tab) == "Your snowman, of 32, 28, 9, 20, 16 turns"
  expect singers() == [] and Speaker.hush.calls.size == 2
  you.tab.click("Hear them sing")
  expect singers() == [:you, :neighbor]
}

test "no ball that has landed is lost by leaving or starting over, at any height" {
  set_time_limit(480s)
  (snow, ending) = each((Snow.powder, "&snow=powder"), (:packed, ""), (:wet, "&snow=wet"))
  you = Player(snow: snow)
  var balls = List<Text>()
  for hits in [3, 0, 4, 0, 0] {
    you.tab.press("space")
    you.keep_beat(hits)
    you.await_caption("Yours made")
    balls.push("{hits + 5}")
    built = "Your snowman, of {balls.join(", ")} turns"
    you.tab.press("escape")
    reopened = open_tab(you.tab.address())
    expect snowman_in(reopened) == built and reopened.is_visible("{snow.title} snow")
    reopened.close()

    // The next game is left in mid-roll, and has its own place in the history.
    you.tab.click("Start over")
    you.roll(0)
    you.tab.press("space")
    you.keep_beat(1)
    you.tab.back()
    expect snowman_in(you.tab) == built
    you.tab.forward()
    expect snowman_in(you.tab) == "Your snowman, of 5 turns"
    you.tab.back()
  }

  you.tab.click("Hear them sing")
  you.await_caption("It was a duet all along.")
  expect you.tab.address() == "/?snowman=8-5-9-5-5{ending}"
}

test "a half-built snowman can be carried on to the end" {
  set_time_limit(120s)
  you = Player(address: "/?unfinished=32-28-24-20")
  expect you.tab.is_visible("One ball left to roll.") and not you.tab.is_visible("Start rolling")
  you.tab.click("Carry on")
  you.keep_beat(16)
  you.await_caption("Yours made 16 turns")
  expect you.tab.address() == "/?snowman=32-28-24-20-16"
}

test "nothing covers the snowmen that an address brings, at any height, on a desk or a phone" {
  set_time_limit(120s)
  balls = ["32", "28", "24", "20", "16"][..each(1..=5)]
  var you = Player(address: "/?unfinished={balls.join("-")}&snow={each(Snow.all).name}")
  cards = ".title, .bubble, .snow-name, footer, button, label"
  for (width, height) in [(1280, 720), (390, 800), (800, 390)] {
    you.resize(width, height)
    you.expect_in_view(".tier", count: 2 * balls.size)
    you.expect_in_view(cards)
    tiers = you.tab.bounding_boxes(css(".tier"))
    for card in you.tab.bounding_boxes(css(cards)) {
      for tier in tiers {
        is_beside = tier.x >= card.x + card.width or card.x >= tier.x + tier.width
        expect is_beside or tier.y >= card.y + card.height or card.y >= tier.y + tier.height
      }
    }
  }
}

test "at any height, Space carries on unless it's on Start over, which Back undoes" {
  (balls, left) = each(
    ("9", "Four balls"),
    ("9-8", "Three balls"),
    ("9-8-7", "Two balls"),
    ("9-8-7-6", "One ball"),
  )
  you = Player(address: "/?unfinished={balls}")
  built = snowman_in(you.tab)
  expect you.tab.texts(css("button")) == ["Carry on", "Roll it again", "Start over"]
  you.tab.press_in("Start over", "space")
  you.await_caption("Four pats")
  expect you.tab.count(css(".tier")) == 0 and you.tab.address() == "/"
  you.tab.back()
  expect snowman_in(you.tab) == built and you.tab.is_visible("{left} left to roll.")
  if each(true, false) { you.tab.focus("Carry on") }
  you.tab.press("space")
  you.await_caption("Four pats")
  expect snowman_in(you.tab) == built
}
