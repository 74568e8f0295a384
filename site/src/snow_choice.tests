// Choosing the snow, and rolling in it.
import test_tabs { css }
import ./audio/speaker { Speaker }
import ./fake_speaker { Device, FakeDevice, FakeSpeaker, gaps_in, knocked_turns, played }
import ./player { Player, snowman_in }

with test_tabs
with Device = FakeDevice {}
with Speaker = FakeSpeaker()

test "Packed is chosen at first, and the gentlest is marked" {
  you = Player()
  expect you.choice() == :packed
  expect you.tab.texts(css(".snow-choice label"))
    == ["Powder gentlest", "Packed middling", "Wet hardest"]
}

test "settings that were saved before there was a choice still open" {
  you = Player()
  you.tab.store(:local, "snow-over-the-fence", `{"volume":50,"lag":200}`)
  you.tab.reload()
  you.tab.press("space")
  you.tab.press("escape")
  expect you.choice() == :packed and you.tab.value("Headphone delay") == "200"
}

test "Powder can be rolled 170 ms late, and Wet 80 ms early" {
  set_time_limit(120s)
  (snow, offset, pat, second, last) =
    each((Snow.powder, 170, 760, 766, 946), (:wet, -80, 800, 816, 1296))
  you = Player(snow: snow)
  you.tab.press("space")
  you.keep_beat(32, offset: offset)
  you.await_caption("Yours made 32 turns")
  gaps = gaps_in(played())
  expect gaps[..5] == [pat, pat, pat, pat, second] and gaps[34..] == [last]
  expect not played().any(cue => cue.sound is :knock | :scuff)
  expect you.tab.address() == "/?unfinished=32&snow={snow.name}"
}

test "Powder is lost 190 ms late, and Wet 100 ms early" {
  (snow, offset, advice) = each((Snow.powder, 190, "Keep up."), (:wet, -100, "Slow down."))
  you = Player(snow: snow)
  you.tab.press("space")
  you.keep_beat(5, offset: offset)
  expect you.tab.texts(css(".bubble")) == ["No, no. {advice}"]
  you.await_caption("Yours made 5 turns")
  expect knocked_turns(played()) == [3, 4, 5]
}

test "a first ball keeps its snow, whatever is chosen in a pause" {
  you = Player(snow: :wet)
  you.tab.press("space")
  you.keep_beat(8)
  you.tab.press("escape")
  you.choose(:powder)
  you.tab.click("Carry on")
  expect you.next_pace() == 928 and you.snow_name() == "Wet snow"
  you.tab.press("escape")
  you.tab.click("Start over")
  expect you.next_pace() == 760 and you.snow_name() == "Powder snow"
}

test "a link's snow doesn't change the choice, which the next snowman is rolled in" {
  set_time_limit(120s)
  you = Player(address: "/?unfinished=32-28&snow=wet", snow: :powder)
  you.tab.reload()
  you.tab.click("Carry on")
  expect you.next_pace() == 800
  you.keep_beat(24)
  you.await_caption("Yours made 24 turns")
  expect you.tab.address() == "/?unfinished=32-28-24&snow=wet"
  you.tab.press("escape")
  you.tab.click("Start over")
  expect you.next_pace() == 760
  you.tab.back()
  expect snowman_in(you.tab) == "Your snowman, of 32, 28, 24 turns"
  expect you.snow_name() == "Wet snow"
  you.tab.reload()
  expect you.choice() == :powder
}

test "a link that names no snow is in Packed, whatever is chosen" {
  set_time_limit(120s)
  you = Player(address: "/?unfinished=32-28", snow: :wet)
  you.tab.reload()
  you.tab.click("Carry on")
  expect you.next_pace() == 700
  you.keep_beat(24)
  you.await_caption("Yours made 24 turns")
  expect you.tab.address() == "/?unfinished=32-28-24"
}

test "every way to start a new snowman has the choice beside it" {
  (address, button) = each(
    ("/?snow=powder", "Start rolling"),
    ("/?unfinished=9&snow=slush", "Start rolling"),
    ("/?unfinished=9&snow=powder", "Start over"),
    ("/?snowman=5-5-5-5-5&snow=powder", "Build another"),
  )
  you = Player(address: address)
  if button == "Build another" { you.hear_them_sing() }
  expect you.choice() == :packed
  you.choose(:wet)
  you.tab.click(button)
  expect you.next_pace() == 800 and you.snow_name() == "Wet snow"
}

test "the duet and the pause over it show the same choice" {
  you = Player(address: "/?snowman=5-5-5-5-5")
  you.tab.click("Hear them sing")
  you.tab.press("escape")
  you.tab.click(css("dialog [value=wet]"))
  expect you.tab.is_checked(css("dialog [value=wet]"))
  you.tab.click("Carry on")
  expect you.choice() == :wet and you.snow_name() == "Packed snow"
}
