// A warm-up, from its first knock to his answer.
import test_tabs { css, wait }
import ./fake_speaker { Device, FakeDevice, FakeSpeaker, gaps_in, played }
import ./player { Interruption, Player, answer_due, let_pass }

with test_tabs
with Device = FakeDevice {}
with Speaker = FakeSpeaker()

const uneven = [266, 228, 310, 245, 220, 275, 240, 290, 235, 270, 244, 281]

fn offer_to(you: Player) -> List<Text> { you.tab.texts(css(".offer dd")) }

test "he knocks sixteen times, nothing else sounds, and each press and knock shows" {
  set_time_limit(120s)
  you = Player()
  you.tab.set_frame_rate(20)
  knocks = you.warm_up()
  expect you.tab.is_visible("16 knocks left") and you.caption().starts_with("Listen to four")
  for i, knock in knocks {
    you.wait_to_hear(knock + 60)
    if i % 2 == 0 { you.tab.press("space") } else { you.tab.click(css(".playfield")) }
    expect you.tab.count(css(".press")) == i + 1 and you.tab.count(css(".knocked")) == i + 1
    expect you.tab.is_visible(if i == 14 { "1 knock left" } else { "{15 - i} knocks left" })
    expect you.caption().starts_with("Now press") == (3 <= i < 15)
  }

  expect played().map(cue => (cue.at - knocks[0], cue.sound == :knock))
    == List.filled_by(16, i => (800 * i, true))
}

test "his offer leaves out the present setting, and is saved only by Use these" {
  set_time_limit(120s)
  you = Player()
  you.tab.press("space")
  you.tab.press("escape")
  you.tab.type("Headphone delay", "100")
  before = you.saved()
  you.press_along(you.warm_up(), uneven.map(late => if late == 220 { 219 } else { late }))
  expect offer_to(you) == ["250 ms", "Packed"]
  you.press_along(you.warm_up(button: "Try again"), uneven)
  expect offer_to(you) == ["250 ms", "Wet"]
  you.tab.click("Not now")
  expect you.tab.value("Headphone delay") == "100" and you.saved() == before
  you.press_along(you.warm_up(), uneven)
  you.tab.click("Use these")
  expect you.tab.value("Headphone delay") == "250" and you.choice() == :wet
  you.tab.reload()
  you.tab.press("space")
  you.tab.press("escape")
  expect you.tab.value("Headphone delay") == "250" and you.snow_name() == "Wet snow"
}

test "his answer shows each press as early or late around the delay" {
  set_time_limit(120s)
  you = Player()
  you.press_along(you.warm_up(), [200, 170, 230, 200, 200, 340, 200, 130, 200, 200, 200])
  expect you.tab.texts(css(".scatter text")) == ["early", "200 ms", "late"]
  expect you.tab.name_of(css(".scatter"))
    .starts_with("Around that delay, your presses were on time, 30 ms early, 30 ms late, on time")

  // The furthest is at the edge, which makes each millisecond one unit.
  across = List.filled_by(
    you.tab.count(css(".scatter circle")),
    i => you.tab.attribute(css(".scatter circle:nth-of-type({i + 1})"), "cx") else panic("no cx"),
  )

  expect across == ["0", "-30", "30", "0", "0", "140", "0", "-70", "0", "0", "0"]
}

test "he offers what he can, and says so when he couldn't tell"
    with Speaker = FakeSpeaker(delay: 120, busy: 60) {
  set_time_limit(120s)
  (count, late, expected) = each(
    (12, -100, "0 ms, Powder"),
    (12, 500, "400 ms, Powder"),
    (9, 200, "200 ms, Wet"),
    (8, 200, ""),
    (12, -160, ""),
    (0, 0, ""),
  )
  you = Player(delay: 120)
  you.press_along(you.warm_up(), List.filled(count, late))
  expect offer_to(you).join(", ") == expected
  expect you.tab.is_visible("“I couldn’t tell.”") == (expected == "")
  expect you.tab.count(css(".scatter circle")) == if expected == "" { 0 } else { count }
  expect you.tab.is_visible("Use these") == (expected != "")
  you.tab.click("Not now")
  expect you.tab.is_visible("Start rolling") and you.saved() is none
}

test "he couldn't tell from drumming" {
  set_time_limit(120s)
  you = Player()
  knocks = you.warm_up()
  for time in knocks[0]..knocks[15] + 1000 by 150 { you.press_at(time) }

  you.wait_to_hear(knocks[15] + answer_due)
  expect you.tab.is_visible("“I couldn’t tell.”")
}

test "a leftover press can't accept his answer, even if it's held, but a fresh one does" {
  set_time_limit(120s)
  you = Player()
  knocks = you.warm_up()
  for time in knocks + [knocks[15] + 800, knocks[15] + 1600] { you.press_at(time + 200) }

  you.wait_to_hear(knocks[15] + 1999)
  expect not you.has_answer()
  you.tab.key_down("space")
  you.wait_to_hear(knocks[15] + answer_due)
  you.tab.key_repeat("space")
  you.tab.key_up("space")
  expect you.has_answer() and you.saved() is none
  you.tab.press("space")
  expect you.tab.is_visible("Start rolling") and you.choice() == :wet
}

test "a warm-up in mid-roll costs nothing, and its delay applies at once but its snow doesn't" {
  set_time_limit(120s)
  you = Player(address: "/?unfinished=32")
  you.tab.press("space")
  you.keep_beat(8)
  you.tab.press("escape")
  you.press_along(you.warm_up(), List.filled(12, 200))
  you.tab.click("Use these")
  before = played().size
  you.tab.click("Carry on")
  you.keep_beat(20, offset: 320)
  you.await_caption("Yours made 28 turns")
  beats = played()[before..].filter(cue => cue.sound is :pat | :crunch(_, _) | :knock)
  expect gaps_in(beats)[..4] == [812, 812, 812, 812] and beats[4].sound == :crunch(9, :packed)
  expect beats.size == 24 and you.tab.address() == "/?unfinished=32-28"
  you.tab.press("escape")
  restart = played().size
  you.tab.click("Start over")
  you.await_crunch()
  expect gaps_in(played()[restart..])[..4] == [800, 800, 800, 800]
}

test "presses in a warm-up neither mend a fumble nor start a ball" {
  set_time_limit(120s)
  you = Player(snow: each(Snow.all))
  you.roll(0)
  you.tab.press("escape")
  you.press_along(you.warm_up(), List.filled(12, 0))
  you.tab.press("escape")
  you.tab.click("Carry on")

  // A ball that had been asked for would be rolling by now.
  let_pass(3s)
  expect you.caption() == "Press when you’re ready for the next ball."
  before = played().size
  you.tab.press("space")
  you.await_caption("Four pats")
  expect played()[before..].any(cue => cue.sound == :knock)
}

test "what would pause a roll calls it off, back to the title card or the pause" {
  set_time_limit(120s)
  is_from_lullaby = each(false, true)
  you = Player(address: if is_from_lullaby { "/?snowman=5-5-5-5-5" } else { "/" })
  if is_from_lullaby {
    you.tab.press("space")
    you.tab.press("escape")
  }

  knocks = you.warm_up()
  for knock in knocks[4..10] { you.press_at(knock) }

  expect not you.tab.is_visible("Build another") and not you.tab.is_visible("Start rolling")
  (hushes, sounds) = (Speaker.hush.calls.size, played().size)
  you.interrupt(each(Interruption.all), "Stop warming up")
  wait(10s)
  you.tab.show()
  expect Speaker.hush.calls.size == hushes + 1 and played().size == sounds
  expect not you.has_answer() and you.saved() is none
  expect you.is_paused() == is_from_lullaby
  if is_from_lullaby { return }
  expect you.tab.is_visible("Start rolling")
  you.tab.press("space")
  you.keep_beat(12)
  expect not played()[sounds..].any(cue => cue.sound is :knock | :scuff)
}
