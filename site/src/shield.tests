// Stray taps, on a card that comes up unasked, in the lullaby and between balls.
import test_tabs { css, wait }
import ./audio/speaker { Speaker }
import ./fake_speaker { Device, FakeDevice, FakeSpeaker, gaps_in, played }
import ./player { Player, Spot, in_window, let_pass, middle_of }

with test_tabs
with Device = FakeDevice {}
with Speaker = FakeSpeaker()

fn tap_the_beat(you: Player, spot: Spot, taps: Int, is_by_mouse: Bool = false) {
  for _ in 0..taps {
    wait(800ms)
    you.tap(spot, is_by_mouse: is_by_mouse)
  }
}

test "going on tapping where Start over comes up costs nothing" {
  set_time_limit(240s)
  var you = in_window(390, 800)
  _ = you.lose_the_sound_after_eight_hits()
  tap_the_beat(you, you.spot_of("Start over"), 5)
  expect you.is_paused()
  Device.start()
  you.delay += Device.lost()
  before = played().size
  you.tab.tap("Carry on")
  you.keep_beat(24)
  you.await_caption("Yours made 32 turns")
  expect gaps_in(played()[before..])[..4] == [812, 812, 812, 812]
  expect you.tab.address() == "/?unfinished=32" and you.saved() is none
}

// The sound stops just after the eighth knock.
fn lose_a_warm_up(you: Player) {
  eighth = you.warm_up()[7]
  while you.heard() < eighth { wait(200ms) }

  Device.stop()
  you.wait_to_hear(you.heard() + 400)
}

test "taps after a warm-up from a pause is lost leave the ball waiting" {
  set_time_limit(240s)
  you = in_window(390, 800)
  you.tab.press("space")
  you.keep_beat(8)
  you.tab.press("escape")
  lose_a_warm_up(you)
  tap_the_beat(you, you.spot_of("Start over"), 3)
  expect you.is_paused()
  Device.start()
  you.tab.tap("Carry on")
  expect you.next_pace() == 812
}

test "taps after a warm-up from the title card is lost leave that card as it was" {
  set_time_limit(120s)
  you = in_window(390, 800)
  spot = you.spot_of(each(css("[value=wet]"), "Start rolling"))
  lose_a_warm_up(you)
  tap_the_beat(you, spot, 3)
  expect you.tab.is_visible("Start rolling") and you.choice() == :packed
}

type Surprise = lost_roll | hidden_tab | lost_warm_up_from_pause | lost_warm_up_from_title

// The page takes this long at most to find that the sound has started, or has stopped.
const time_to_notice = 400ms

// Brings up a card that the player didn't ask for.
fn spring(you: Player, surprise: Surprise) {
  if surprise != :lost_warm_up_from_title { you.tab.press("space") }
  if surprise == :lost_warm_up_from_pause { you.tab.press("escape") }
  if surprise is :lost_warm_up_from_pause | :lost_warm_up_from_title { _ = you.warm_up() }
  let_pass(time_to_notice)
  if surprise == :hidden_tab {
    you.tab.hide()
    wait(3s)
    you.tab.show()
  } else {
    Device.stop()
    let_pass(time_to_notice)
  }
}

// All that a tap could have changed, or set going.
fn standing(you: Player) -> (Text, Text?, Size) {
  (you.tab.screen(), you.saved(), Speaker.wake.calls.size)
}

test "on a card that I didn't ask for, no tap does anything while I go on tapping, but Carry on" {
  set_time_limit(240s)
  (width, height, is_by_mouse) = each((390, 800, false), (1280, 720, true))
  you = in_window(width, height)
  spring(you, each(Surprise.all))
  card = if you.is_paused() { "dialog" } else { ".title" }
  controls = you.tab.bounding_boxes(css("{card} :is(h2, input, label, button):not([autofocus])"))
  outside = [Spot { x: 5.0, y: F64(height - 5) }, Spot { x: F64(width - 30), y: 30.0 }]
  before = standing(you)
  for spot in controls.map(middle_of) + outside {
    you.tap(spot, is_by_mouse: is_by_mouse)
    expect standing(you) == before

    // No turn is longer than this.
    wait(1312ms)
  }
}

fn has_shield(you: Player) -> Bool { you.tab.count(css(".shield")) == 1 }

test "two seconds after my last tap, Start over works at the first tap" {
  set_time_limit(120s)
  you = in_window(390, 800)
  you.tab.press("space")
  you.keep_beat(1)
  _ = you.lose_the_sound()
  spot = you.spot_of("Start over")
  you.tap(spot)
  wait(1950ms)
  expect has_shield(you)
  wait(100ms)
  expect you.spot_of("Start over") == spot
  Device.start()
  you.tap(spot)
  expect you.next_pace() == 700
}

test "the title card that a hidden tab brings back is dimmed until two seconds after my last tap" {
  set_time_limit(120s)
  you = in_window(390, 800)
  spot = you.spot_of("Start rolling")
  _ = you.warm_up()
  you.wait_to_hear(you.heard() + 4900)
  you.tab.hide()
  wait(10s)
  you.tab.show()
  wait(1s)
  expect has_shield(you)
  before = standing(you)
  you.tap(spot)
  wait(1500ms)
  expect has_shield(you) and standing(you) == before
  wait(1500ms)
  you.tap(spot)
  expect you.next_pace() == 700
}

test "Carry on and the keys work at once, even after a stray tap" {
  set_time_limit(120s)
  you = in_window(390, 800)
  spring(you, :lost_roll)
  you.tap(you.spot_of("Volume"))
  expect you.tab.is_focused("Carry on")
  you.tab.press_in("Headphone delay", "right")
  expect you.tab.value("Headphone delay") == "10"
  match each("tap", "enter", "escape") {
    "tap" => you.tap(you.spot_of("Carry on"))
    "enter" => you.tab.press_in("Carry on", "enter")
    else => you.tab.press("escape")
  }

  expect not you.is_paused()
}

test "a card that I ask for works at once, even just after one that I didn't" {
  you = Player()
  spring(you, each(Surprise.all))
  expect has_shield(you)
  if each(true, false) {
    you.tab.press_in("Warm up", "enter")
    you.tab.click("Stop warming up")
  } else {
    you.tab.press("space")
    if each(true, false) { you.tab.press("escape") } else { you.tab.click("Pause and settings") }
  }

  // Leaving the tab brings up no card, since one is up already.
  you.tab.hide()
  you.tab.show()
  expect not has_shield(you) and you.tab.is_visible("Warm up")
}

test "the second half of a double click on Hear them sing takes no head off" {
  you = in_window(800, 390, address: "/?snowman=9-8-7-6-5")
  wait(200ms)

  // In a low window, the lullaby's buttons come up under this one's bottom edge.
  box = you.tab.bounding_box("Hear them sing")
  you.tab.point_at("Hear them sing", box.width / 2.0, box.height - 2.0)
  you.tab.double_click("Hear them sing")
  expect you.tab.address() == "/?snowman=9-8-7-6-5" and you.tab.is_visible("Roll it again")
}

test "none of the lullaby's controls takes a tap that begins in its first two seconds" {
  set_time_limit(240s)
  (address, is_by_mouse) = each(
    ("/?snowman=32-28-24-20-5", false),
    ("/?snowman=32-28-24-20-5", true),
    ("/?unfinished=32-28-24-20", false),
  )
  you = in_window(390, 800, address: address)
  you.tab.press("space")
  you.await_caption("It was a duet")
  controls = you.tab.bounding_boxes(css("footer :is(button, label)")).map(middle_of)
  for gap in [0ms, if address.contains("snowman") { 1900ms } else { 1700ms }] {
    wait(gap)
    for spot in controls { you.tap(spot, is_by_mouse: is_by_mouse) }
  }

  // A finger clicks what's under it as it's lifted.
  again = you.spot_of("Roll it again")
  you.tab.finger_down(css("main"), again.x, again.y)
  wait(350ms)
  you.tab.finger_up()
  expect you.tab.address() == "/?snowman=32-28-24-20-5" and you.saved() is none
  expect you.tab.attribute("Together", "aria-pressed") == "true" and you.tab.copied() is none
  wait(750ms)
  you.tap(again, is_by_mouse: is_by_mouse)
  expect you.tab.address() == "/?unfinished=32-28-24-20"
}

// Every control is level with the pause button, out of the way of a resting thumb and the snowmen.
fn expect_clear_controls_at_the_top(edit you: Player) {
  for (width, height) in [(320, 568), (844, 390), (1280, 720), (390, 800)] {
    you.resize(width, height)
    you.expect_in_view("button, input, a, .roll-again")
    pause = you.tab.bounding_box("Pause and settings")
    for control in you.tab.bounding_boxes(css("button, input, a")) {
      expect control.y + control.height <= pause.y + pause.height + 1.0
    }

    card = you.tab.bounding_box(css(".roll-again"))
    neighbors = you.tab.bounding_boxes(css(".snowman, .snow-name, .corner"))
    expect not neighbors.any(box => box.overlaps(card))
  }
}

test "between balls, no control comes up anywhere but by the pause button" {
  set_time_limit(240s)
  var you = in_window(390, 800, address: each("/", "/?unfinished=32-28"))
  you.tab.press("space")
  you.await_caption("Press when")
  expect you.tab.is_visible("Roll it again") and you.tab.is_visible("Takes the last ball off")
  expect_clear_controls_at_the_top(edit you)
}

test "a tap where I tapped on every crunch asks for the next ball" {
  set_time_limit(240s)
  var you = in_window(390, 800, address: "/?unfinished=32-28-24")
  thumb = Spot { x: 315.0, y: 760.0 }
  you.tab.tap("Carry on")
  for _ in 0..20 {
    you.await_crunch()
    you.tap(thumb)
  }

  you.await_caption("Press when")
  expect_clear_controls_at_the_top(edit you)
  you.tap(thumb)
  you.await_caption("Four pats")
  expect you.tab.address() == "/?unfinished=32-28-24-20"
}
