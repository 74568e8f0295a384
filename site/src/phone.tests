// The page at 390 by 800.
import test_tabs { css, wait }
import ./audio/speaker { Speaker }
import ./fake_speaker { Device, FakeDevice, FakeSpeaker }
import ./player { Player }

with test_tabs
with Device = FakeDevice {}
with Speaker = FakeSpeaker()

fn on_a_phone(address: Str) -> Player {
  you = Player(address: address)
  you.tab.resize(390, 800)
  you
}

fn expect_in_view(you: Player, selector: Str, count: Int) {
  boxes = you.tab.bounding_boxes(css(selector))
  expect boxes.size == count
  for box in boxes {
    expect box.x >= 0.0 and box.x + box.width <= 390.0
    expect box.y >= 0.0 and box.y + box.height <= 800.0
  }
}

test "the rolling has most of a phone, and the neighbor and both snowmen stay in view" {
  set_time_limit(120s)
  you = on_a_phone("/?unfinished=32-28-24-20")
  you.tab.press("space")
  you.await_caption("He’s tapping")
  stage = you.tab.bounding_box(css(".stage"))
  expect you.tab.bounding_box(css(".far-hill")).y < stage.height / 3.0

  // After three turns it used to be 30 pixels across.
  expect you.tab.bounding_box(css(".lane.you .snow-edge")).width > 55.0
  expect_in_view(you, ".puppet, .lane .snow-edge, .turns, .bubble, .tier", 15)
}

test "the sleeping baby and her z's are in view, above the duet's controls" {
  you = on_a_phone("/?snowman=32-28-24-20-16")
  you.tab.click("Hear them sing")
  wait(400ms)
  expect_in_view(you, ".baby, .snore, button, .snow-choice label", 12)

  // The box leaves out the pen's width.
  snore = you.tab.bounding_box(css(".snore"))
  expect snore.x + snore.width < 380.0
}

test "Roll it again fits wherever it's offered, and doesn't shift the picture between balls" {
  set_time_limit(120s)
  you = on_a_phone("/?unfinished=32-28-24")
  expect_in_view(you, "button, .snow-choice label", 6)
  you.tab.click("Carry on")
  you.await_caption("His made")
  stage = you.tab.bounding_box(css(".stage"))
  you.await_caption("Press when")
  expect_in_view(you, ".caption, button", 3)
  expect you.tab.bounding_box(css(".stage")) == stage
  for (width, height) in [(320, 640), (800, 390), (1280, 720)] {
    you.tab.resize(width, height)
    wait(200ms)
    button = you.tab.bounding_box("Roll it again")
    expect button.x + button.width <= F64(width) and button.y + button.height <= F64(height)
    expect not button.overlaps(you.tab.bounding_box(css(".caption")))
  }

  you.tab.resize(390, 800)
  you.tab.tap("Roll it again")
  expect you.tab.address() == "/?unfinished=32-28-24"
  you.await_caption("Four pats")
}

test "the choice of snow and the whole warm-up fit a phone" {
  set_time_limit(120s)
  you = on_a_phone("/")
  expect_in_view(you, ".title, button, .snow-choice label", 6)
  you.tab.press("space")
  you.tab.press("escape")
  expect_in_view(you, "dialog, dialog button, .snow-choice label", 7)
  you.wait_to_hear(you.warm_up()[0])
  for _ in 0..16 {
    you.tab.press("space")
    wait(800ms)
  }

  expect_in_view(you, "button, .press, .knocks-left", 18)
  for _ in 0..8 { wait(200ms) }

  expect_in_view(you, "dialog, dialog button, .scatter", 5)
}
