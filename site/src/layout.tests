// How the page fits its window, on a phone above all.
import test_tabs { css, wait }
import ./audio/speaker { Speaker }
import ./fake_speaker { Device, FakeDevice, FakeSpeaker }
import ./player { Player, await_until, in_window }
import ./rules/snow { Snow }

with test_tabs
with Device = FakeDevice {}
with Speaker = FakeSpeaker()

test "the rolling has most of a phone, and the neighbor and both snowmen stay in view" {
  set_time_limit(120s)
  you = in_window(390, 800, address: "/?unfinished=32-28-24-20")
  you.tab.press("space")
  you.await_caption("He’s tapping")
  stage = you.tab.bounding_box(css(".stage"))
  expect you.tab.bounding_box(css(".far-hill")).y < stage.height / 3.0

  // By its third turn your ball has come near, to about twice its size at the fence.
  expect you.tab.bounding_box(css(".lane.you .snow-edge")).width > 55.0
  you.expect_in_view(".puppet, .lane .snow-edge, .turns, .bubble, .tier", count: 15)
}

test "the sleeping baby and her z's are in view, above the duet's controls" {
  you = in_window(390, 800, address: "/?snowman=32-28-24-20-16")
  you.tab.click("Hear them sing")
  wait(400ms)
  you.expect_in_view(".baby, .snore, button, .snow-choice label", count: 12)

  // The box leaves out the pen's width.
  snore = you.tab.bounding_box(css(".snore"))
  expect snore.x + snore.width < 380.0
}

test "Roll it again fits wherever it's offered, and doesn't shift the picture between balls" {
  set_time_limit(120s)
  var you = in_window(390, 800, address: "/?unfinished=32-28-24")
  you.expect_in_view("button, .snow-choice label", count: 6)
  you.tab.click("Carry on")
  you.await_caption("His made")
  stage = you.tab.bounding_box(css(".stage"))
  you.await_caption("Press when")
  you.expect_in_view(".caption, button", count: 3)
  expect you.tab.bounding_box(css(".stage")) == stage
  for (width, height) in [(320, 640), (800, 390), (1280, 720)] {
    you.resize(width, height)
    you.expect_in_view(".roll-again button")
    button = you.tab.bounding_box("Roll it again")
    expect not button.overlaps(you.tab.bounding_box(css(".caption")))
  }

  you.tab.resize(390, 800)
  you.tab.tap("Roll it again")
  expect you.tab.address() == "/?unfinished=32-28-24"
  you.await_caption("Four pats")
}

test "the choice of snow and the whole warm-up fit a phone" {
  set_time_limit(120s)
  you = in_window(390, 800)
  you.expect_in_view(".title, button, .snow-choice label", count: 6)
  you.tab.press("space")
  you.tab.press("escape")
  you.expect_in_view("dialog, dialog button, .snow-choice label", count: 7)
  you.wait_to_hear(you.warm_up()[0])
  for _ in 0..16 {
    you.tab.press("space")
    wait(800ms)
  }

  you.expect_in_view("button, .press, .knocks-left", count: 18)
  await_until(() => you.has_answer())
  you.expect_in_view("dialog, dialog button, .scatter", count: 5)
}

test "nothing covers the snowmen that an address brings, at any height, on a desk or a phone" {
  set_time_limit(120s)
  balls = ["32", "28", "24", "20", "16"][..each(1..=5)]
  var you = Player(address: "/?unfinished={balls.join("-")}&snow={each(Snow.all).name}")
  cards = ".title, .bubble, .snow-name, footer, button, label"
  for (width, height) in [(1280, 720), (390, 800), (800, 390)] {
    you.resize(width, height)
    you.expect_in_view(".tier", count: 2 * balls.size)
    you.expect_in_view(cards)
    tiers = you.tab.bounding_boxes(css(".tier"))
    for card in you.tab.bounding_boxes(css(cards)) {
      for tier in tiers {
        is_beside = tier.x >= card.x + card.width or card.x >= tier.x + tier.width
        expect is_beside or tier.y >= card.y + card.height or card.y >= tier.y + tier.height
      }
    }
  }
}

test "the duet's buttons fit a phone" {
  you = in_window(360, 700, address: "/?snowman=5-5-5-5-5")
  you.tab.click("Hear them sing")
  you.expect_in_view("button")
}
