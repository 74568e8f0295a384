// What a link brings, and what the address and the history keep.
import test_tabs { css, open_tab, wait }
import ./audio/speaker { Speaker }
import ./fake_speaker { Device, FakeDevice, FakeSpeaker, gaps_in, played }
import ./player { Player, outwait_shield, singers, snowman_in }
import ./rules/snow { Snow }

with test_tabs
with Device = FakeDevice {}
with Speaker = FakeSpeaker()

test "a broken link just starts a new game" {
  you = Player(
    address: each(
      "/?snowman=32-28-9",
      "/?unfinished=32-29",
      "/?unfinished=",
      "/?snowman=32-28-9-20-16&snow=slush",
      "/?unfinished=32&snow=",
    )
  )
  expect you.tab.is_visible("Start rolling") and you.tab.count(css(".tier")) == 0
}

test "a finished snowman's address is corrected once it sings, whatever the link called it" {
  you = Player(address: "/?unfinished=32-28-24-20-16&snow=wet")
  expect you.tab.texts(css("button")) == ["Hear them sing"]
  you.tab.click("Hear them sing")
  expect you.tab.address() == "/?snowman=32-28-24-20-16&snow=wet"
}

test "an address that has both kinds of snowman goes by the finished one, even if that's broken" {
  (balls, button, snowman) = each(
    ("5-5-5-5-5", "Hear them sing", "Your snowman, of 5, 5, 5, 5, 5 turns"),
    ("32-28", "Start rolling", "Your yard, with no snowman yet"),
  )
  you = Player(address: "/?snowman={balls}&unfinished=9")
  expect you.tab.is_visible(button) and snowman_in(you.tab) == snowman
}

test "Packed is dropped from the address once I carry on" {
  you = Player(address: "/?unfinished=9&snow=packed")
  you.tab.click("Carry on")
  expect you.tab.address() == "/?unfinished=9"
}

test "a link's snow is named, sets the pace, and stays in the address" {
  (ending, name, pat) = each(
    ("&snow=powder", "Powder snow", 760),
    ("", "Packed snow", 700),
    ("&snow=wet", "Wet snow", 800),
  )
  you = Player(address: "/?unfinished=32-28-24-20{ending}")
  expect you.snow_name() == name
  you.tab.click("Carry on")
  you.await_caption("Yours made")
  expect gaps_in(played())[..4] == [pat, pat, pat, pat] and you.snow_name() == name
  expect you.tab.address() == "/?snowman=32-28-24-20-5{ending}"
}

test "a half-built snowman can be carried on to the end" {
  set_time_limit(120s)
  you = Player(address: "/?unfinished=32-28-24-20")
  expect you.tab.is_visible("One ball left to roll.") and not you.tab.is_visible("Start rolling")
  you.tab.click("Carry on")
  you.keep_beat(16)
  you.await_caption("Yours made 16 turns")
  expect you.tab.address() == "/?snowman=32-28-24-20-16"
}

test "a reload keeps a half-built snowman" {
  you = Player()
  you.roll(3)
  you.tab.press("escape")
  you.tab.reload()
  expect snowman_in(you.tab) == "Your snowman, of 8 turns"
}

test "no ball that has landed is lost by leaving or starting over, at any height" {
  set_time_limit(480s)
  (snow, ending) = each((Snow.powder, "&snow=powder"), (:packed, ""), (:wet, "&snow=wet"))
  you = Player(snow: snow)
  var balls = List<Text>()
  for hits in [3, 0, 4, 0, 0] {
    you.tab.press("space")
    you.keep_beat(hits)
    you.await_caption("Yours made")
    balls.push("{hits + 5}")
    built = "Your snowman, of {balls.join(", ")} turns"
    you.tab.press("escape")
    reopened = open_tab(you.tab.address())
    expect snowman_in(reopened) == built and reopened.is_visible("{snow.title} snow")
    reopened.close()

    // The next game is left in mid-roll, and has its own place in the history.
    you.tab.click("Start over")
    you.roll(0)
    you.tab.press("space")
    you.keep_beat(1)
    you.tab.back()
    expect snowman_in(you.tab) == built
    you.tab.forward()
    expect snowman_in(you.tab) == "Your snowman, of 5 turns"
    you.tab.back()
  }

  you.tab.click("Hear them sing")
  you.await_caption("It was a duet all along.")
  expect you.tab.address() == "/?snowman=8-5-9-5-5{ending}"
}

test "Back undoes Build another" {
  you = Player(address: "/?snowman=32-28-9-20-16")
  you.hear_them_sing()
  you.tab.click("Build another")
  you.tab.back()
  expect snowman_in(you.tab) == "Your snowman, of 32, 28, 9, 20, 16 turns"
  expect singers() == [] and Speaker.hush.calls.size == 2
  you.tab.click("Hear them sing")
  expect singers() == [:you, :neighbor]
}

// The address, and what the page shows of the snowman and its snow.
fn kept(you: Player) -> (Text, Text, Text) {
  (you.tab.address(), snowman_in(you.tab), you.snow_name())
}

test "Back undoes each R in turn, and Forward returns" {
  set_time_limit(120s)
  you = Player(address: "/?snowman=32-28-24-20-16")
  you.hear_them_sing()
  you.tab.press("r")
  you.await_caption("Four pats")
  you.await_caption("It was a duet")
  you.tab.press("r")
  you.await_caption("Four pats")
  smaller = ("/?snowman=32-28-24-20-5", "Your snowman, of 32, 28, 24, 20, 5 turns", "Packed snow")
  you.tab.back()
  expect kept(you) == smaller
  you.tab.back()
  expect kept(you)
    == ("/?snowman=32-28-24-20-16", "Your snowman, of 32, 28, 24, 20, 16 turns", "Packed snow")
  you.tab.forward()
  expect kept(you) == smaller
}

test "Back brings a first ball back in its own snow" {
  you = Player(address: "/?unfinished=9&snow=wet")
  you.tab.press("r")
  expect you.snow_name() == "Packed snow"
  you.tab.back()
  expect kept(you) == ("/?unfinished=9&snow=wet", "Your snowman, of 9 turns", "Wet snow")
  expect you.choice() == :packed
}

test "at any height, the history has each snowman that lost a ball, whatever took it off" {
  set_time_limit(240s)
  (height, snow) = each((1, "wet"), (2, "powder"), (3, "wet"), (4, "powder"), (5, "wet"))
  balls = ["9", "8", "7", "6", "16"][..height].join("-")
  you = Player(
    address: "/?{if height == 5 { "snowman" } else { "unfinished" }}={balls}&snow={snow}"
  )
  if height == 5 { you.hear_them_sing() }

  // The second and third are alike, since each new ball is lost at five turns.
  var history = [kept(you)].list()
  for way in ["R", "Roll it again", if height % 2 == 0 { "Start over" } else { "R" }] {
    if way == "Start over" { you.tab.press("escape") }
    if way == "R" { you.tab.press("r") } else { you.tab.click(way) }
    you.await_caption("Four pats")
    if history.size < 3 {
      you.await_caption(if height == 5 { "It was a duet" } else { "Press when" })
      outwait_shield()
    }

    history.push(kept(you))
  }

  for place in [2, 1, 0] {
    you.tab.back()
    expect kept(you) == history[place] and you.tab.is_visible("Snow Over the Fence")
    you.tab.press("space")
    wait(400ms)
  }

  for place in [1, 2] {
    you.tab.forward()
    expect kept(you) == history[place] and you.tab.is_visible("Snow Over the Fence")
    you.tab.press("space")
    wait(400ms)
  }

  you.tab.forward()
  expect you.tab.address() == history[3].0 and kept(you).1 == history[3].1
}

test "Back calls a warm-up off" {
  you = Player(address: "/?unfinished=9")
  you.tab.click("Start over")
  you.tab.press("escape")
  _ = you.warm_up()
  you.tab.back()
  expect you.tab.is_visible("Four balls left to roll.")
    and not you.tab.is_visible("Stop warming up")
}
