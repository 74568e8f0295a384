// What the neighbor says, and the word by your ball.
import test_tabs { css, wait }
import ./audio/speaker { Speaker }
import ./fake_speaker { Device, FakeDevice, FakeSpeaker, knocked_turns, played }
import ./player { Player }
import ./rules/snow { Snow }
import ./rules/verdict { Verdict }

with test_tabs
with Device = FakeDevice {}
with Speaker = FakeSpeaker()

fn remark_to(you: Player) -> Text { you.tab.texts(css(".bubble")).join("") }

// Plays the next turn so as to get this verdict, and stops once that has been given.
fn earn(you: Player, verdict: Verdict) {
  match verdict {
    :hit => you.keep_beat(1)
    :early => you.keep_beat(1, offset: -200)
    :late => you.keep_beat(1, offset: 200)
    :missed => you.await_crunch(offset: 320)
  }

  wait(60ms)
}

fn expect_advice(you: Player, fumble: Verdict) {
  for (verdict, advice) in [(Verdict.early, "Slow"), (:late, "Keep up"), (:missed, "Join in")] {
    expect remark_to(you).contains(advice) == (verdict == fumble)
  }
}

test "on the second ball, his advice fits the later of the two fumbles that bring him" {
  set_time_limit(120s)
  (first, second) = each((Verdict.late, Verdict.late), (:early, :early), (:early, :missed))
  you = Player(address: "/?unfinished=9&snow={each(Snow.all).name}")
  you.tab.set_frame_rate(20)
  you.tab.press("space")
  you.keep_beat(4)
  for verdict in [first, second] { earn(you, verdict) }

  you.await_crunch(offset: 100)
  expect_advice(you, second)
}

test "on every ball, his advice changes with each fumble, and no hit changes it" {
  set_time_limit(120s)
  (balls, snow) = (["5", "5", "5", "5"][..each(0..5)].join("-"), each(Snow.all))
  you = Player(address: "/?unfinished={balls}&snow={snow.name}", snow: snow)
  you.tab.press("space")
  for verdict in [Verdict.missed, :missed, :hit] { earn(you, verdict) }

  for fumble in [Verdict.late, :early] {
    for verdict in [fumble, :hit, :hit] {
      earn(you, verdict)
      expect_advice(you, fumble)
    }
  }
}

test "help that carries over to the next ball comes with the same advice" {
  set_time_limit(120s)
  fumble = each(Verdict.early, Verdict.late, Verdict.missed)
  you = Player(snow: each(Snow.all))
  you.tab.press("space")
  for verdict in [Verdict.late, :early, :missed, :late, fumble] { earn(you, verdict) }

  you.await_caption("Press when")
  you.tab.press("space")
  you.await_caption("Four pats")
  expect_advice(you, fumble)
  earn(you, :hit)
  expect_advice(you, fumble)
}

// Adds the word by the ball and his remark, if they're showing.
fn note_words(you: Player, edit seen: Set<Text>) {
  for words in you.tab.texts(css(".verdict, .bubble")) { seen.add(words) }
}

test "a press 300 ms after each crunch is only ever called late, and no press missed" {
  set_time_limit(120s)
  (is_pressing, word, remark) =
    each((true, "late", "No, no. Keep up."), (false, "missed", "No, no. Join in."))
  you = Player(snow: each(Snow.all))
  you.tab.set_frame_rate(20)
  var crunch = you.count_in()[0]
  for turn in 1..=5 {
    you.wait_to_hear(crunch + 60)
    crunch += you.snow.first_length + you.snow.slowing * turn
    var seen = Set<Text>()
    for time in 60..700 by 20 {
      if time == 300 and is_pressing { you.tab.press("space") }
      note_words(you, edit seen)
      wait(20ms)
    }

    expect seen == if turn < 3 { Set.of([Text(word)]) } else { Set.of([Text(word), remark]) }
    expect you.tab.texts(css(".you .turns")) == ["{turn}"]
  }

  you.await_caption("Yours made 5 turns")
  expect knocked_turns(played()) == [3, 4, 5]
}

test "a pause before a crunch has been called missed doesn't change his advice" {
  set_time_limit(120s)
  you = Player()
  you.tab.press("space")
  earn(you, :early)
  you.await_crunch(offset: 420)
  you.tab.press("escape")
  you.tab.click("Carry on")
  you.await_caption("Four pats")
  expect_advice(you, :missed)
}

test "he has a grumble and a boast for each ball" {
  set_time_limit(120s)
  you = Player()
  expect remark_to(you) == "Hush. The baby won’t sleep."
  for (grumble, boast) in [
    ("No, no.", "Hmph. Mine’s bigger."),
    ("Listen.", "Three buttons, you’ll notice."),
    ("For pity’s sake.", "Not bad. For your side."),
    ("Good grief.", "Is yours copying mine?"),
    ("You’ll get it.", "Hang on. Listen."),
  ] {
    you.tab.press("space")
    you.await_caption("He’s tapping")
    expect remark_to(you) == "{grumble} Join in."
    you.await_caption("His made")
    expect remark_to(you) == boast
    wait(2400ms)
  }
}

test "he speaks twice in the lullaby, for six beats each time" {
  set_time_limit(120s)
  you = Player(address: "/?snowman=32-28-24-20-16")
  you.tab.click("Hear them sing")
  for count in 1..=32 {
    you.wait_to_hear(you.heard() + 600)
    you.wait_to_hear(Speaker.play.calls[count - 1].args.cues[0].at + 400)
    expected = match count {
      9..=14 => "Well, I never. She’s asleep."
      25..=30 => "Same time tomorrow?"
      else => ""
    }

    expect remark_to(you) == expected
  }
}
