import test_tabs { css, wait }
import ../audio/speaker { Speaker }
import ../fake_speaker { Device, FakeDevice, FakeSpeaker, played }
import ../player { Player, snowman_in }
import ../rules/snow { Snow }

with test_tabs
with Device = FakeDevice {}
with Speaker = FakeSpeaker()

test "the lanes count the turns, and a fumble says which kind it was" {
  you = Player(snow: each(Snow.all))
  you.tab.set_frame_rate(20)
  you.tab.press("space")
  you.keep_beat(3)
  wait(100ms)
  expect you.tab.texts(css(".you .turns")) == ["3"]
    and you.tab.texts(css(".neighbor .turns")) == ["2"]
  expect you.tab.count(css(".sparkle")) == 1
  for (offset, word) in [(-200, "early"), (200, "late")] {
    wait(200ms)
    you.keep_beat(1, offset: offset)
    wait(40ms)
    expect you.tab.texts(css(".verdict")) == [word] and you.tab.count(css(".sparkle")) == 0
  }

  // It waits three ticks beyond the latest that a press could be late, and goes at the next crunch.
  you.await_crunch(offset: 520)
  expect you.tab.texts(css(".verdict")) == ["missed"]
  you.wait_to_hear(you.heard() - 520 + you.snow.first_length + 6 * you.snow.slowing + 60)
  expect you.tab.count(css(".verdict")) == 0
}

// The numbers in one step of an element's transform, such as its "translate".
fn transform(you: Player, selector: Str, step: Str) -> List<F64> {
  whole = you.tab.attribute(css(selector), "transform") else panic("it has no transform")
  rest = whole.cut_text("{step}(").1 else panic("its transform has no such step")
  rest.cut(')').0.split(' ').list().filter_map(number => number.to_float())
}

// The height of the middle of each of a snowman's balls.
fn heights(you: Player, side: Str) -> List<Text> {
  List.filled_by(you.tab.count(css(".{side} > .tier")), i => {
    y = transform(you, ".{side} > .tier:nth-child({i + 1})", "translate")[1]
    (-y).to_fixed(1)
  })
}

test "each ball is stacked at its size, and the neighbor's stands taller" {
  you = Player()
  expect snowman_in(you.tab) == "Your yard, with no snowman yet"
  you.roll(5)
  you.roll(0)
  expect snowman_in(you.tab) == "Your snowman, of 10, 5 turns"
  expect you.tab.name_of(css(".snowman.neighbor")) == "The neighbor’s snowman, of 11, 6 turns"

  // The balls are 72 and 57 across, against 75 and 60, and each sinks by a tenth.
  expect heights(you, "you") == ["28.8", "87.6"]
  expect heights(you, "neighbor") == ["30.0", "91.5"]
}

fn is_at_the_fence(you: Player) -> Bool {
  you.tab.attribute(css(".puppet.neighbor"), "transform")?.starts_with("translate(64 ") == true
}

test "the neighbor comes to the fence to help, and then goes back" {
  you = Player(snow: each(Snow.all))
  you.tab.press("space")
  you.keep_beat(2, offset: 200)
  you.keep_beat(3)
  expect is_at_the_fence(you) and you.tab.texts(css(".bubble")) == ["No, no. Keep up."]
  you.keep_beat(3)
  expect not is_at_the_fence(you) and you.tab.count(css(".bubble")) == 0
}

fn arm_of_neighbor(you: Player) -> F64 {
  transform(you, ".puppet.neighbor > g > g > g:last-child", "rotate")[0]
}

// Waits until the next knock is heard, and expects his mitten to be on the fence.
fn see_knock(you: Player) {
  since = you.heard()
  for _ in 0..200 {
    if played().first_where(cue => cue.sound == :knock and cue.at > since) is some(knock) {
      you.wait_to_hear(knock.at)
      expect is_at_the_fence(you) and arm_of_neighbor(you).is_near(8.0, 12.0)
      return
    }

    wait(40ms)
  }

  panic("no knock came")
}

test "he's seen to make every knock, from the first" {
  you = Player(snow: each(Snow.all))
  crunches = you.count_in()
  you.wait_to_hear(crunches[1])
  you.tab.set_frame_rate(50)
  for turn in ["3", "4", "5"] {
    see_knock(you)
    wait(40ms)
    expect you.tab.texts(css(".you .turns")) == [turn]
  }
}

test "he walks over in time for the first knock, whatever brought him and however slow the sound"
    with Speaker = FakeSpeaker(delay: 200, tick: each(1, 200)) {
  set_time_limit(120s)
  you = Player(delay: 200, snow: each(Snow.all))
  crunches = you.count_in()
  you.press_at(crunches[1] + each(-200, 250))
  you.tab.set_frame_rate(50)
  wait(40ms)
  expect not is_at_the_fence(you)
  see_knock(you)
}

test "he's there for the first pat of the next ball, however suddenly it's asked for" {
  set_time_limit(120s)
  you = Player(snow: each(Snow.all))
  you.tab.press("space")
  you.await_caption("Press when")

  // These presses are spread over a beat, so one comes just before the next is planned.
  landing = played().last_where(cue => cue.sound == :thud)?.at else panic("no ball landed")
  you.wait_to_hear(landing + each(2300, 2500, 2700, 2900))
  you.tab.set_frame_rate(50)
  expect not is_at_the_fence(you)
  you.tab.press("space")
  see_knock(you)
}

test "he's there for the first pat of a ball that's rolled again, and doesn't jump ahead"
    with Speaker = FakeSpeaker(delay: 200) {
  you = Player(delay: 200)
  you.tab.press("space")
  you.await_caption("Press when")
  you.tab.set_frame_rate(50)
  wait(600ms)
  you.tab.press("r")
  expect not is_at_the_fence(you)
  see_knock(you)
}

test "he's there for a knock that comes straight after a pause" {
  you = Player(snow: each(Snow.all))
  you.press_at(you.count_in()[1] + 200)
  you.tab.press("escape")
  wait(each(100ms, 3s))
  you.tab.set_frame_rate(50)
  you.tab.click("Carry on")
  wait(20ms)
  see_knock(you)
}

test "he's seen to make a warm-up's knocks, from the first, and then goes back"
    with Speaker = FakeSpeaker(delay: 200) {
  you = Player(delay: 200)
  you.tab.set_frame_rate(50)
  for knock in you.warm_up()[..3] {
    you.wait_to_hear(knock - 250)
    expect arm_of_neighbor(you) < -30.0
    see_knock(you)
  }

  you.tab.press("escape")
  wait(600ms)
  expect not is_at_the_fence(you)
}

test "the leaf is at the bottom of the ball as each crunch is heard"
    with Speaker = FakeSpeaker(delay: 200) {
  you = Player(delay: 200, snow: each(Snow.all))
  you.tab.set_frame_rate(50)
  you.tab.press("space")
  for turn in 1..=3 {
    you.keep_beat(1)
    expect transform(you, ".lane.you .spinning", "rotate")[0].is_near(360.0 * F64(turn), 12.0)
  }
}

test "your ball lands and hums first, and then the neighbor's" {
  you = Player()
  you.tab.press("space")
  you.await_caption("Yours made 5")
  wait(200ms)
  expect you.tab.count(css(".neighbor > .tier")) == 0
  expect transform(you, ".quaver.you", "translate")[0] < -150.0

  // At rest these balls are drawn at 0.57 and 0.6, and each swells while it hums.
  expect transform(you, ".you > .tier", "scale")[1] > 0.58
  you.await_caption("His made 6")
  wait(200ms)
  expect transform(you, ".you > .tier", "scale")[1] == 0.57
  expect transform(you, ".neighbor > .tier", "scale")[1] > 0.61
}

test "each snow has its own look, which follows the choice only until a snowman is started" {
  snow = each(Snow.all)
  you = Player(snow: snow)
  expect you.tab.count(css("main.snow-{snow.name}")) == 1
  you.tab.press("space")
  you.keep_beat(1)
  you.tab.press("escape")
  you.choose(if snow == :wet { :powder } else { :wet })
  expect you.tab.count(css("main.snow-{snow.name}")) == 1
  for (kind, mark) in [
    (Snow.powder, ".dust"),
    (:powder, ".glitter"),
    (:wet, ".drip"),
    (:wet, ".puddle"),
  ] {
    expect (you.tab.count(css(mark)) > 0) == (kind == snow)
  }
}
