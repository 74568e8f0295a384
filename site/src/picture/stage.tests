import test_tabs { css, wait }
import ../audio/speaker { Speaker }
import ../player { FakeSpeaker, Player }

with test_tabs

test "the lanes count the turns, and a fumble says which kind it was" with Speaker = FakeSpeaker() {
  you = Player()
  you.tab.set_frame_rate(20)
  you.tab.press("space")
  you.keep_beat(3)
  wait(100ms)
  expect you.tab.texts(css(".turns")) == ["3", "2"]
  expect you.tab.count(css(".sparkle")) == 1
  for (offset, word) in [(-200, "early"), (200, "late")] {
    wait(200ms)
    you.keep_beat(1, offset: offset)
    expect you.tab.texts(css(".verdict")) == [word] and you.tab.count(css(".sparkle")) == 0
  }

  you.await_crunch(offset: 400)
  expect you.tab.texts(css(".verdict")) == ["missed"]
}

// The height of the middle of each of a snowman's balls.
fn heights(you: Player, side: Str) -> List<Text> {
  List.filled_by(you.tab.count(css(".{side} > .tier")), i => {
    placing = you.tab.attribute(css(".{side} > .tier:nth-child({i + 1})"), "transform") else ""
    y = placing.cut(')').0.cut(' ').1?.to_float() else panic("the ball has no place")
    (-y).to_fixed(1)
  })
}

test "each ball is stacked at its size, and the neighbor's stands taller"
    with Speaker = FakeSpeaker() {
  you = Player()
  expect you.tab.name_of(css(".snowman.you")) == "Your yard, with no snowman yet"
  you.roll(5)
  you.roll(0)
  expect you.tab.name_of(css(".snowman.you")) == "Your snowman, of 10, 5 turns"
  expect you.tab.name_of(css(".snowman.neighbor")) == "The neighbor’s snowman, of 11, 6 turns"

  // The balls are 72 and 57 across, against 75 and 60, and each sinks by a tenth.
  expect heights(you, "you") == ["28.8", "87.6"]
  expect heights(you, "neighbor") == ["30.0", "91.5"]
}

fn is_at_the_fence(you: Player) -> Bool {
  you.tab.attribute(css(".puppet.neighbor"), "transform")?.starts_with("translate(64 ") == true
}

test "the neighbor comes to the fence to help, and then goes back" with Speaker = FakeSpeaker() {
  you = Player()
  you.tab.press("space")
  you.keep_beat(2, offset: 200)
  you.keep_beat(3)
  expect is_at_the_fence(you) and you.tab.texts(css(".bubble")) == ["No, no. Like this."]
  you.keep_beat(3)
  expect not is_at_the_fence(you) and you.tab.count(css(".bubble")) == 0
}
