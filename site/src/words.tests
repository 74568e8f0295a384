import test_tabs { css }
import ./audio/speaker { Speaker }
import ./player { FakeSpeaker, Player }

with test_tabs

fn remark_to(you: Player) -> Text { you.tab.texts(css(".bubble")).join("") }

test "on the second ball, he tells a player who's late to keep up" with Speaker = FakeSpeaker() {
  you = Player(address: "/?unfinished=9")
  you.tab.set_frame_rate(20)
  you.tab.press("space")
  you.keep_beat(4)
  you.keep_beat(2, offset: 200)
  you.await_crunch(offset: 100)
  expect remark_to(you).ends_with("Keep up.")
}
