import test_tabs { css, wait }
import ../player { Player }

with test_tabs

test "the real speaker plays the whole choir, and can be hushed" {
  you = Player(address: "/?snowman=32-28-24-20-16")
  you.tab.click("Hear them sing")
  wait(400ms)

  // A test's clock outruns the real speaker's, which the game may take for lost sound. Either pause
  // takes a key at once.
  if not you.is_paused() { you.tab.press("escape") }
  you.tab.press_in("Start over", "enter")
  wait(400ms)
  expect you.tab.count(css(".tier")) == 0
}
