// Rolling a ball again, with the R key and with its button.
import test_tabs { css, wait }
import ./audio/score { Cue }
import ./audio/speaker { Speaker }
import ./fake_speaker { Device, FakeDevice, FakeSpeaker, gaps_in, knocked_turns, played }
import ./player { Player, await_beats }
import ./rules/beat { Beat }
import ./rules/samples { tower_of }
import ./rules/tower { Side, Tower }

with test_tabs
with Device = FakeDevice {}
with Speaker = FakeSpeaker()

// Presses R, and returns how many sounds had been sent.
fn press_r(you: Player) -> Size {
  before = played().size
  you.tab.press("r")
  before
}

fn pitches(cues: [Cue]) -> List<Int> {
  cues.filter_map(cue => if cue.sound is :hum(_, pitch, _) { some(pitch) } else { none })
}

// What's hummed during the pats, when these balls have just been rolled for the first time.
fn pitches_in_count(built: Tower) -> List<Int> {
  var current = Beat.partway(built), hummed = List<Int>()
  for _ in 0..4 {
    current = current.next(:start, samples.form_after_misses(0))
    hummed += pitches(score.cues(current))
  }

  hummed
}

fn await_four_pats(since: Size) {
  for _ in 0..100 {
    if played()[since..].count(cue => cue.sound == :pat) == 4 { return }
    wait(40ms)
  }

  panic("four pats didn't come")
}

fn tiers(you: Player) -> (Int, Int) {
  (you.tab.count(css(".you > .tier")), you.tab.count(css(".neighbor > .tier")))
}

test "a lost ball is rolled again at a click, and he taps until you recover" {
  set_time_limit(120s)
  you = Player()
  you.tab.press("space")
  you.keep_beat(32)
  you.await_caption("Press when")
  you.tab.press("space")
  you.await_caption("Four pats")
  you.await_caption("Press when")
  expect you.tab.address() == "/?unfinished=32-5"
  before = played().size
  you.tab.click("Roll it again")
  expect you.tab.address() == "/?unfinished=32" and tiers(you) == (1, 1)
  you.keep_beat(28)
  you.await_caption("Yours made 28 turns")
  you.await_caption("His made 29.")
  expect gaps_in(played()[before..])[..4] == [700, 700, 700, 700]
  expect knocked_turns(played()[before..]) == [0, 0, 0, 0, 1, 2, 3]
  expect you.tab.address() == "/?unfinished=32-28"
}

// Each hum and chime in the lullaby's first eight beats, with its loudness and its place.
fn opening_from(first_beat: Size) -> List<(Side?, Int, F64, F64)> {
  await_beats(first_beat + 8)
  cues = Speaker.play.calls[first_beat..first_beat + 8].flat_map(call => call.args.cues)
  cues.map(cue => match cue.sound {
    :hum(side, pitch, _) => (some(side), pitch, cue.gain, cue.pan)
    :chime(pitch) => (none, pitch, cue.gain, cue.pan)
    else => panic("the lullaby has another sound in it")
  })
}

// Where each ball stands, and what a screen reader says of the snowmen.
fn looks(you: Player) -> List<Text> {
  var seen = List<Text>()
  for side in ["you", "neighbor"] {
    seen.push(you.tab.name_of(css(".snowman.{side}")))
    for place in 1..=5 {
      whole = you.tab.attribute(css(".{side} > .tier:nth-child({place})"), "transform")
      seen.push((whole else panic("it has no transform")).cut(')').0)
    }
  }

  seen
}

test "new heads sing from the top with both halves, just as their link does" {
  set_time_limit(120s)
  you = Player(address: "/?snowman=32-28-24-20-5")
  you.hear_them_sing()
  you.tab.click("His half")
  wait(3s)
  before = played().size
  you.tab.click("Roll it again")
  expect you.tab.address() == "/?unfinished=32-28-24-20" and tiers(you) == (4, 4)
  await_four_pats(before)
  expect pitches(played()[before..]) == pitches_in_count(tower_of([32, 28, 24, 20]))
  you.keep_beat(16)
  you.await_caption("It was a duet")
  expect you.tab.address() == "/?snowman=32-28-24-20-16"
  expect you.tab.attribute("Together", "aria-pressed") == "true"

  // His head lands with a thud, two beats before the lullaby.
  landing =
    Speaker.play.calls.find_last_where(call => call.args.cues.any(cue => cue.sound == :thud))
  (sung, seen) = (opening_from((landing else panic("no head landed")) + 2), looks(you))
  you.tab.press("escape")
  you.tab.reload()
  afresh = Speaker.play.calls.size
  you.tab.click("Hear them sing")
  expect opening_from(afresh) == sung and looks(you) == seen
}

test "a double click takes off one ball, wherever the button is" {
  set_time_limit(120s)
  (address, caption, left) = each(
    ("/?unfinished=32-28-9", "", "/?unfinished=32-28"),
    ("/?unfinished=32-28", "Press when", "/?unfinished=32-28"),
    ("/?snowman=9-8-7-6-5", "It was a duet", "/?unfinished=9-8-7-6"),
  )
  you = Player(address: address)
  if caption != "" {
    you.tab.press("space")
    you.await_caption(caption)
    wait(2s)
  }

  // Only Chromium knows what the second click lands on.
  _ = you.tab.bounding_box("Roll it again")
  you.tab.double_click("Roll it again")
  you.await_caption("Four pats")
  expect you.tab.address() == left and not you.tab.is_visible("Roll it again")
}

test "Enter works the button, and Space does so only in the lullaby" {
  (address, key, left) = each(
    ("/?unfinished=9-8", "enter", "/?unfinished=9"),
    ("/?unfinished=9-8", "space", "/?unfinished=9-8"),
    ("/?snowman=9-8-7-6-5", "space", "/?unfinished=9-8-7-6"),
  )
  you = Player(address: address)
  if address.contains("snowman") { you.tab.click("Hear them sing") }
  you.tab.press_in("Roll it again", key)
  you.keep_beat(1)
  expect you.tab.address() == left and played().last()?.sound is some(:chime(_))
}

test "a tap beside the button starts the next ball" {
  you = Player(address: "/?unfinished=32")
  you.tab.press("space")
  you.await_caption("Press when")
  you.tab.click(css(".caption"))
  expect not you.tab.is_visible("Roll it again")
  you.await_caption("Four pats")
  expect you.tab.address() == "/?unfinished=32-5"
}

test "R on a half-built snowman's screen rolls its ball again, and a smaller one stays" {
  set_time_limit(120s)
  you = Player(address: "/?unfinished=32-28-24&snow=wet", snow: :wet)
  you.tab.press("r")
  expect you.tab.address() == "/?unfinished=32-28&snow=wet" and tiers(you) == (2, 2)
  await_four_pats(0)
  expect gaps_in(played()) == [800, 800, 800]
  expect pitches(played()) == pitches_in_count(tower_of([32, 28], snow: :wet))
  you.await_caption("Press when")
  expect knocked_turns(played()) == [3, 4, 5]
  expect you.tab.address() == "/?unfinished=32-28-5&snow=wet"

  // The beats that had been sent have the old balls' hums in them, and so they're hushed.
  hushes = Speaker.hush.calls.size
  before = press_r(you)
  expect Speaker.hush.calls.size == hushes + 1
  await_four_pats(before)
  expect pitches(played()[before..]) == pitches_in_count(tower_of([32, 28], snow: :wet))
  you.keep_beat(24)
  you.await_caption("Yours made 24 turns")
  expect you.tab.address() == "/?unfinished=32-28-24&snow=wet"
}

test "a first ball is rolled again with the delay and the snow that a warm-up has found" {
  set_time_limit(120s)
  you = Player()
  you.tab.press("space")
  you.await_caption("Press when")
  expect you.tab.address() == "/?unfinished=5"
  you.tab.press("escape")
  you.press_along(you.warm_up(), List.filled_by(12, i => [200, 100, 300][i % 3]))
  expect you.tab.texts(css(".offer dd")) == ["200 ms", "Powder"]
  you.tab.click("Use these")
  you.tab.click("Carry on")
  wait(400ms)
  before = press_r(you)
  expect tiers(you) == (0, 0) and you.tab.address() == "/" and you.snow_name() == "Powder snow"
  await_four_pats(before)
  first_crunch = played()[before].at + 4 * 760
  for turn in 0..32 {
    you.press_at(first_crunch + 760 * turn + 3 * turn * (turn + 1) + 300)
  }

  you.await_caption("Yours made 32 turns")
  expect gaps_in(played()[before..])[..4] == [760, 760, 760, 760]
  expect knocked_turns(played()[before..]) == [0, 0, 0, 0, 1, 2, 3]
  expect you.tab.address() == "/?unfinished=32&snow=powder"
}

test "a later ball is rolled again in its snowman's snow, whatever is chosen" {
  (balls, left, pat) = each(("9", "/", 760), ("9-8", "/?unfinished=9&snow=wet", 800))
  you = Player(address: "/?unfinished={balls}&snow=wet", snow: :powder)
  await_four_pats(press_r(you))
  expect gaps_in(played()) == [pat, pat, pat] and you.tab.address() == left
  you.tab.press("escape")
  expect you.choice() == :powder
}

test "R takes off one ball, though it's pressed twice or held" {
  you = Player(address: "/?unfinished=32-28-9")
  you.tab.key_down("r")
  is_held = each(true, false)
  if not is_held { you.tab.key_up("r") }
  for gap in [0ms, 10ms, 80ms, 500ms] {
    wait(gap)
    if is_held { you.tab.key_repeat("r") } else { you.tab.press("r") }
  }

  expect you.tab.address() == "/?unfinished=32-28" and you.caption().starts_with("Four pats")

  // A page that's closing can't reach a test's fake to hush it, so this pauses first.
  you.tab.press("escape")
  you.tab.reload()
  expect tiers(you) == (2, 2) and you.tab.is_visible("Three balls left to roll.")
}

test "an R that's still held when the game next waits takes nothing off" {
  you = Player(address: "/?unfinished=32-28-9")
  you.tab.key_down("r")
  you.await_caption("Press when")
  you.tab.key_repeat("r")
  expect you.tab.address() == "/?unfinished=32-28-5"
}

// Wherever R alone does nothing, there's no button either.
fn expect_r_to_do_nothing(you: Player, key: Str = "r") {
  before = (you.tab.address(), you.tab.screen(), played().size, Speaker.hush.calls.size)
  expect you.tab.is_visible("Roll it again") == (key != "r")
  you.tab.press(key)
  expect (you.tab.address(), you.tab.screen(), played().size, Speaker.hush.calls.size) == before
}

test "R does nothing on the title card, or before a link's snowmen sing" {
  you = Player(address: each("/", "/?snowman=5-5-5-5-5"))
  expect_r_to_do_nothing(you)
  expect Speaker.wake.calls.is_empty()
}

test "R does nothing from the press that asks for a ball until the game next waits" {
  set_time_limit(120s)
  you = Player(address: "/?unfinished=32")

  // The first press is on the half-built snowman's screen, and the second is in the wait.
  for _ in 0..2 {
    you.tab.press("space")
    while not you.caption().starts_with("Press when") {
      expect_r_to_do_nothing(you)
      wait(200ms)
    }
  }

  expect you.tab.address() == "/?unfinished=32-5-5"
}

test "R does nothing in a pause or a warm-up, between balls or in the lullaby" {
  (address, caption) = each(("/?unfinished=32", "Press when"), ("/?snowman=5-5-5-5-5", "It was"))
  you = Player(address: address)
  you.tab.press("space")
  you.await_caption(caption)
  you.tab.press("escape")
  expect_r_to_do_nothing(you)
  _ = you.warm_up()
  expect_r_to_do_nothing(you)
}

test "R takes nothing off with another key, and Space starts the next ball" {
  you = Player(address: "/?unfinished=32")
  you.tab.press("space")
  you.await_caption("Press when")
  for other in ["ctrl", "meta", "alt", "shift"] { expect_r_to_do_nothing(you, key: "{other}+r") }

  you.tab.press("space")
  you.await_caption("Yours made")
  expect you.tab.address() == "/?unfinished=32-5-5"
}
