// A player for the page tests. Its eyes are shut, and it knows only what the fake speaker plays.
import test_tabs { BoundingBox, BrowserTab, css, open_tab, role, wait }
import ./audio/speaker { Speaker }
import ./fake_speaker { Device, clock_gap, gaps_in, played }
import ./rules/snow { Snow }
import ./rules/tower { Side }

// A fake's clock can stand still until a wait ends, so a long wait goes by in short ones.
pub fn let_pass(time: Duration) {
  for _ in 0..time.ms() by 200 { wait(200ms) }
}

// It gives up at the `limit`, and leaves the caller to say what was expected.
pub fn await_until(is_so: fn() -> Bool, limit: Duration = 30s) {
  for _ in 0..limit.ms() by 200 {
    if is_so() { return }
    wait(200ms)
  }
}

// Waits until this many beats have been sent in all. The whole lullaby fits in its limit.
pub fn await_beats(count: Int) {
  await_until(() => Speaker.play.calls.size >= count, limit: 36s)
  expect Speaker.play.calls.size >= count
}

// The lullaby's controls take no click for two seconds.
pub fn outwait_shield() { let_pass(2200ms) }

pub fn snowman_in(tab: BrowserTab) -> Text { tab.name_of(css(".snowman.you")) }

// `delay` is how long a sound takes to reach this player, who chooses `snow` as the page opens.
// Time goes by a `stride` at most while it waits to hear something.
pub data Player {
  tab: BrowserTab,
  opened: Moment,
  delay: Int,
  snow: Snow,
  stride: Int = 20,
  window_size: (Int, Int)? = none,
}

pub fn Player.new(delay: Int = 30, address: Str = "/", snow: Snow = :packed) -> Player {
  opened = Clock.now()
  tab = open_tab(address)
  tab.set_frame_rate(5)
  you = Player { tab, opened, delay, snow }
  if snow != :packed { you.choose(snow) }
  you
}

// A window with a size is Chromium's, where each wait is slow, so this player takes fewer.
pub fn in_window(width: Int, height: Int, address: Str = "/") -> Player {
  you = Player { ..Player(address: address), stride: 120, window_size: (width, height) }
  you.tab.resize(width, height)
  you
}

// Returns once the picture has been drawn at the new size.
pub fn Player.resize(edit self, width: Int, height: Int) {
  @window_size = (width, height)
  @tab.resize(width, height)
  wait(200ms)
}

pub fn Player.expect_in_view(self, selector: Str, count: Int? = none) {
  (width, height) = @window_size else panic("the window has no size")
  boxes = @tab.bounding_boxes(css(selector))
  expect not boxes.is_empty() and boxes.size == (count else boxes.size)
  for box in boxes {
    expect box.x >= 0.0 and box.x + box.width <= F64(width)
    expect box.y >= 0.0 and box.y + box.height <= F64(height)
  }
}

pub fn Player.choose(self, snow: Snow) { @tab.click(css(".snow-choice [value={snow.name}]")) }

pub fn Player.choice(self) -> Snow? {
  Snow.from_name(try @tab.attribute(css(".snow-choice :checked"), "value"))
}

pub fn Player.caption(self) -> Text { @tab.texts(role(:status)).join("") }

pub fn Player.snow_name(self) -> Text { @tab.texts(css(".snow-name")).join("") }

pub fn Player.is_paused(self) -> Bool { @tab.is_visible(role(:dialog)) }

pub fn Player.has_answer(self) -> Bool { @tab.is_visible(css("[role=alertdialog]")) }

// A place in the window, which is tapped with no regard to what's there by then.
pub data Spot { x: F64, y: F64 }

pub fn middle_of(box: BoundingBox) -> Spot {
  Spot { x: box.x + box.width / 2.0, y: box.y + box.height / 2.0 }
}

pub fn Player.spot_of(self, target: Str) -> Spot { middle_of(@tab.bounding_box(target)) }

pub fn Player.tap(self, spot: Spot, is_by_mouse: Bool = false) {
  // A step can't name what's behind a dialog.
  front = css(if @is_paused() { "dialog" } else { "main" })
  corner = @tab.bounding_box(front)
  (x, y) = (spot.x - corner.x, spot.y - corner.y)
  if is_by_mouse {
    @tab.point_at(front, x, y)
    @tab.pointer_down()
    @tab.pointer_up()
  } else {
    @tab.finger_down(front, x, y)
    @tab.finger_up()
  }
}

pub fn Player.saved(self) -> Text? { @tab.stored(:local, "snow-over-the-fence") }

// From when a ball is asked for, in any snow.
pub const time_for_two_pats = 2s

// The time between the pats that are about to be played.
pub fn Player.next_pace(self) -> Int {
  before = played().size
  let_pass(time_for_two_pats)
  gaps_in(played()[before..])[0]
}

pub fn Player.heard(self) -> Int { (Clock.now() - @opened).ms() + clock_gap - @delay }

pub fn Player.wait_to_hear(self, time: Int) {
  while @heard() < time { wait(Duration.from_ms(min(time - @heard(), @stride))) }
}

pub fn Player.press_at(self, time: Int) {
  @wait_to_hear(time)
  @tab.press("space")
}

// Starts the game, and works out from its first pat when the first four crunches will come.
pub fn Player.count_in(self) -> List<Int> {
  @tab.press("space")
  wait(400ms)
  later: List<Int> = match @snow {
    :powder => [3040, 3806, 4578, 5356]
    :packed => [2800, 3514, 4242, 4984]
    :wet => [3200, 4016, 4848, 5696]
  }

  later.map(time => played()[0].at + time)
}

// Starts a link's lullaby, and waits until its controls take clicks.
pub fn Player.hear_them_sing(self) {
  @tab.click("Hear them sing")
  outwait_shield()
}

// Starts a warm-up, and returns the times of its knocks.
pub fn Player.warm_up(self, button: Str = "Warm up") -> List<Int> {
  before = played().size
  @tab.click(button)
  wait(100ms)
  played()[before..].map(cue => cue.at)
}

// The page's timer may take 40 ms to notice, and the fake's clock is up to 20 ms behind.
pub const answer_due = 2060

// Presses this late for each knock from the fifth, and waits for the answer.
pub fn Player.press_along(self, knocks: [Int], lates: [Int]) {
  for i, late in lates { @press_at(knocks[4 + i] + late) }

  @wait_to_hear(knocks[15] + answer_due)
}

// The ways to pause a roll, which also call a warm-up off.
pub type Interruption = escape | button | hidden_tab

pub fn Player.interrupt(self, how: Interruption, button: Str) {
  match how {
    :escape => {
      @tab.key_down("escape")
      @tab.key_repeat("escape")
      @tab.key_up("escape")
    }
    :button => @tab.click(button)
    :hidden_tab => @tab.hide()
  }
}

// A very early press can't wait for its crunch to be sent, so it goes by the swish that leads
// there.
fn latest_crunch(offset: Int) -> Int? {
  played()
    .filter_map(cue => match cue.sound {
      :crunch(_, _) if offset >= -150 => some(cue.at)
      :swish(length) if offset < -150 => some(cue.at + length)
      else => none
    })
    .last()
}

// Waits until `offset` after the next crunch is heard.
pub fn Player.await_crunch(self, offset: Int = 0) {
  since = @heard() + 250
  for _ in 0..200 {
    if latest_crunch(offset) is some(at) and at > since { return @wait_to_hear(at + offset) }

    wait(Duration.from_ms(max(40, @stride)))
  }

  panic("no crunch came")
}

pub fn Player.keep_beat(self, turns: Int, offset: Int = 0) {
  for _ in 0..turns {
    @await_crunch(offset)
    @tab.press("space")
  }
}

pub fn Player.await_caption(self, start: Str) {
  await_until(() => @caption().starts_with(start))
  expect @caption().starts_with(start)
}

// Starts a ball, keeps its beat for so many turns, and waits until the neighbor has answered.
pub fn Player.roll(self, hits: Int) {
  @tab.press("space")
  @keep_beat(hits)
  @await_caption("His made")
  wait(2400ms)
}

// Returns how many sounds had been sent.
pub fn Player.lose_the_sound(self) -> Size {
  expect not @is_paused()
  Device.stop()
  @wait_to_hear(@heard() + 1000)
  expect @is_paused()
  played().size
}

pub fn Player.lose_the_sound_after_eight_hits(self) -> Size {
  @tab.press("space")
  @keep_beat(8)
  @wait_to_hear(@heard() + 180)
  @lose_the_sound()
}

// Whose hums are sent in the next five seconds.
pub fn singers() -> List<Side> {
  before = played().size
  wait(5s)
  sounds = played()[before..].map(cue => cue.sound)
  Side.all.filter(side => sounds.any(sound => sound is :hum(singer, _, _) and singer == side))
}
