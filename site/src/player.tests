// A speaker for the page tests, and a player with its eyes shut, who knows only what that plays.
import test_tabs { BoundingBox, BrowserTab, css, open_tab, role, wait }
import ./audio/score { Cue }
import ./audio/speaker { Speaker }
import ./rules/ear { Reading }
import ./rules/snow { Snow }

// The speaker's clock is this far ahead of the page's, so that mixing them up fails a test.
pub const clock_gap = 5000

// Both clocks have moved on by `busy` when they're read, as if each event were handled that late.
// They move only every `tick`, as if the page could run its timers no more often.
pub data FakeSpeaker { delay: Int, busy: Int, tick: Int, opened: Moment }

pub fn FakeSpeaker.new(delay: Int = 30, busy: Int = 0, tick: Int = 1) -> FakeSpeaker {
  FakeSpeaker { delay, busy, tick, opened: Clock.now() }
}

pub FakeSpeaker is Speaker {
  fn wake(self) {}

  fn read_clock(self) -> Reading {
    page_time = (Clock.now() - @opened).ms() / @tick * @tick + @busy
    Reading { page_time, made: page_time + clock_gap, delay: @delay }
  }

  fn play(self, _cues: List<Cue>) {}

  fn set_gain(self, _gain: F64) {}

  fn hush(self) {}
}

pub fn played() -> List<Cue> { Speaker.play.calls.flat_map(call => call.args.cues) }

// The time from each pat or crunch to the next.
pub fn gaps_in(cues: [Cue]) -> List<Int> {
  beats = cues.filter(cue => cue.sound is :pat | :crunch(_, _))
  List.filled_by(beats.size - 1, i => beats[i + 1].at - beats[i].at)
}

// The turns that these sounds crunch for, and a 0 for each pat.
pub fn turns_in(cues: [Cue]) -> List<Int> {
  cues.filter_map(cue => match cue.sound {
    :pat => some(0)
    :crunch(turns, _) => some(Int(turns))
    else => none
  })
}

pub fn knocked_turns(cues: [Cue]) -> List<Int> {
  knocks = cues.filter(cue => cue.sound == :knock).map(cue => cue.at)
  turns_in(cues.filter(cue => knocks.has(cue.at)))
}

// `delay` is how long a sound takes to reach this player, who chooses `snow` as the page opens.
// Time goes by a `stride` at most, since a fake's clock can stand still until a wait ends.
pub data Player { tab: BrowserTab, opened: Moment, delay: Int, snow: Snow, stride: Int = 20 }

pub fn Player.new(delay: Int = 30, address: Str = "/", snow: Snow = :packed) -> Player {
  opened = Clock.now()
  tab = open_tab(address)
  tab.set_frame_rate(5)
  you = Player { tab, opened, delay, snow }
  if snow != :packed { you.choose(snow) }
  you
}

// A window with a size is Chromium's, where each wait is slow, so this player takes fewer.
pub fn in_window(width: Int, height: Int, address: Str = "/") -> Player {
  you = Player { ..Player(address: address), stride: 120 }
  you.tab.resize(width, height)
  you
}

pub fn Player.choose(self, snow: Snow) { @tab.click(css(".snow-choice [value={snow.name}]")) }

pub fn Player.choice(self) -> Snow? {
  Snow.from_name(try @tab.attribute(css(".snow-choice :checked"), "value"))
}

pub fn Player.caption(self) -> Text { @tab.texts(role(:status)).join("") }

pub fn Player.snow_name(self) -> Text { @tab.texts(css(".snow-name")).join("") }

pub fn Player.is_paused(self) -> Bool { @tab.is_visible(role(:dialog)) }

// A place in the window, which is tapped with no regard to what's there by then.
pub data Spot { x: F64, y: F64 }

pub fn middle_of(box: BoundingBox) -> Spot {
  Spot { x: box.x + box.width / 2.0, y: box.y + box.height / 2.0 }
}

pub fn Player.spot_of(self, target: Str) -> Spot { middle_of(@tab.bounding_box(target)) }

pub fn Player.tap(self, spot: Spot, is_by_mouse: Bool = false) {
  // A step can't name what's behind a dialog.
  front = css(if @is_paused() { "dialog" } else { "main" })
  corner = @tab.bounding_box(front)
  (x, y) = (spot.x - corner.x, spot.y - corner.y)
  if is_by_mouse {
    @tab.point_at(front, x, y)
    @tab.pointer_down()
    @tab.pointer_up()
  } else {
    @tab.finger_down(front, x, y)
    @tab.finger_up()
  }
}

pub fn Player.saved(self) -> Text? { @tab.stored(:local, "snow-over-the-fence") }

// The time between the pats that are about to be played.
pub fn Player.next_pace(self) -> Int {
  before = played().size
  for _ in 0..10 { wait(200ms) }

  gaps_in(played()[before..])[0]
}

pub fn Player.heard(self) -> Int { (Clock.now() - @opened).ms() + clock_gap - @delay }

pub fn Player.wait_to_hear(self, time: Int) {
  while @heard() < time { wait(Duration.from_ms(min(time - @heard(), @stride))) }
}

// Starts the game, and works out from its first pat when the first four crunches will come.
pub fn Player.count_in(self) -> List<Int> {
  @tab.press("space")
  wait(400ms)
  later: List<Int> = match @snow {
    :powder => [3040, 3806, 4578, 5356]
    :packed => [2800, 3514, 4242, 4984]
    :wet => [3200, 4016, 4848, 5696]
  }

  later.map(time => played()[0].at + time)
}

// Starts a link's lullaby, and waits until its controls take clicks.
pub fn Player.hear_them_sing(self) {
  @tab.click("Hear them sing")
  for _ in 0..11 { wait(200ms) }
}

// Starts a warm-up, and returns the times of its knocks.
pub fn Player.warm_up(self, button: Str = "Warm up") -> List<Int> {
  before = played().size
  @tab.click(button)
  wait(100ms)
  played()[before..].map(cue => cue.at)
}

// A very early press can't wait for its crunch to be sent, so it goes by the swish that leads
// there.
fn latest_crunch(offset: Int) -> Int? {
  played()
    .filter_map(cue => match cue.sound {
      :crunch(_, _) if offset >= -150 => some(cue.at)
      :swish(length) if offset < -150 => some(cue.at + length)
      else => none
    })
    .last()
}

// Waits until `offset` after the next crunch is heard.
pub fn Player.await_crunch(self, offset: Int = 0) {
  since = @heard() + 250
  for _ in 0..200 {
    if latest_crunch(offset) is some(at) and at > since { return @wait_to_hear(at + offset) }

    wait(Duration.from_ms(max(40, @stride)))
  }

  panic("no crunch came")
}

pub fn Player.keep_beat(self, turns: Int, offset: Int = 0) {
  for _ in 0..turns {
    @await_crunch(offset)
    @tab.press("space")
  }
}

pub fn Player.await_caption(self, start: Str) {
  for _ in 0..150 {
    if @caption().starts_with(start) { break }
    wait(200ms)
  }

  expect @caption().starts_with(start)
}

// Starts a ball, keeps its beat for so many turns, and waits until the neighbor has answered.
pub fn Player.roll(self, hits: Int) {
  @tab.press("space")
  @keep_beat(hits)
  @await_caption("His made")
  wait(2400ms)
}
