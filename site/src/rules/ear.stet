// What the player is hearing. Presses and frames are timed by the page's clock and sounds by the
// speaker's, and a sound takes a while to come out, especially through wireless headphones.
import ./snow { Snow }

// The speaker's clock moves in jerks. A jump of up to `jitter` is smoothed, a `nudge` at a time.
const jitter = 40
const nudge = 2

// A device may take this much sound at once, and then be slow to wake.
const waking_time = 120

// At `page_time`, the speaker had made its sound up to `made`, which comes out `delay` later.
// `is_stopped` is what the device says, but its clock can also stand still unannounced.
pub data Reading { page_time: Int, made: Int, delay: Int, is_stopped: Bool = false }

// Running sound began at `since`, on the speaker's clock.
pub type Flow = awaited | running(since: Int) | lost

// `lead` is how far the time that's being heard is ahead of the page's clock. `made` is the
// speaker's clock at the latest reading.
pub type Ear { lead: Int, made: Int, pub readonly flow: Flow }

pub fn Ear.new() -> Ear { Ear { lead: 0, made: 0, flow: :awaited } }

pub fn Ear.heard_at(self, page_time: Int) -> Int { page_time + @lead }

pub fn Ear.has_sound(self) -> Bool { @flow is :running(_) }

// Whatever became of the sound during a pause, it's waited for afresh.
pub fn Ear.await_sound(edit self) { @flow = :awaited }

pub fn Ear.follow(edit self, reading: Reading, snow: Snow) {
  spec coming_out = reading.made - reading.delay
  spec expected = old @heard_at(reading.page_time)
  spec old_error = (expected - coming_out).abs()

  // Each reading in which the clock has moved draws the estimate closer, and to within 40 ms.
  claim if reading.made != old @made {
    (@heard_at(reading.page_time) - coming_out).abs() <= min(40, max(old_error - 1, 0))
  }

  // While there's sound, it's never too late to hit a crunch that the speaker has yet to make.
  claim if @has_sound() and reading.delay >= 0 {
    not reading.is_stopped and @heard_at(reading.page_time) <= reading.made + snow.leeway
  }

  // Sound starts when its clock moves, and isn't lost however long that takes.
  claim if old @flow == :awaited {
    @flow != :lost and @has_sound() == (reading.made != old @made and not reading.is_stopped)
  }

  // It's lost just when it stops, and stays lost even if it comes back.
  claim if old @flow is :running(since) {
    has_stopped = reading.is_stopped or expected > reading.made + snow.leeway
    is_waking = not reading.is_stopped and reading.made - since <= 120
    (@flow == old @flow) == not has_stopped and (@flow == :lost) == (has_stopped and not is_waking)
  }

  claim if old @flow == :lost { @flow == :lost }
  claim @made == reading.made

  has_moved = reading.made != @made
  has_run_dry = @heard_at(reading.page_time) > reading.made + snow.leeway
  @flow = match @flow {
    :awaited if has_moved and not reading.is_stopped => :running(reading.made)
    :running(_) if reading.is_stopped => :lost
    :running(since) if has_run_dry => if reading.made - since > waking_time {
      :lost
    } else {
      :awaited
    }
    else => @flow
  }

  if not has_moved { return }
  error = reading.made - reading.delay - @heard_at(reading.page_time)
  @lead += if error.abs() > jitter { error } else { error.clamp(-nudge, nudge) }
  @made = reading.made
}

test "a jerky clock is smoothed, but a change of headphones is followed at once" {
  var listener = Ear()
  listener.follow(Reading { page_time: 9000, made: 1000, delay: 30 }, :packed)
  expect listener.heard_at(9100) == 1070
  listener.follow(Reading { page_time: 9200, made: 1220, delay: 30 }, :packed)
  expect listener.heard_at(9200) == 1172
  listener.follow(Reading { page_time: 9300, made: 1300, delay: 250 }, :packed)
  expect listener.heard_at(9300) == 1050
}

test "a device that fills its buffer and then takes a while to wake hasn't stopped" {
  var listener = Ear()
  snow = each(Snow.all)
  for (page_time, made, has_sound) in [
    (0, 0, false),
    (40, 20, true),
    (170 + snow.leeway, 60, false),
    (2000, 70, true),
  ] {
    listener.follow(Reading { page_time, made, delay: 40 }, snow)
    expect listener.has_sound() == has_sound and listener.flow != :lost
  }
}

test "a clock that moves in long jerks hasn't stopped" {
  var listener = Ear()
  (jerk, snow) = (each(20, 100, 250), each(Snow.all))
  for page_time in 1000..9000 by 40 {
    listener.follow(Reading { page_time, made: page_time / jerk * jerk, delay: jerk }, snow)
    expect listener.has_sound()
  }
}
