// Keeps the page in step with the speaker. The game has one listener, and the warm-up another.
import ./audio/speaker { Speaker }
import ./rules/busy_page
import ./rules/ear { Ear, Reading }
import ./rules/snow { Snow }

// While it's on and there's sound, it calls `on.tick` at each tick of its timer. `lag` is added to
// the delays that the browser reports, and `snow` says how long a gap counts as lost sound.
pub helper listener(is_on: Bool, is_animated: Bool, lag: Int, snow: Snow, on.tick: Reading) {
  var estimate = Ear()

  // The time that was reaching the ear at the latest frame.
  pub var now = -1000

  pub live has_sound = @estimate.has_sound()
  pub live has_lost_sound = @estimate.flow == :lost

  // A press is timed by its event's stamp, since a busy page may handle it much later.
  pub fn heard_at(time_stamp: F64) -> Int { @estimate.heard_at(time_stamp.to_int_clamped()) }

  pub fn heard_during(reading: Reading) -> Int { @estimate.heard_at(reading.page_time) }

  // Moves `now` on without waiting for a frame.
  pub fn catch_up(reading: Reading) { @now = heard_during(reading) }

  pub fn start_afresh() { @estimate = Ear() }

  // It listens first, since waking the speaker would hide a stop.
  pub fn listen_and_wake() -> Reading {
    reading = listen()
    if not @has_lost_sound { Speaker.wake() }
    reading
  }

  fn listen() -> Reading {
    var reading = Speaker.read_clock()
    reading.delay += lag
    @estimate.follow(reading, snow)
    reading
  }

  // This goes by a timer and not by frames, so that slow drawing can't upset the beat.
  task conduct {
    run while is_on

    loop {
      reading = listen()
      if @has_sound { on.tick(reading) }
      await sleep(busy_page.tick)
    }
  }

  task rest {
    run while not is_on

    @estimate.await_sound()
  }

  task animate {
    run while is_on and is_animated and @has_sound

    loop { @now = heard_at(await Window.next_frame()) }
  }
}
