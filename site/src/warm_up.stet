// The state of a warm-up. It's laid over the title card or a pause, and can't reach the game, so
// leaving it finds those as they were.
import ./audio/score
import ./audio/speaker { Speaker }
import ./preferences
import ./rules/drill { Drill }
import ./rules/ear { Ear, Reading }
import ./rules/offer { Offer }
import ./session

pub var is_on = false
pub var is_answered = false

// It's none until there's sound to knock with.
pub var round: Drill? = none

// This ear leaves out the headphone setting, since that's what is being measured.
var listener = Ear()

// The time that was reaching the ear at the latest frame.
pub var now = 0

pub live is_awaiting_sound = not @listener.has_sound()
pub live knocks_left = @round?.knocks_left(@now) else drill.knocks
pub live latenesses = @round?.latenesses() else []

// How much of the gap before his next knock has gone, from 0 to 1.
pub fn swing() -> F64 {
  current = @round else return 0.0
  if @knocks_left == 0 { return 0.0 }
  (F64(@now - current.knock_at(0)) / F64(drill.gap)).floor_mod(1.0)
}

pub fn begin() {
  Speaker.wake()
  Speaker.set_gain(preferences.gain)
  @listener = Ear()
  @round = none
  @is_answered = false
  @is_on = true
  session.unshield()
  Window.focus("game")
}

pub fn leave() {
  if not @is_on { return }
  Speaker.hush()
  @is_on = false
}

pub fn accept(offered: Offer) {
  preferences.adopt(offered)
  leave()
}

pub fn press(time_stamp: F64) {
  if @is_answered { return }

  // This comes before waking the speaker, which would hide a stop.
  _ = listen()
  if @listener.flow != :lost { Speaker.wake() }
  heard = @listener.heard_at(time_stamp.to_int_clamped())
  if @listener.has_sound() and edit @round is some(current) { current.press(heard) }
}

task conduct {
  run while @is_on

  loop {
    reading = listen()
    if @listener.has_sound() and not @is_answered { tick(reading) }
    await sleep(40ms)
  }
}

fn listen() -> Reading {
  reading = Speaker.read_clock()
  @listener.follow(reading, session.snow)
  reading
}

fn tick(reading: Reading) {
  heard = @listener.heard_at(reading.page_time)
  if edit @round is some(current) {
    @is_answered = current.tick(heard)
    return
  }

  // All the knocks are sent at once, so that no stall can move one. He needs the first gap to get
  // to the fence.
  planned = Drill(reading.made + drill.gap)
  Speaker.play(score.warm_up(planned))
  @round = planned
  @now = heard
}

task animate {
  run while @is_on and @listener.has_sound() and not @is_answered

  loop {
    frame_time = await Window.next_frame()
    @now = @listener.heard_at(frame_time.to_int_clamped())
  }
}

task leave_when_silenced {
  run while @listener.flow == :lost

  session.pause_unasked()
}
