// The state of a warm-up. It can't reach the game, so leaving it finds that as it was.
import ./audio/score
import ./audio/speaker { Speaker }
import ./listener { listener }
import ./rules/drill { Drill }
import ./rules/ear { Reading }
import ./rules/snow { Snow }

pub helper warming_up(is_on: Bool, snow: Snow) {
  pub var is_answered = false

  // It's none until there's sound to knock with.
  pub var round: Drill? = none

  // This leaves out the headphone setting, since that's what is being measured.
  live hearing = listener(
    is_on: is_on,
    is_animated: not @is_answered,
    lag: 0,
    snow: snow,
    on.tick: if not @is_answered { tick(value) },
  )

  pub live is_awaiting_sound = not @hearing.has_sound
  pub live has_lost_sound = @hearing.has_lost_sound
  pub live knocks_left = @round?.knocks_left(@hearing.now) else drill.knocks
  pub live latenesses = @round?.latenesses() else []

  // How much of the gap before his next knock has gone, from 0 to 1.
  pub fn swing() -> F64 {
    current = @round else return 0.0
    if @knocks_left == 0 { return 0.0 }
    (F64(@hearing.now - current.knock_at(0)) / F64(drill.gap)).floor_mod(1.0)
  }

  pub fn start_afresh() {
    @hearing.start_afresh()
    @round = none
    @is_answered = false
  }

  pub fn press(time_stamp: F64) {
    if @is_answered { return }
    _ = @hearing.listen_and_wake()
    heard = @hearing.heard_at(time_stamp)
    if @hearing.has_sound and edit @round is some(current) { current.press(heard) }
  }

  fn tick(reading: Reading) {
    heard = @hearing.heard_during(reading)
    if edit @round is some(current) {
      @is_answered = current.tick(heard)
      return
    }

    // All the knocks are sent at once, so that no stall can move one. He needs the first gap to get
    // to the fence.
    planned = Drill(reading.made + drill.gap)
    Speaker.play(score.warm_up(planned))
    @round = planned
    @hearing.catch_up(reading)
  }
}
