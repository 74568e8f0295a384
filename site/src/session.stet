// The page's state. It keeps the game in step with the speaker, and passes presses on to it.
import router
import tab
import ./audio/score
import ./audio/speaker { Speaker }
import ./preferences
import ./rules/beat { Beat }
import ./rules/ear { Ear, Reading }
import ./rules/game { Game }
import ./rules/judge { Ruling }
import ./rules/keepsake
import ./rules/tower { Side, Tower }
import ./warm_up

pub type Mode = title | playing | paused

pub var mode = Mode.title
var progress = Game(opening_beat())
var listener = Ear()

// The pause or the title card has come up unasked, and the player may still be tapping the beat.
pub var is_shielded = false

// The time that was reaching the ear at the latest frame.
pub var now = -1000

// Once the snowmen are built, either can be heard alone.
pub var soloist: Side? = none

pub live beat = @progress.beat_at(@now)
pub live choir = @progress.recent_beats().flat_map(recent => score.choir(recent, @soloist))
pub live latest_ruling = @progress.judge.latest
pub live latest_fumble = @progress.judge.latest_fumble
pub live knock_at = @progress.knock_at(@now)
pub live is_lullaby = @mode != :title and not warm_up.is_on and @beat.act == :lullaby
pub live is_starting = @progress.is_starting()
pub live is_awaiting_sound = @mode == :playing and not @listener.has_sound()

// The address has brought some balls, and the game has yet to be started.
pub live is_showing_snowmen = @mode == :title and not @beat.tower.balls.is_empty()
pub live is_at_title_card = @mode == :title and not @is_showing_snowmen

pub live can_roll_again = match @mode {
  :title => @is_showing_snowmen and not @beat.tower.is_finished()
  :playing => @progress.can_roll_again(@now)
  :paused => false
}

// Until a snowman is started, the yards follow the choice.
pub live snow = if @is_at_title_card { preferences.snow } else { @beat.tower.snow }

fn opening_beat() -> Beat {
  built = kept_snowman() else Tower(preferences.snow)
  if built.is_finished() { Beat.encore(built) } else { Beat.partway(built) }
}

fn kept_snowman() -> Tower? {
  named = try keepsake.parse_snow(router.query("snow"))
  if router.query("snowman") is some(written) { return keepsake.parse(written, named) }
  keepsake.parse_any_height(try router.query("unfinished"), named)
}

// Each ball goes in the address as it lands, where it outlasts a reload and can be shared.
task keep_snowmen {
  run while @mode != :title and not @beat.tower.balls.is_empty()
  restart on @beat.tower

  router.replace(keepsake.address(@beat.tower))
}

task follow_history {
  run while router.arrival == :back_forward
  restart on router.url

  warm_up.leave()
  unshield()
  replace_game(Game(opening_beat()))
  @mode = :title
}

pub fn listen_to(side: Side?) { @soloist = side }

// The old snowmen stay in the history, so that Back brings them back.
pub fn start_over() {
  if not @beat.tower.balls.is_empty() { router.step("?") }
  replace_game(Game(Beat(preferences.snow)))
  resume()
}

// Here too, the old snowmen stay in the history.
pub fn roll_again() {
  if not @can_roll_again { return }
  replace_game(@progress.rolled_again(preferences.snow))
  router.step(if @beat.tower.balls.is_empty() { "?" } else { keepsake.address(@beat.tower) })
  if @mode == :title { return resume() }

  // The first pat is planned at once, so that the picture knows when he's to knock.
  reading = listen_and_wake()
  if @listener.has_sound() { tick(reading) }
}

fn replace_game(take fresh: Game) {
  @progress = fresh
  @soloist = none
  Speaker.hush()
}

pub fn resume() {
  if @is_at_title_card { @progress = Game(Beat(@snow)) }
  Speaker.wake()
  Speaker.set_gain(preferences.gain)
  unshield()
  @mode = :playing
}

// Whatever would pause a roll calls a warm-up off.
pub fn pause() {
  warm_up.leave()
  if @mode != :playing { return }
  Speaker.hush()
  @progress.interrupt()
  @mode = :paused
}

pub fn pause_unasked() {
  if @mode == :playing or warm_up.is_on { @is_shielded = true }
  pause()
}

pub fn unshield() { @is_shielded = false }

// A press is timed by its event's stamp, since a busy page may handle it much later.
pub fn press(time_stamp: F64) {
  if warm_up.is_on { return warm_up.press(time_stamp) }
  if @mode != :playing {
    note_press(time_stamp)
    return resume()
  }

  _ = listen_and_wake()
  if not @listener.has_sound() { return note_press(time_stamp) }
  heard = @listener.heard_at(time_stamp.to_int_clamped())
  if @progress.press(heard) is some(ruling) and ruling.verdict == :hit {
    chime(@progress.beat_at(ruling.crunch_at))
  } else if @progress.is_fumbled_at(heard) {
    Speaker.play([score.fumble(Speaker.read_clock().made)])
  }
}

// The sound may be lost between a crunch and a late press for it.
pub fn note_press(time_stamp: F64) {
  @progress.note_press(@listener.heard_at(time_stamp.to_int_clamped()))
}

fn chime(turn: Beat) {
  if score.reward(turn, Speaker.read_clock().made) is some(cue) { Speaker.play([cue]) }
}

// This goes by a timer and not by frames, so that slow drawing can't upset the beat.
task conduct {
  run while @mode == :playing

  @listener.await_sound()
  loop {
    reading = listen()
    if @listener.has_sound() { tick(reading) }
    await sleep(40ms)
  }
}

fn listen() -> Reading {
  var reading = Speaker.read_clock()
  reading.delay += preferences.lag
  @listener.follow(reading, @progress.judge.snow)
  reading
}

// It listens first, since waking the speaker would hide a stop.
fn listen_and_wake() -> Reading {
  reading = listen()
  if @listener.flow != :lost { Speaker.wake() }
  reading
}

fn tick(reading: Reading) {
  planned = @progress.advance(@listener.heard_at(reading.page_time), reading.made) else return
  Speaker.play(score.cues(planned, soloist: @soloist))

  // On a busy page, a hit can come before its crunch has been planned.
  if @latest_ruling == Ruling { crunch_at: planned.at, verdict: :hit } { chime(planned) }
}

task animate {
  run while @mode == :playing and @listener.has_sound()

  loop {
    frame_time = await Window.next_frame()
    @now = @listener.heard_at(frame_time.to_int_clamped())
  }
}

// Presses would go to the other window, and the ball would be lost.
task pause_when_left {
  loop {
    await Window.wait_for(["blur"])
    if @beat.act.is_followed() or @is_starting or warm_up.is_on { pause_unasked() }
  }
}

task pause_when_silenced {
  run while @listener.flow == :lost

  pause_unasked()
}

task pause_when_hidden {
  run while not tab.visible

  pause_unasked()
}
