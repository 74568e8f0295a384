// The page's state: the game, and which screen is up. Only this file changes either.
import router
import tab
import ./audio/score
import ./audio/speaker { Speaker }
import ./listener { listener }
import ./preferences
import ./rules/beat { Beat }
import ./rules/ear { Reading }
import ./rules/game { Game }
import ./rules/keepsake
import ./rules/offer { Offer }
import ./rules/tower { Side, Tower }
import ./rules/verdict { Ruling }
import ./screen { Screen }
import ./warm_up { warming_up }

var progress = Game(opening_beat())
pub var showing = opening_screen()

// Once the snowmen are built, either can be heard alone.
pub var soloist: Side? = none

live hearing = listener(
  is_on: @showing == :game,
  is_animated: true,
  lag: preferences.lag,
  snow: @progress.judge.snow,
  on.tick: tick(value),
)

// Until a snowman is started, the yards follow the choice.
pub live snow = if @showing.has_snowman() { @progress.judge.snow } else { preferences.snow }

pub live is_warming_up = @showing is :warm_up(_)
pub live warm_up = warming_up(is_on: @is_warming_up, snow: @snow)

pub live now = @hearing.now
pub live beat = @progress.beat_at(@now)
pub live choir = @progress.recent_beats().flat_map(recent => score.choir(recent, @soloist))
pub live latest_ruling = @progress.judge.report.latest
pub live latest_fumble = @progress.judge.report.latest_fumble
pub live knock_at = @progress.knock_at(@now)
pub live is_lullaby = @showing is :game | :pause(_) and @beat.act == :lullaby
pub live is_starting = @progress.is_starting()
pub live is_awaiting_sound = @showing == :game and not @hearing.has_sound

pub live can_roll_again = match @showing {
  :invitation => not @beat.tower.is_finished()
  :game => @progress.can_roll_again(@now)
  :title(_) | :pause(_) | :warm_up(_) => false
}

fn opening_beat() -> Beat {
  built = kept_snowman() else Tower(preferences.snow)
  if built.is_finished() { Beat.encore(built) } else { Beat.partway(built) }
}

fn opening_screen() -> Screen {
  if kept_snowman() is none { :title(is_shielded: false) } else { :invitation }
}

fn kept_snowman() -> Tower? {
  named = try keepsake.parse_snow(router.query("snow"))
  if router.query("snowman") is some(written) { return keepsake.parse(written, named) }
  keepsake.parse_any_height(try router.query("unfinished"), named)
}

// Each ball goes in the address as it lands, where it outlasts a reload and can be shared.
task keep_snowmen {
  run while @showing.is_started() and not @beat.tower.balls.is_empty()
  restart on @beat.tower

  router.replace(keepsake.address(@beat.tower))
}

task follow_history {
  run while router.arrival == :back_forward
  restart on router.url

  replace_game(Game(opening_beat()))
  @showing = opening_screen()
}

pub fn listen_to(side: Side?) { @soloist = side }

// Begins a snowman from the title card, in the snow that's chosen by now.
pub fn start_rolling() {
  @progress = Game(Beat(preferences.snow))
  carry_on()
}

// The old snowmen stay in the history, so that Back brings them back.
pub fn start_over() {
  if not @beat.tower.balls.is_empty() { router.step("?") }
  replace_game(Game(Beat(preferences.snow)))
  carry_on()
}

// Here too, the old snowmen stay in the history.
pub fn roll_again() {
  if not @can_roll_again { return }
  replace_game(@progress.rolled_again(preferences.snow))
  router.step(if @beat.tower.balls.is_empty() { "?" } else { keepsake.address(@beat.tower) })
  if @showing == :invitation { return carry_on() }

  // The first pat is planned at once, so that the picture knows when he's to knock.
  reading = @hearing.listen_and_wake()
  if @hearing.has_sound { tick(reading) }
}

fn replace_game(take fresh: Game) {
  @progress = fresh
  @soloist = none
  Speaker.hush()
}

pub fn carry_on() { show_with_sound(:game) }

// If one is on already, it starts again.
pub fn begin_warm_up() {
  @warm_up.start_afresh()
  show_with_sound(if @showing.card() is some(card) { :warm_up(from: card) } else { @showing })
  Window.focus("game")
}

fn show_with_sound(next: Screen) {
  Speaker.wake()
  Speaker.set_gain(preferences.gain)
  @showing = next
}

pub fn accept_offer(offered: Offer) {
  preferences.adopt(offered)
  stop()
}

// Pauses the game, or calls a warm-up off.
pub fn stop(is_unasked: Bool = false) {
  match @showing {
    :game => {
      @progress.interrupt()
      @showing = :pause(is_shielded: is_unasked)
    }
    :warm_up(from) => @showing = from.screen(is_shielded: is_unasked)
    :title(_) | :invitation | :pause(_) => return
  }

  Speaker.hush()
}

pub fn lift_shield() {
  if @showing.card() is some(card) { @showing = card.screen(is_shielded: false) }
}

// Presses would go to the other window, and the ball would be lost.
task stop_when_left {
  loop {
    await Window.wait_for(["blur"])
    if @beat.act.is_followed() or @is_starting or @is_warming_up { stop(is_unasked: true) }
  }
}

task stop_when_silenced {
  run while @hearing.has_lost_sound or @warm_up.has_lost_sound

  stop(is_unasked: true)
}

task stop_when_hidden {
  run while not tab.visible

  stop(is_unasked: true)
}

// A press in the game is judged against its crunch, or asks for the next ball.
pub fn press(time_stamp: F64) {
  _ = @hearing.listen_and_wake()
  if not @hearing.has_sound { return note_press(time_stamp) }
  heard = @hearing.heard_at(time_stamp)
  if @progress.press(heard) is some(ruling) and ruling.verdict == :hit {
    chime(@progress.beat_at(ruling.crunch_at))
  } else if @progress.is_fumbled_at(heard) {
    Speaker.play([score.fumble(Speaker.read_clock().made)])
  }
}

// A press in a pause isn't judged, but the sound may be lost between a crunch and a late press.
pub fn note_press(time_stamp: F64) { @progress.note_press(@hearing.heard_at(time_stamp)) }

fn tick(reading: Reading) {
  planned = @progress.advance(@hearing.heard_during(reading), reading.made) else return
  Speaker.play(score.cues(planned, soloist: @soloist))

  // On a busy page, a hit can come before its crunch has been planned.
  if @latest_ruling == Ruling { crunch_at: planned.at, verdict: :hit } { chime(planned) }
}

fn chime(turn: Beat) {
  if score.reward(turn, Speaker.read_clock().made) is some(cue) { Speaker.play([cue]) }
}
