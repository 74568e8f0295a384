// A rhythm game in which two rival snowmen turn out to be halves of one lullaby.
import site
import widgets/toasts
import ./audio/speaker { Speaker, WebAudio }
import ./duet { Duet }
import ./pause { Pause, keep_space }
import ./picture/stage { Stage }
import ./roll_again { RollAgain }
import ./session
import ./shield { Shield }
import ./snow_choice { SnowChoice }
import ./warm_up_cards
import ./words

const config = site.Config { base: "./" }

with Speaker = WebAudio {}

view Page() {
  // The afternoon wears on with each ball.
  live hour = session.beat.tower.balls.size

  <main
    id="game"
    class="light hour-{@hour} snow-{session.snow.name}"
    tabindex="-1"
    on.keydown={hear_key(event)}
  >
    <div class="playfield" on.pointerdown={hear_pointer(event)}>
      <Stage/>
      if session.showing.has_snowman() {
        <p class="snow-name">"{session.snow.title} snow"</p>
      }
      <Footer/>
    </div>
    match session.showing {
      :title(is_shielded) => {
        <Title/>
        if is_shielded {
          <Shield waits_for_quiet={true} on.lift={session.lift_shield()}/>
        }
      }
      :invitation => {}
      :game | :pause(_) => {
        if not session.is_lullaby { <RollAgain/> }
        <Pause/>
      }
      :warm_up(_) => <warm_up_cards.Controls/>
    }
    <toasts.ToastList/>
  </main>
}

fn hear_key(event: KeyEvent) {
  match event.key {
    "Escape" if not event.repeat => {
      // Otherwise the same key would close the dialog that it opens.
      event.prevent_default()
      return session.stop()
    }
    " " => {
      // Once there's nothing left to roll, Space goes back to pressing buttons, unless it's still
      // held from carrying on.
      if not session.is_lullaby or event.repeat { event.prevent_default() }
      if not event.repeat { session.press(event.time_stamp) }
    }
    "r" | "R" if is_alone(event) and not event.repeat => session.roll_again()
    else => return
  }

  // While nothing has the focus, a key comes here as a copy that has lost its stamp.
  if event.target_is_self { Window.focus("game") }
}

fn is_alone(event: KeyEvent) -> Bool { not (event.ctrl or event.meta or event.alt or event.shift) }

// A finger can't start the game until it's lifted, since a browser allows no sound before then.
fn hear_pointer(event: PointerEvent) {
  is_under_way = session.showing is :game | :warm_up(_)
  if event.button == 0 and is_under_way { session.press(event.time_stamp) }
}

view Title() {
  <section class="title">
    <h1>"Snow Over the Fence"</h1>
    <p>
      "Press " <kbd>"Space"</kbd> " or tap each time your snowball comes round with a crunch. "
      "It slows as it grows, so slow down with it."
    </p>
    <SnowChoice group="title"/>
    <div class="row">
      <button class="primary" on.click={session.resume()}>"Start rolling"</button>
      <button on.click={session.begin_warm_up()} on.keydown={keep_space(event)}>"Warm up"</button>
    </div>
  </section>
}

// This stands in for the title card, which would hide the snowmen.
view Invitation() {
  <div class="row invitation">
    <h1>"Snow Over the Fence"</h1>
    if session.beat.tower.is_finished() {
      <button class="primary" on.click={session.resume()}>"Hear them sing"</button>
    } else {
      <p class="caption">{words.balls_left(session.beat.tower)}</p>
      <div class="row">
        <button class="primary" on.click={session.resume()}>"Carry on"</button>
        <RollAgain/>
        <button on.click={session.start_over()} on.keydown={keep_space(event)}>"Start over"</button>
      </div>
      <SnowChoice group="invitation"/>
    }
  </div>
}

view Footer() {
  <footer>
    match session.showing {
      :title(_) => <p class="caption">
        "Turn your sound on. You can play this with your eyes shut."
      </p>
      :invitation => <Invitation/>
      :game | :pause(_) => {
        <p class="caption" role="status">
          {words.caption(session.beat, session.is_starting, session.is_awaiting_sound)}
        </p>
      }
      :warm_up(_) => <warm_up_cards.Progress/>
    }
    if session.is_lullaby {
      <div class="duet"><Duet/></div>
    }
  </footer>
}
