// A rhythm game in which two rival snowmen turn out to be halves of one lullaby.
import site
import widgets/toasts
import ./audio/speaker { Speaker, WebAudio }
import ./duet { Duet }
import ./pause { Pause }
import ./picture/stage { Stage }
import ./session
import ./words

const config = site.Config { base: "./" }

with Speaker = WebAudio {}

view Page() {
  // The afternoon wears on with each ball.
  live hour = session.beat.tower.balls.size

  <main class="light hour-{@hour}" tabindex="-1" on.keydown={hear_key(event)}>
    <div class="playfield" on.pointerdown={hear_pointer(event)}>
      <Stage/>
      <footer>
        <Caption/>
        if session.is_lullaby { <Duet/> }
      </footer>
    </div>
    if session.mode == :title { <Title/> } else { <Pause/> }
    <toasts.ToastList/>
  </main>
}

fn hear_key(event: KeyEvent) {
  if event.key == "Escape" and not event.repeat {
    // Otherwise the same key would close the dialog that it opens.
    event.prevent_default()
    session.pause()
  }

  // Once there's nothing left to roll, Space goes back to pressing buttons.
  if event.key != " " or session.is_lullaby { return }
  event.prevent_default()
  if not event.repeat { session.press(event.time_stamp) }
}

// A finger can't start the game until it's lifted, since a browser allows no sound before then.
fn hear_pointer(event: PointerEvent) {
  if event.button == 0 and session.mode == :playing { session.press(event.time_stamp) }
}

view Title() {
  live is_encore = session.beat.tower.is_finished()

  <section class="title" class.encore={@is_encore}>
    <h1>"Snow Over the Fence"</h1>
    if @is_encore {
      <p>"These two were built to outdo each other."</p>
    } else {
      <p>
        "Press " <kbd>"Space"</kbd> " or tap each time your snowball comes round with a crunch. "
        "It slows as it grows, so slow down with it."
      </p>
    }
    <button class="primary" on.click={session.resume()}>
      if @is_encore { "Hear them sing" } else { "Start rolling" }
    </button>
  </section>
}

view Caption() {
  <p class="caption" role="status">
    if session.mode == :title {
      "Turn your sound on. You can play this with your eyes shut."
    } else {
      {words.caption(session.beat, session.is_starting)}
    }
  </p>
}
