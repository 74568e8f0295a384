// A rhythm game in which two rival snowmen turn out to be halves of one lullaby.
import site
import widgets/toasts
import ./audio/speaker { Speaker, WebAudio }
import ./card_parts { CardShield, StartOver, WarmUp }
import ./duet { Duet }
import ./input
import ./pause { Pause }
import ./picture/stage { Stage }
import ./roll_again { RollAgain }
import ./session
import ./snow_choice { SnowChoice }
import ./warm_up_cards
import ./words

const config = site.Config { base: "./" }

with Speaker = WebAudio {}

view Page() {
  // The afternoon wears on with each ball.
  live hour = session.beat.tower.balls.size

  <main
    id="game"
    class="light hour-{@hour} snow-{session.snow.name}"
    tabindex="-1"
    on.keydown={input.hear_key(event)}
  >
    <div class="playfield" on.pointerdown={input.hear_pointer(event)}>
      <Stage/>
      if session.showing.has_snowman() {
        <p class="snow-name">"{session.snow.title} snow"</p>
      }
      <Footer/>
    </div>
    match session.showing {
      :title(_) => {
        <Title/>
        <CardShield/>
      }
      :invitation => {}
      :game | :pause(_) => {
        if not session.is_lullaby { <RollAgain/> }
        <Pause/>
      }
      :warm_up(_) => <warm_up_cards.Controls/>
    }
    <toasts.ToastList/>
  </main>
}

view Title() {
  <section class="title">
    <h1>"Snow Over the Fence"</h1>
    <p>
      "Press " <kbd>"Space"</kbd> " or tap each time your snowball comes round with a crunch. "
      "It slows as it grows, so slow down with it."
    </p>
    <SnowChoice group="title"/>
    <div class="row">
      <button class="primary" on.click={session.start_rolling()}>"Start rolling"</button>
      <WarmUp/>
    </div>
  </section>
}

// This stands in for the title card, which would hide the snowmen.
view Invitation() {
  <div class="row invitation">
    <h1>"Snow Over the Fence"</h1>
    if session.beat.tower.is_finished() {
      <button class="primary" on.click={session.carry_on()}>"Hear them sing"</button>
    } else {
      <p class="caption">{words.balls_left(session.beat.tower)}</p>
      <div class="row">
        <button class="primary" on.click={session.carry_on()}>"Carry on"</button>
        <RollAgain/>
        <StartOver/>
      </div>
      <SnowChoice group="invitation"/>
    }
  </div>
}

view Footer() {
  <footer>
    match session.showing {
      :title(_) => {
        <p class="caption">"Turn your sound on. You can play this with your eyes shut."</p>
      }
      :invitation => <Invitation/>
      :game | :pause(_) => {
        <p class="caption" role="status">
          {words.caption(session.beat, session.is_starting, session.is_awaiting_sound)}
        </p>
      }
      :warm_up(_) => <warm_up_cards.Progress/>
    }
    if session.is_lullaby {
      <div class="duet"><Duet/></div>
    }
  </footer>
}
