// What's shown of a warm-up: its knocks and your presses, and then the neighbor's answer.
import icons { Icon }
import widgets/dialog
import ./input
import ./rules/drill { Drill }
import ./rules/offer { Offer }
import ./session
import ./words

const picket_gap = 20.0

// It takes the footer's place.
pub view Progress() {
  <div class="warm-up">
    <p class="caption" role="status">
      {words.warm_up_caption(session.warm_up.knocks_left, session.warm_up.is_awaiting_sound)}
    </p>
    <svg viewBox="0 0 360 42" aria-hidden="true">
      for knock in 0..drill.knocks {
        <path
          class={if knock < drill.listening_knocks { "to-hear" } else { "to-press" }}
          class.knocked={knock < drill.knocks - session.warm_up.knocks_left}
          d="M{picket_x(F64(knock)) - 5.0} 24V7l5 -6 5 6V24Z"
        />
      }
      if session.warm_up.round is some(round) {
        for i, press in round.presses key i {
          <circle class="press" cx={press_x(round, press)} cy="34" r="4"/>
        }
      }
    </svg>
    <p class="knocks-left">"{session.warm_up.knocks_left.with_noun("knock", "knocks")} left"</p>
  </div>
}

fn picket_x(knocks: F64) -> F64 { (knocks + 1.5) * picket_gap }

// A press that comes long before or after the knocks still shows, at the edge.
fn press_x(round: Drill, press: Int) -> F64 {
  picket_x(F64(press - round.knock_at(0)) / F64(drill.gap)).clamp(5.0, 355.0)
}

// These take the place of the pause button and its settings.
pub view Controls() {
  <button class="corner icon" aria-label="Stop warming up" on.click={session.stop()}>
    <Icon name={icons.x}/>
  </button>
  if session.warm_up.is_answered { <Answer/> }
}

// A stray tap outside doesn't close it.
view Answer() {
  live offered = offer.offer_for(session.warm_up.latenesses)

  <dialog.AlertDialog
    class="settings answer"
    aria-label="His answer"
    on.close={session.stop()}
    on.keydown={input.hear_key_in_dialog(event)}
  >
    <div class="stack">
      if @offered is some(found) {
        <h2>"“This should suit you.”"</h2>
        <dl class="offer">
          <div><dt>"Headphone delay"</dt><dd>"{found.lag} ms"</dd></div>
          <div><dt>"Snow"</dt><dd>{found.snow.title}</dd></div>
        </dl>
        <Scatter offered={found}/>
        if session.showing.has_snowman() {
          <p>"The snow is for your next snowman. This one stays in {session.snow.title}."</p>
        }
      } else {
        <h2>"“I couldn’t tell.”"</h2>
        <p>"Press just once for each of the last twelve knocks, as you hear it."</p>
      }
      <div class="row">
        if @offered is some(found) {
          <button class="primary" autofocus on.click={session.accept_offer(found)}>
            "Use these"
          </button>
        }
        <button
          class.primary={@offered is none}
          autofocus={@offered is none}
          on.click={session.begin_warm_up()}
        >
          "Try again"
        </button>
        <button on.click={session.stop()}>"Not now"</button>
      </div>
    </div>
  </dialog.AlertDialog>
}

// Each press has a row, in the order they came. The band is as wide as the suggested snow asks for.
view Scatter(offered: Offer) {
  offsets = session.warm_up.latenesses.map(late => late - offered.lag)
  band = offer.spread(offered.snow)
  furthest = offsets.map(offset => offset.abs()).max() else return
  scale = 140.0 / F64(max(furthest, 2 * band))

  <svg class="scatter" viewBox="-150 0 300 112" role="img" aria-label={words.scatter(offsets)}>
    <rect x={-scale * F64(band)} width={2.0 * scale * F64(band)} height="92"/>
    <path d="M0 0V92M-150 92H150"/>
    for row, offset in offsets key row {
      <circle cx={scale * F64(offset)} cy={7 + 7 * row} r="4"/>
    }
    <text x="-150" y="109">"early"</text>
    <text y="109" text-anchor="middle">"{offered.lag} ms"</text>
    <text x="150" y="109" text-anchor="end">"late"</text>
  </svg>
}
