// The pause button, and the settings behind it.
import icons { Icon }
import widgets/dialog
import ./preferences
import ./session
import ./shield { Shield }
import ./snow_choice { SnowChoice }
import ./warm_up

pub view Pause() {
  <button class="pause icon" aria-label="Pause and settings" on.click={session.pause()}>
    <Icon name={icons.pause}/>
  </button>
  if session.mode == :paused { <Settings/> }
}

// Its repeats would close the dialog that it has just opened.
fn ignore_held_escape(event: KeyEvent) {
  if event.key == "Escape" and event.repeat { event.prevent_default() }
}

view Settings() {
  <dialog.Dialog
    class="settings"
    aria-label="Paused"
    on.close={session.resume()}
    on.keydown={ignore_held_escape(event)}
  >
    <div class="stack">
      <h2>"The snow will keep"</h2>
      <label>
        "Volume"
        <input
          type="range"
          min="0"
          max="100"
          value={preferences.volume}
          on.input={preferences.set_volume(value)}
        />
      </label>
      <label>
        "Headphone delay: {preferences.lag} ms"
        <input
          type="range"
          aria-label="Headphone delay"
          min="0"
          max="400"
          step="10"
          value={preferences.lag}
          on.input={preferences.set_lag(value)}
        />
        <small>
          "Raise this if you’re told you’re late when you’re right on the crunch. "
          "Some wireless headphones need about 200, and a warm-up can find yours."
        </small>
      </label>
      <SnowChoice group="pause"/>
      <div class="row">
        <button class="primary carry-on" autofocus on.click={session.resume()}>"Carry on"</button>
        <button on.click={session.start_over()}>"Start over"</button>
        <button on.click={warm_up.begin()}>"Warm up"</button>
      </div>
    </div>
    if session.is_shielded {
      <Shield waits_for_quiet={true} on.lift={session.unshield()}/>
    }
  </dialog.Dialog>
}
