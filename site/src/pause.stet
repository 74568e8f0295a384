// The pause button, and the settings behind it.
import browser
import icons { Icon }
import widgets/dialog
import ./preferences
import ./session
import ./shield { Shield }
import ./snow_choice { SnowChoice }

pub view Pause() {
  <button class="pause icon" aria-label="Pause and settings" on.click={session.stop()}>
    <Icon name={icons.pause}/>
  </button>
  if session.showing is :pause(_) { <Settings/> }
}

// No key leaves a dialog for the page to hear.
fn hear_key(event: KeyEvent) {
  match event.key {
    // Its repeats would close the dialog that it has just opened.
    "Escape" if event.repeat => event.prevent_default()
    " " => {
      event.prevent_default()
      if not event.repeat { session.press(event.time_stamp) }
    }
    else => {}
  }
}

// For a button that Space should press. Anywhere else, it starts rolling or carries on.
pub fn keep_space(event: KeyEvent) {
  if event.key == " " { event.stop_propagation() }
}

view Settings() {
  // Tab can leave nothing with the focus, and then the dialog hears no key. This waits for Space to
  // come up, since the page would hear its going down too once the dialog had gone.
  task hear_unfocused_space {
    loop {
      released = await document.next_keyup()
      is_unfocused = document.query_selector("dialog:focus-within") is none
      if is_unfocused and released.key == " " { session.resume() }
    }
  }

  <dialog.Dialog
    class="settings"
    aria-label="Paused"
    on.close={session.resume()}
    on.keydown={hear_key(event)}
    on.pointerdown={session.note_press(event.time_stamp)}
  >
    <div class="stack">
      <h2>"The snow will keep"</h2>
      <label>
        "Volume"
        <input
          type="range"
          min="0"
          max="100"
          value={preferences.volume}
          on.input={preferences.set_volume(value)}
        />
      </label>
      <label>
        "Headphone delay: {preferences.lag} ms"
        <input
          type="range"
          aria-label="Headphone delay"
          min="0"
          max="400"
          step="10"
          value={preferences.lag}
          on.input={preferences.set_lag(value)}
        />
        <small>
          "If you’re right on the crunch but are told late, early or missed, try a warm-up. "
          "It can find your delay, which may be 200 or more."
        </small>
      </label>
      <SnowChoice group="pause"/>
      <div class="row">
        <button class="primary carry-on" autofocus on.click={session.resume()}>"Carry on"</button>
        <button on.click={session.start_over()} on.keydown={keep_space(event)}>"Start over"</button>
        <button on.click={session.begin_warm_up()} on.keydown={keep_space(event)}>"Warm up"</button>
      </div>
    </div>
    if session.showing.is_shielded() {
      <Shield waits_for_quiet={true} on.lift={session.lift_shield()}/>
    }
  </dialog.Dialog>
}
