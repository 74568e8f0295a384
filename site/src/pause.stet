// The pause button, and the settings behind it.
import icons { Icon }
import widgets/dialog
import ./card_parts { CardShield, StartOver, WarmUp }
import ./input
import ./preferences
import ./session
import ./snow_choice { SnowChoice }

pub view Pause() {
  <button class="corner icon" aria-label="Pause and settings" on.click={session.stop()}>
    <Icon name={icons.pause}/>
  </button>
  if session.showing is :pause(_) { <Settings/> }
}

view Settings() {
  <dialog.Dialog
    class="settings"
    aria-label="Paused"
    on.close={session.carry_on()}
    on.keydown={input.hear_key_in_dialog(event)}
    on.pointerdown={session.note_press(event.time_stamp)}
  >
    <div class="stack">
      <h2>"The snow will keep"</h2>
      <label>
        "Volume"
        <input
          type="range"
          min="0"
          max="100"
          value={preferences.volume}
          on.input={preferences.set_volume(value)}
        />
      </label>
      <label>
        "Headphone delay: {preferences.lag} ms"
        <input
          type="range"
          aria-label="Headphone delay"
          min="0"
          max="400"
          step="10"
          value={preferences.lag}
          on.input={preferences.set_lag(value)}
        />
        <small>
          "If you’re right on the crunch but are told late, early or missed, try a warm-up. "
          "It can find your delay, which may be 200 or more."
        </small>
      </label>
      <SnowChoice group="pause"/>
      <div class="row">
        <button class="primary carry-on" autofocus on.click={session.carry_on()}>"Carry on"</button>
        <StartOver/>
        <WarmUp/>
      </div>
    </div>
    <CardShield/>
  </dialog.Dialog>
}
