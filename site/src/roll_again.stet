// The button that takes the newest ball off. It shows only while that can be done.
import ./session

// Anywhere else, the pointer's going down would ask for the next ball before the click could come.
pub view RollAgain() {
  if not session.can_roll_again { return }

  <div class="roll-again" on.pointerdown={event.stop_propagation()}>
    <button aria-keyshortcuts="R" aria-describedby="its-cost" on.click={session.roll_again()}>
      "Roll it again"
    </button>
    <small id="its-cost">"Takes the last ball off"</small>
  </div>
}
