// Lies over controls that may have come up under a finger, and takes the taps in their place. The
// keys go past it.
import tab

const lasts = 2s
const tick = 40ms

// It asks to be lifted once it has been in sight for two seconds with no tap.
pub view Shield(on.lift) {
  var taps = 0

  task wear_off {
    run while tab.visible
    restart on @taps

    // A busy page runs its timers before it hands over the taps that were made meanwhile.
    await sleep(lasts - tick * 3)
    for _ in 0..3 { await sleep(tick) }

    await on.lift()
  }

  // The mouse's going down would move the focus.
  <div class="shield" on.pointerdown={@taps += 1} on.mousedown={event.prevent_default()}></div>
}
