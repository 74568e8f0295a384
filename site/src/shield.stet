// Lies over controls that may have come up under a finger, and takes the taps in their place. The
// keys go past it.
import tab

const lasts = 2s
const tick = 40ms
const last_ticks = 3

// It asks to be lifted after two seconds in sight. If it `waits_for_quiet`, each tap starts those
// again.
pub view Shield(waits_for_quiet: Bool, on.lift) {
  var restarts = 0
  var is_touched = false

  task wear_off {
    run while tab.visible
    restart on @restarts

    await sleep(lasts - tick * last_ticks)

    // A busy page runs its timers before it hands over the taps that were made meanwhile, and a
    // finger clicks whatever is under it as it's lifted.
    var clear_ticks = 0
    while clear_ticks < last_ticks {
      await sleep(tick)
      clear_ticks = if @is_touched { 0 } else { clear_ticks + 1 }
    }

    await on.lift()
  }

  fn take_tap(event: PointerEvent) {
    @is_touched = event.touch
    if waits_for_quiet { @restarts += 1 }
  }

  // The mouse's going down would move the focus.
  <div
    class="shield"
    on.pointerdown={take_tap(event)}
    on.pointerup={@is_touched = false}
    on.pointercancel={@is_touched = false}
    on.mousedown={event.prevent_default()}
  ></div>
}
