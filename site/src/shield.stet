// Lies over controls that may have come up under a finger, and takes the taps in their place. The
// keys go past it.
import tab
import ./rules/busy_page { tick, ticks_to_hand_over }

const lasts = 2s

// It asks to be lifted after two seconds in sight. If it `waits_for_quiet`, each tap starts those
// again.
pub view Shield(waits_for_quiet: Bool, on.lift) {
  var restarts = 0
  var is_touched = false

  task wear_off {
    run while tab.visible
    restart on @restarts

    await sleep(lasts - tick * ticks_to_hand_over)

    // The wait for a busy page's taps starts again while a finger is down, since that clicks
    // whatever is under it as it's lifted.
    var clear_ticks = 0
    while clear_ticks < ticks_to_hand_over {
      await sleep(tick)
      clear_ticks = if @is_touched { 0 } else { clear_ticks + 1 }
    }

    await on.lift()
  }

  fn take_tap(event: PointerEvent) {
    @is_touched = event.touch
    if waits_for_quiet { @restarts += 1 }
  }

  // The mouse's going down would move the focus.
  <div
    class="shield"
    on.pointerdown={take_tap(event)}
    on.pointerup={@is_touched = false}
    on.pointercancel={@is_touched = false}
    on.mousedown={event.prevent_default()}
  ></div>
}
