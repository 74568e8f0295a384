// What the title card, the invitation and the pause have in common.
import ./input { let_space_click }
import ./session
import ./shield { Shield }

pub view StartOver() {
  <button on.click={session.start_over()} on.keydown={let_space_click(event)}>"Start over"</button>
}

pub view WarmUp() {
  <button on.click={session.begin_warm_up()} on.keydown={let_space_click(event)}>"Warm up"</button>
}

// It's there only while a card that came up unasked is waiting for the taps to stop.
pub view CardShield() {
  if session.showing.is_shielded() {
    <Shield waits_for_quiet={true} on.lift={session.lift_shield()}/>
  }
}
