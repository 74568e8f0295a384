// What each key and each tap does, on every screen.
import browser
import ./session

// Space is the game's one key, so it works the button that has the focus only where there's nothing
// to roll: in the lullaby, at a warm-up's answer, and on a button that asks by `let_space_click`.
fn hear_space(event: KeyEvent) {
  is_for_buttons = match session.showing {
    :game => session.is_lullaby
    :warm_up(_) => session.warm_up.is_answered
    :title(_) | :invitation | :pause(_) => false
  }

  // A key that's still held from the screen before would work a button that has just got the focus.
  if event.repeat or not is_for_buttons { event.prevent_default() }
  if event.repeat { return }
  match session.showing {
    :title(_) => session.start_rolling()
    :invitation => session.carry_on()
    :game => session.press(event.time_stamp)
    :pause(_) => {
      session.note_press(event.time_stamp)
      session.carry_on()
    }
    :warm_up(_) => session.warm_up.press(event.time_stamp)
  }
}

pub fn let_space_click(event: KeyEvent) {
  if event.key == " " { event.stop_propagation() }
}

// Tab can leave nothing with the focus, and then a dialog hears no key. This waits for Space to
// come up, since the page would hear its going down too once the dialog had gone.
task hear_unfocused_space {
  run while session.showing is :pause(_)

  loop {
    released = await document.next_keyup()
    is_unfocused = document.query_selector("dialog:focus-within") is none
    if is_unfocused and released.key == " " { session.carry_on() }
  }
}

pub fn hear_key(event: KeyEvent) {
  match event.key {
    "Escape" if not event.repeat => {
      // Otherwise the same key would close the dialog that it opens.
      event.prevent_default()
      return session.stop()
    }
    " " => hear_space(event)
    "r" | "R" if is_alone(event) and not event.repeat => session.roll_again()
    else => return
  }

  // While nothing has the focus, a key comes here as a copy that has lost its stamp.
  if event.target_is_self { Window.focus("game") }
}

fn is_alone(event: KeyEvent) -> Bool { not (event.ctrl or event.meta or event.alt or event.shift) }

// No key leaves a dialog for the page to hear.
pub fn hear_key_in_dialog(event: KeyEvent) {
  match event.key {
    // Its repeats would close the pause that it has just opened.
    "Escape" if event.repeat and session.showing is :pause(_) => event.prevent_default()
    " " => hear_space(event)
    else => {}
  }
}

// A finger can't start the game until it's lifted, since a browser allows no sound before then.
pub fn hear_pointer(event: PointerEvent) {
  if event.button != 0 { return }
  match session.showing {
    :game => session.press(event.time_stamp)
    :warm_up(_) => session.warm_up.press(event.time_stamp)
    :title(_) | :invitation | :pause(_) => {}
  }
}
