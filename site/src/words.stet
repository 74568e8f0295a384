// What the page says at each point of the game.
import ./rules/beat { Beat }
import ./rules/drill
import ./rules/tower { Side, Tower }
import ./rules/verdict { Fumble }

const waiting_for_sound = "Waiting for the sound. Press to ask for it again."

pub fn caption(current: Beat, is_starting: Bool, is_awaiting_sound: Bool) -> Text {
  match current.act {
    _ if is_awaiting_sound => waiting_for_sound
    :wait if is_starting => "Scooping up some snow…"
    :wait if current.tower.balls.size == tower.levels - 1 =>
      "Press when you’re ready to roll the head."
    :wait => "Press when you’re ready for the next ball."
    :count(_) => "Four pats, and then press on every crunch."
    :roll if current.is_tapped => "He’s tapping your beat on the fence. Press with the knocks."
    :roll => "Press on every crunch, and slow down with it."
    :lift if current.is_out_of_snow() => "That’s all the snow there was. Up it goes."
    :lift => "The beat got away, but it’s a good ball. Up it goes."
    :show(1 | 2) => "Yours made {current.tower.newest()} turns, and it hums."
    :show(_) => "His made {Side.neighbor.turns(current.tower.newest())}. Of course it did."
    :lullaby => "It was a duet all along."
  }
}

pub fn warm_up_caption(knocks_left: Int, is_awaiting_sound: Bool) -> Text {
  if is_awaiting_sound { return waiting_for_sound }
  if knocks_left > drill.knocks - drill.listening_knocks {
    return "Listen to four knocks, then join in."
  }

  if knocks_left > 0 { "Now press with each knock, by ear." } else { "That was the last knock." }
}

// What a screen reader says of the presses, which came `offsets` after the offered delay.
pub fn scatter(offsets: [Int]) -> Text {
  each_press = offsets.map(offset => {
    if offset == 0 {
      "on time"
    } else {
      "{offset.abs()} ms {if offset < 0 { "early" } else { "late" }}"
    }
  })

  "Around that delay, your presses were {each_press.join(", ")}"
}

pub fn balls_left(built: Tower) -> Text {
  left = ["Five balls", "Four balls", "Three balls", "Two balls", "One ball"][built.balls.size]
  "{left} left to roll."
}

// What a screen reader says of a snowman.
pub fn snowman(current: Beat, side: Side) -> Text {
  whose = if side == :you { "Your" } else { "The neighbor’s" }
  turns = current.tower.balls[..current.balls_on(side)].map(yours => "{side.turns(yours)}")
  if turns.is_empty() {
    "{whose} yard, with no snowman yet"
  } else {
    "{whose} snowman, of {turns.join(", ")} turns"
  }
}

// What the neighbor is saying, if anything. A beat is planned before the fumbles in it are made, so
// the latest one is passed apart.
pub fn remark(current: Beat, latest_fumble: Fumble?) -> Text? {
  built = current.tower.balls.size
  match current.act {
    _ if current.is_tapped => "{grumbles[built]} {advice(try latest_fumble)}"
    :show(3 | 4) => boasts[built - 1]
    :wait => if built == 0 { "Hush. The baby won’t sleep." } else { boasts[built - 1] }
    :lullaby if 8 <= current.place < 14 => "Well, I never. She’s asleep."
    :lullaby if 24 <= current.place < 30 => "Same time tomorrow?"
    else => none
  }
}

table advice(fumble: Fumble) -> Str {
  :early => "Slow down."
  :late  => "Keep up."
  else   => "Join in."
}

// These go with any advice, so none of them may give its own.
const grumbles: [Str; 5] = [
  "No, no.", "Listen.", "For pity’s sake.", "Good grief.", "You’ll get it.",
]

const boasts: [Str; 5] = [
  "Hmph. Mine’s bigger.",
  "Three buttons, you’ll notice.",
  "Not bad. For your side.",
  "Is yours copying mine?",
  "Hang on. Listen.",
]
