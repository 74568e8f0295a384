// How long a beat lasts. Every time in the game is a whole number of milliseconds.
import ./snow { Snow }

pub const most_turns = 32

const lullaby_length = 1080
const easing = 40

pub type Turns = Int where 0 <= it <= most_turns
pub type Length = Int where 700 <= it <= 1312

// How long a ball that has made this many turns takes to come round again.
pub fn turn_length(snow: Snow, turns: Turns) -> Length {
  claim result == match snow {
    :powder => 760 + 6 * turns
    :packed => 700 + 14 * turns
    :wet => 800 + 16 * turns
  }

  snow.first_length + snow.slowing * turns
}

// Every turn is longer than the last, by no more than a fiftieth. The step never changes, so the
// last two turns tell the ear exactly when the next will end.
pub proof fn slows_smoothly(snow: Snow, turns: Turns) {
  require turns < most_turns

  spec step = turn_length(snow, turns + 1) - turn_length(snow, turns)
  claim step > 0 and step * 50 <= turn_length(snow, turns)
  claim step == turn_length(snow, 1) - turn_length(snow, 0)
}

// While no ball is rolling, the beat drifts to the pace of the lullaby.
pub fn eased(length: Length) -> Length {
  claim (result - length).abs() <= easing

  lullaby_length.clamp(length - easing, length + easing)
}

test turn_length {
  :packed, 0  => 700
  :packed, 1  => 714
  :packed, 32 => 1148
  :powder, 1  => 766
  :powder, 31 => 946
  :wet, 8     => 928
  :wet, 31    => 1296
}

test eased {
  700  => 740
  1070 => 1080
  1148 => 1108
}
