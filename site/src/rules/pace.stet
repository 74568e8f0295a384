// How long a beat lasts. Every time in the game is a whole number of milliseconds.

pub const most_turns = 32

const first_length = 700
const slowing = 14
const lullaby_length = 1080
const easing = 40

pub type Turns = Int where 0 <= it <= most_turns
pub type Length = Int where 700 <= it <= 1200

// How long a ball that has made this many turns takes to come round again.
pub fn turn_length(turns: Turns) -> Length { first_length + slowing * turns }

// Every turn is longer than the last, by no more than a fiftieth. The step never changes, so the
// last two turns tell the ear exactly when the next will end.
pub proof fn slows_smoothly(turns: Turns) {
  require turns < most_turns

  spec step = turn_length(turns + 1) - turn_length(turns)
  claim step > 0 and step * 50 <= turn_length(turns)
  claim step == turn_length(1) - turn_length(0)
}

// While no ball is rolling, the beat drifts to the pace of the lullaby.
pub fn eased(length: Length) -> Length {
  claim (result - length).abs() <= easing

  lullaby_length.clamp(length - easing, length + easing)
}

test turn_length {
  0  => 700
  1  => 714
  32 => 1148
}

test eased {
  700  => 740
  1070 => 1080
  1148 => 1108
}
