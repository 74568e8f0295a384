// Where things are in the picture.
import ../rules/pace { Turns }
import ../rules/tower { Level, Side, Tower }

// The balls are rolled along this line, in front of the snowmen.
pub const lane_y = 88.0
pub const snowman_x = 122.0

// Each ball sinks a little into the one below.
const settling = 0.9

pub const gutter_y = y_of(tower.gutter_height)

fn y_of(height: Int) -> F64 { -settling * F64(height) }

// The way along x that leads from the fence into this side's yard.
pub fn outward(side: Side) -> F64 {
  if side == :you { -1.0 } else { 1.0 }
}

// `spin` counts turns, and is a whole number as the ball comes round.
pub data Ball { x: F64, y: F64, radius: F64, spin: F64 = 0.0 }

pub fn radius_of(side: Side, turns: Turns) -> F64 { F64(side.diameter(turns)) / 2.0 }

// A ball in its place on a snowman.
pub fn seat(built: Tower, side: Side, level: Level) -> Ball {
  radius = radius_of(side, built.balls[level])
  Ball { x: outward(side) * snowman_x, y: y_of(built.height(side, level + 1)) + radius, radius }
}

pub fn between(from: F64, to: F64, share: F64) -> F64 { from + (to - from) * share }

// Starts and ends gently, as `share` goes from 0 to 1.
pub fn ease(share: F64) -> F64 { share * share * (3.0 - 2.0 * share) }
