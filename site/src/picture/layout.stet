// Where things are in the picture.
import ../rules/tower { Side }

pub const top = -630.0
pub const bottom = 135.0

// Each ball sinks a little into the one below.
const settling = 0.9

pub const gutter_y = y_of(tower.gutter_height)

fn y_of(height: Int) -> F64 { -settling * F64(height) }

// The way along x that leads from the fence into this side's yard.
pub fn outward(side: Side) -> F64 {
  if side == :you { -1.0 } else { 1.0 }
}

// How much of each yard is in use. A narrow window crops the yards, rather than shrink the snowmen.
pub fn yard_width(window_width: Int, window_height: Int) -> F64 {
  (420.0 * F64(window_width) / F64(max(window_height, 1))).clamp(330.0, 700.0)
}
