// How much of the picture shows. The camera starts close, and steps back as the snowmen climb.
import ../rules/beat { Beat }
import ../rules/tower
import ./layout { between, ease }
import ./motion { Instant }

pub const foreground = 135.0
const least_yard = 335.0

// A tall window has room for this much more ground, on which your lane comes toward the viewer.
pub const near_ground = 450.0
const near_scale = 2.1
const near_shift = 335.0

// In pixels, while a ball rolls.
const footer_height = 85

// For each number of finished balls, the height that leaves room to toss the largest next one.
const headroom = [490.0, 490.0, 520.0, 570.0, 640.0, 640.0]

// How far above the ground the picture reaches.
pub fn sky(current: Beat, now: Int) -> F64 {
  built = current.tower.balls.size
  :show(step) = current.act else return headroom[built]
  share = (F64(step - 1) + motion.phase_of(current, now)) / 4.0
  between(headroom[built - 1], headroom[built], ease(share))
}

// How much of each yard is in use. A narrow window crops the yards, rather than shrink the snowmen.
pub fn yard(sky_height: F64, window_width: Int, window_height: Int) -> F64 {
  shape = F64(window_width) / F64(max(window_height, 1))
  (0.55 * shape * (sky_height + foreground)).clamp(least_yard, 700.0)
}

// How near your lane can come, from 0 to 1, in what would otherwise be empty sky.
pub fn room(window_width: Int, window_height: Int) -> F64 {
  height = 2.0 * least_yard * F64(window_height - footer_height) / F64(max(window_width, 1))
  ((height - headroom[tower.levels] - foreground) / near_ground).clamp(0.0, 1.0)
}

// You stay near from the first pat, until you walk over to the fence for the lullaby.
pub fn is_near(current: Beat) -> Bool {
  not (current.tower.is_finished() and current.act is :show(4) | :lullaby)
}

// A ball that you toss flies back to the snowman, which is as far off as ever.
pub fn ball_nearness(instant: Instant, nearness: F64) -> F64 {
  if instant.beat.act == :lift { nearness * (1.0 - ease(instant.phase)) } else { nearness }
}

// A thing on your lane is scaled about the origin, and then moved by `x` and `y`.
pub data Closeup { x: F64, y: F64, scale: F64 }

// The picture's bottom edge is the same place on the lane, however near that is.
pub fn Closeup.new(nearness: F64) -> Closeup {
  scale = between(1.0, near_scale, nearness)
  Closeup {
    x: near_shift * nearness,
    y: near_ground * nearness - foreground * (scale - 1.0),
    scale,
  }
}
