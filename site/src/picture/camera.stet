// How much of the picture shows. The camera starts close, and steps back as the snowmen climb.
import ../rules/beat { Beat }
import ./layout { between, ease }
import ./motion

pub const foreground = 135.0

// For each number of finished balls, the height that leaves room to toss the largest next one.
const headroom = [490.0, 490.0, 520.0, 570.0, 640.0, 640.0]

// How far above the ground the picture reaches.
pub fn sky(current: Beat, now: Int) -> F64 {
  built = current.tower.balls.size
  :show(step) = current.act else return headroom[built]
  share = (F64(step - 1) + motion.phase_of(current, now)) / 4.0
  between(headroom[built - 1], headroom[built], ease(share))
}

// How much of each yard is in use. A narrow window crops the yards, rather than shrink the snowmen.
pub fn yard(sky_height: F64, window_width: Int, window_height: Int) -> F64 {
  shape = F64(window_width) / F64(max(window_height, 1))
  (0.55 * shape * (sky_height + foreground)).clamp(335.0, 700.0)
}
