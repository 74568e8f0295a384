// How you and the neighbor stand at each instant. Both face the fence.
import math { pi, tau }
import ../rules/tower { Side }
import ./layout { ease }
import ./motion { Instant }

pub const leg_length = 36.0
pub const back_length = 38.0
pub const arm_length = 42.0

// Angles are in degrees. An `arm` of 0 points straight ahead, and one of 90 hangs down.
pub data Pose { from_fence: F64, lean: F64 = 0.0, arm: F64 = 78.0, stride: F64 = 9.0 }
pub Pose is vector

pub fn Pose.toward(self, other: Pose, share: F64) -> Pose { self + (other - self) * ease(share) }

// The same, with a few steps taken on the way.
pub fn Pose.walking_to(self, other: Pose, share: F64) -> Pose {
  var walking = @toward(other, share)
  walking.stride += 26.0 * (2.0 * tau * share).sin()
  walking
}

pub fn stature(side: Side) -> F64 {
  if side == :you { 1.0 } else { 1.25 }
}

pub fn of(side: Side, instant: Instant) -> Pose {
  phase = instant.phase
  push = pushing(side, instant)
  cheer = Pose { from_fence: push.from_fence, lean: -9.0, arm: -42.0 }
  idle = if instant.beat.tower.is_finished() { at_the_fence(side) } else { ready(side, instant) }
  match (side, instant.beat.act) {
    (_, :wait) => idle
    (_, :count(1)) if instant.beat.turns == 0 => idle.toward(push, min(4.0 * phase, 1.0))
    (_, :count(1..=3)) => Pose { ..push, arm: push.arm - 40.0 * (pi * phase).sin() }
    (_, :count(_) | :roll) | (:neighbor, :lift | :show(1)) => push
    (:you, :lift) | (:neighbor, :show(2)) => push.toward(cheer, min(2.5 * phase, 1.0))
    (_, :show(4)) => cheer.walking_to(idle, phase)
    (_, :show(_)) => cheer
    (_, :lullaby) => Pose { ..idle, lean: 4.0 * layout.outward(side) * instant.sway() }
  }
}

// His mitten meets the fence as each beat begins.
pub fn knocking(phase: F64) -> Pose {
  Pose { from_fence: 64.0, lean: 6.0, arm: 14.0 - 55.0 * (pi * phase * phase).sin() }
}

fn ready(side: Side, instant: Instant) -> Pose {
  Pose { from_fence: motion.lane_start(instant.yard) + 62.0 * stature(side) }
}

fn at_the_fence(side: Side) -> Pose {
  Pose { from_fence: if side == :you { 98.0 } else { 74.0 }, arm: 8.0 }
}

// Stands just far enough back for the mitten to rest on the ball.
fn pushing(side: Side, instant: Instant) -> Pose {
  ball = instant.grounded(side)
  size = stature(side)
  lean = 52.0 - 0.45 * ball.radius
  drop = size * (leg_length + back_length * lean.to_radians().cos()) - ball.radius
  reach = size * arm_length + ball.radius
  arm = (drop / reach).asin()
  Pose {
    from_fence: ball.x.abs() + reach * arm.cos() + size * back_length * lean.to_radians().sin(),
    lean,
    arm: arm.to_degrees(),
    stride: 22.0 * (tau * ball.spin).cos(),
  }
}
