// How the loose balls move. It all follows from the beat that's being heard, so the picture can't
// drift away from the sound.
import math { pi }
import ../audio/score
import ../rules/beat { Beat }
import ../rules/pace { Turns }
import ../rules/phrase
import ../rules/tower { Side, Tower }
import ./layout { Ball, between, ease }

// How far the neighbor's ball is behind yours, as a share of a turn. It comes round as he huffs.
pub const neighbor_lag = F64(score.huff_slot) / F64(phrase.slots_per_beat)

// `phase` is how much of the beat has gone, from 0 to 1.
pub data Instant { beat: Beat, phase: F64, yard: F64 }

pub fn Instant.new(current: Beat, now: Int, yard: F64) -> Instant {
  Instant { beat: current, phase: phase_of(current, now), yard }
}

pub fn phase_of(current: Beat, now: Int) -> F64 {
  (F64(now - current.at) / F64(current.length)).clamp(0.0, 1.0)
}

// How many turns this side's latest ball has made, with the part of one that it's in.
pub fn Instant.spin(self, side: Side) -> F64 {
  turns = F64(@beat.turns)
  rolling = turns + @phase - if side == :you { 0.0 } else { neighbor_lag }
  match @beat.act {
    :count(4) => max(turns, rolling)
    :roll => rolling
    :lift => if side == :you { turns + 1.0 } else { rolling + 1.0 }
    :show(_) => resting_spin(side, @beat.tower.newest())
    :count(_) | :wait | :lullaby => turns
  }
}

// A ball runs on after its last crunch, until the beat ends.
fn resting_spin(side: Side, turns: Turns) -> F64 {
  F64(turns) + if side == :you { 1.0 } else { 2.0 - neighbor_lag }
}

// A lane's ends, measured from the fence. In a narrow yard it runs on in front of the snowman.
pub fn lane_start(yard: F64) -> F64 { 0.85 * yard - 80.0 }
fn lane_end(yard: F64) -> F64 { 0.6 * yard - 100.0 }

// Where this side's latest ball is on the ground, or was when it left it.
pub fn Instant.grounded(self, side: Side) -> Ball {
  spin = @spin(side)
  turns = if @beat.act is :show(_) { @beat.tower.newest() } else { @beat.turns }
  grown = spin / resting_spin(side, turns)
  radius = between(layout.radius_of(side, 0), layout.radius_of(side, turns), grown)
  from_fence = between(lane_start(@yard), lane_end(@yard), spin / F64(pace.most_turns + 1))
  Ball { x: layout.outward(side) * from_fence, y: layout.lane_y - radius, radius, spin }
}

// The ball that this side is patting, rolling or tossing, if there is one.
pub fn Instant.loose_ball(self, side: Side) -> Ball? {
  ball = @grounded(side)
  match (side, @beat.act) {
    (_, :count(step)) if @beat.turns == 0 => patted(ball, step)
    (_, :count(_) | :roll) | (:neighbor, :lift | :show(1)) => ball
    (:you, :lift) => @tossed(ball, side, @beat.tower.topped_with(@beat.turns))
    (:neighbor, :show(2)) => @tossed(ball, side, @beat.tower)
    else => none
  }
}

fn patted(ball: Ball, pats: Int) -> Ball {
  radius = ball.radius * (0.4 + 0.15 * F64(pats))
  Ball { ..ball, y: layout.lane_y - radius, radius }
}

fn Instant.tossed(self, from: Ball, side: Side, onto: Tower) -> Ball {
  to = layout.seat(onto, side, onto.balls.size - 1)
  share = ease(@phase)
  Ball {
    x: between(from.x, to.x, share),
    y: between(from.y, to.y, share) - 130.0 * (pi * @phase).sin(),
    radius: to.radius,
    spin: from.spin + share,
  }
}

// Rocks from -1 to 1 and back, once in each bar.
pub fn Instant.sway(self) -> F64 { (pi * (F64(@beat.place) + @phase)).sin() }
