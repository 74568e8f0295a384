// A ball of snow, and the lane that it's rolled along.
import ../rules/tower { Side }
import ../rules/verdict { Ruling }
import ../session
import ./layout { Ball, lane_y, outward }
import ./motion { Instant }
import ./paper { Cut }

// A ball and all that's on it are drawn at this radius, and then scaled.
pub const drawn_radius = 50.0

const verdict_lasts = 650.0

pub view Snow(seed: Int) {
  live is_fluffy = session.snow == :powder

  <Cut
    color="snow-edge"
    outline={
      if @is_fluffy { paper.fluff(drawn_radius, seed) } else { paper.disc(drawn_radius, seed) }
    }
  />
  <path class="snow-face" d={paper.disc(45.0, seed + 9)} transform="translate(-2 -3)"/>
  match session.snow {
    :powder => <path
      class="dust"
      d="M-30 -18h.1M-18 -32h.1M-33 4h.1M24 -28h.1M34 -6h.1M-22 26h.1M26 24h.1"
    />
    :packed => {}
    :wet => {
      <path class="gloss" d="M-36 -10Q-32 -30 -12 -37"/>
      <path class="drip" d="M33 8q8 13 0 14t0 -14M-27 18q7 11 0 12t0 -12"/>
    }
  }
}

pub view Lane(side: Side, instant: Instant) {
  ball = instant.loose_ball(side) else return

  <g class="lane {side.name}">
    if instant.beat.act == :roll or (side == :neighbor and instant.beat.act is :lift | :show(1)) {
      <Track side={side} ball={ball} start={outward(side) * motion.lane_start(instant.yard)}/>
      <text class="turns" x={ball.x} y={lane_y + 35.0}>{instant.spin(side).to_int_clamped()}</text>
    }
    <g transform="translate({ball.x} {ball.y}) scale({ball.radius / drawn_radius})">
      <Snow seed={1}/>
      <g class="spinning" transform="rotate({-360.0 * outward(side) * ball.spin})"><Pickings/></g>
    </g>
    if side == :you and instant.beat.act == :roll and session.latest_ruling is some(ruling) {
      <Verdict ruling={ruling} ball={ball}/>
    }
  </g>
}

// The furrow widens as the ball does.
view Track(side: Side, ball: Ball, start: F64) {
  front = "q{-outward(side) * ball.radius * 1.5} 8 0 16"
  back = "q{outward(side) * 24.0} -3 0 -6"

  <path class="track" d="M{ball.x} {lane_y - 8.0}{front}L{start} {lane_y + 3.0}{back}Z"/>
}

// What the ball has picked up. The leaf meets the ground at each crunch.
view Pickings() {
  <path class="swirl" d="M2 -2c8 -6 14 6 5 12-14 8-28 -6-20 -20 10 -16 38 -12 42 8"/>
  <path class="wool" d="M0 53Q-19 36 0 17 19 36 0 53Z"/>
  <path class="vein" d="M0 46V22"/>
}

view Verdict(ruling: Ruling, ball: Ball) {
  live age = max(0.0, F64(session.now - ruling.crunch_at) / verdict_lasts)
  live is_its_turn = session.beat.at == ruling.crunch_at and session.now < session.beat.ends_at()

  // "Missed" is only said once no late press can come, so it stays for the rest of the turn.
  is_showing = if ruling.verdict == :missed { @is_its_turn } else { @age < 1.0 }

  if not is_showing { return }
  if ruling.verdict == :hit {
    <g class="sparkle" opacity={1.0 - @age * @age} transform="translate({ball.x} {ball.y})">
      for i in -2..=2 {
        <path
          class="gold"
          d={paper.star(8.0)}
          transform="rotate({i * 32 + 30}) translate(0 {-ball.radius - 8.0 - 30.0 * @age.sqrt()})"
        />
      }
    </g>
  } else {
    <text class="verdict" x={ball.x + 22.0} y={ball.y - ball.radius - 14.0 - 12.0 * @age}>
      {ruling.verdict.name}
    </text>
  }
}
