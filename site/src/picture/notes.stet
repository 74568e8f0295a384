// The paper notes that drift away from a humming ball. The rivals' go their separate ways, but
// those from past the gutters meet over the fence.
import ../audio/score { Sung }
import ../session
import ./layout { between, outward }

const lifetime = 1900

pub view DriftingNotes() {
  for sung in session.choir key (sung.at, sung.pair.level) {
    age = session.now - sung.at
    if 0 <= age < lifetime { <Quaver sung={sung} share={F64(age) / F64(lifetime)}/> }
  }
}

view Quaver(sung: Sung, share: F64) {
  side = sung.note.side
  ball = layout.seat(session.beat.tower, side, sung.pair.level)
  from_fence = if sung.pair.is_past_gutters {
    between(layout.snowman_x - ball.radius, 4.0, share.sqrt())
  } else {
    layout.snowman_x + ball.radius + 60.0 * share.sqrt()
  }

  (x, y) = (outward(side) * from_fence, ball.y - 105.0 * share)
  size = if sung.pair.is_heads() { 1.25 } else { 0.8 }

  <g
    class="quaver {side.name}"
    opacity={min(share * 12.0, 1.0 - share.powi(3))}
    transform="translate({x} {y}) rotate({14.0 * (7.0 * share).sin()}) scale({size})"
  >
    <path class="wool" d="M0 -18Q14 -12 12 0 9 -8 3 -8V8C3 17 -12 18 -12 10 -12 4 -4 2 0 4Z"/>
  </g>
}
