// A snowman. The neighbor's has one more button on every ball, a longer nose and a taller hat.
import math { pi }
import ../rules/tower { Level, Side }
import ../session
import ../words
import ./layout { outward }
import ./paper { Cut }
import ./snowball { Snow, drawn_radius }

const arms_level = 3

// How far a ball has swelled with the note that it's humming, from 0 to 1.
fn breath(side: Side, level: Level) -> F64 {
  now = session.now
  sung = session.choir.last_where(
    it => it.note.side == side and it.pair.level == level and it.at <= now
  ) else return 0.0
  if now >= sung.at + sung.length {
    0.0
  } else {
    (pi * (F64(now - sung.at) / F64(sung.length)).sqrt()).sin()
  }
}

pub view Snowman(side: Side) {
  <g class="snowman {side.name}" role="img" aria-label={words.snowman(session.beat, side)}>
    for level in 0..session.beat.balls_on(side) { <Tier side={side} level={level}/> }
  </g>
}

// In the lullaby each scarf reaches out over the fence, where the two are knotted together.
pub view KnottedScarves(sway: F64) {
  knot_y = neck(:you).y + 24.0 + 4.0 * sway

  <g class="knotted" role="img" aria-label="The two scarves, knotted over the fence">
    for side in Side.all {
      (from, out) = (neck(side), outward(side))
      loose_end = "q{-out * 14.0} 20 {6.0 * sway - out * 18.0} {46.0 + 5.0 * out}"
      course = "M{from.x} {from.y}Q{from.x / 2.0} {knot_y + 4.0} 0 {knot_y}{loose_end}"
      <g class={side.name}>
        <path class="scarf" d={course}/>
        <path class="scarf stripes" d={course}/>
      </g>
    }
    <g transform="translate(0 {knot_y + 1.0})"><Cut color="gold" outline={paper.disc(12.0, 7)}/></g>
  </g>
}

fn neck(side: Side) -> layout.Ball {
  head = layout.seat(session.beat.tower, side, tower.levels - 1)
  layout.Ball { ..head, y: head.y + 0.85 * head.radius }
}

// A tier is drawn facing right, and mirrored for the neighbor.
view Tier(side: Side, level: Level) {
  live ball = layout.seat(session.beat.tower, side, level)
  live swell = breath(side, level)
  live size = @ball.radius / drawn_radius * (1.0 + 0.045 * @swell)

  <g
    class="tier"
    transform="translate({@ball.x} {@ball.y}) scale({-outward(side) * @size} {@size})"
  >
    if level == arms_level {
      <path class="twig" d="M-42 -8 -84 -26 -98 -48M-84 -26 -106 -24M42 8 70 28 90 26M70 28 78 46"/>
    }
    <Snow seed={2 * level + Int(side)}/>
    if level == tower.levels - 1 {
      <Head side={side} swell={@swell}/>
    } else {
      <Buttons count={2 + Int(side)}/>
    }
  </g>
}

view Buttons(count: Int) {
  for i in 0..count {
    <g transform="translate(7 {i * 22 - (count - 1) * 11})">
      <Cut color="wool" outline={paper.disc(5.5, i)}/>
    </g>
  }
}

view Head(side: Side, swell: F64) {
  <circle class="cheek" cx="-20" cy="10" r="9"/>
  <circle class="cheek" cx="33" cy="12" r="7"/>
  <path class="pen" d="M-18 -8q7 8 14 0M16 -8q7 8 14 0"/>
  <ellipse class="coal" cx="8" cy="22" rx={6.0 - swell} ry={2.0 + 5.5 * swell}/>
  <Cut color="carrot" outline="M6 -2 {if side == :you { 52 } else { 64 }} 5 6 10q-5 -6 0 -12Z"/>
  <path class="scarf" d="M-42 34Q0 60 42 34"/>
  <path class="scarf stripes" d="M-42 34Q0 60 42 34"/>
  if side == :you {
    <Cut color="wool" outline="M-42 -28Q-42 -72 -6 -74 34 -74 38 -34Z"/>
    <Cut color="gold" outline="M-47 -20 -46 -36 41 -42 44 -26Z"/>
    <g transform="translate(-8 -80)"><Cut color="white" outline={paper.disc(12.0, 4)}/></g>
  } else {
    <Cut color="coal" outline="M-54 -28 -54 -37 -34 -39 -42 -98 26 -103 28 -43 48 -44 49 -35Z"/>
    <path class="wool" d="M-34 -39 -36 -54 27 -58 28 -43Z"/>
  }
}
