// You and the neighbor, as jointed paper puppets. Each is drawn facing right, with its feet at 0.
import ../rules/tower { Side }
import ../session
import ../words
import ./glide { glide }
import ./layout { lane_y, outward }
import ./motion { Instant, neighbor_lag }
import ./paper { Cut }
import ./pose { Pose, arm_length, back_length, leg_length }

const stomp_lasts = 450.0

// If there's no time to stomp over, he dashes, and gets there this long before he knocks.
const dash_lasts = 200.0
const wind_up = 100

// Where the neighbor is between his ball, at 0, and the fence, at 1.
live errand = glide(session.knock_at is not none or session.is_warming_up, stomp_lasts)

// How far he has to have come by now.
fn least_errand() -> F64 {
  spare = (session.knock_at else return 0.0) - wind_up - session.now
  (1.0 - F64(spare) / dash_lasts).clamp(0.0, 1.0)
}

pub view You(instant: Instant) {
  <Puppet side={:you} stance={pose.of(:you, instant)} has_cocoa={instant.beat.act == :lullaby}>
    <Cut color="hair" outline="M-20 -10Q-34 8 -26 20L-4 14Z"/>
    <Cut color="skin" outline={paper.disc(20.0, 5)}/>
    <circle class="cheek" cx="5" cy="8" r="5.5"/>
    <path class="pen fine" d="M7 -1q3 3 7 0M11 10q4 1 6 -2"/>
    <Cut color="wool" outline="M-22 -5Q-24 -32 -3 -33 17 -33 20 -12Z"/>
    <path class="stripe" d="M-23 0 -23 -9 20 -16 21 -7Z"/>
    <g transform="translate(-8 -37)"><Cut color="white" outline={paper.disc(8.0, 2)}/></g>
  </Puppet>
}

pub view Neighbor(instant: Instant) {
  live walked = max(@errand.share, least_errand())
  live swing = if session.is_warming_up { session.warm_up.swing() } else { instant.phase }
  live stance = pose.of(:neighbor, instant).walking_to(pose.knocking(@swing), @walked)
  live has_thawed = instant.beat.act == :lullaby

  <Puppet side={:neighbor} stance={@stance} has_cocoa={@has_thawed and not session.is_warming_up}>
    <Cut color="skin" outline={paper.disc(19.0, 8)}/>
    <Cut color="whiskers" outline="M-20 -8 -8 -8 -10 6 -19 9Z"/>
    <path class="pen fine" d={if @has_thawed { "M5 -2q3 3 7 0" } else { "M9 -1v1M4 -8l10 4" }}/>
    <Cut color="whiskers" outline="M2 14Q7 3 17 5 26 6 26 15L19 12 14 15 9 12Z"/>
    <circle class="nose" cx="19" cy="2" r="5.5"/>
    <Cut color="tweed" outline="M-21 -6Q-24 -25 -2 -25 16 -24 20 -14L32 -9Z"/>
    if instant.beat.act is :roll | :lift and instant.phase >= neighbor_lag {
      <Breath share={(instant.phase - neighbor_lag) / (1.0 - neighbor_lag)}/>
    }
  </Puppet>
  if session.showing is :invitation | :warm_up(_) { return }
  if words.remark(instant.beat, session.latest_fumble) is some(remark) {
    <Bubble remark={remark} speaker_x={@stance.from_fence} yard={instant.yard}/>
  }
}

// Its children are its head.
view Puppet(side: Side, stance: Pose, has_cocoa: Bool, children: view()) {
  size = pose.stature(side)
  x = outward(side) * stance.from_fence

  <g
    class="puppet {side.name}"
    transform="translate({x} {lane_y}) scale({-outward(side) * size} {size})"
  >
    <ellipse class="track" cy="1" rx="28" ry="5"/>
    <g transform="translate(0 {-leg_length})">
      <Leg swing={stance.stride}/>
      <Leg swing={-stance.stride}/>
      <g transform="rotate({stance.lean})">
        <Cut
          color="coat"
          outline={
            if side == :you {
              "M-13 -48 13 -48 23 10 -23 10Z"
            } else {
              "M-14 -49 13 -49Q34 -20 23 12H-24Q-27 -28 -14 -49Z"
            }
          }
        />
        <Muffler flutter={stance.stride / 5.0}/>
        <g transform="translate(3 -66) rotate({-0.6 * stance.lean})">children()</g>
        <g transform="translate(0 {-back_length}) rotate({stance.arm - stance.lean})">
          <Arm has_cocoa={has_cocoa}/>
        </g>
      </g>
    </g>
  </g>
}

view Leg(swing: F64) {
  <g transform="rotate({swing})">
    <path class="trousers" d="M-7 0H7L6 26H-6Z"/>
    <path class="coal" d="M-7 23H7V28Q16 29 15 37H-7Z"/>
  </g>
}

view Muffler(flutter: F64) {
  course = "M16 -47H-12Q-26 -46 {-34.0 - flutter} {-18.0 - flutter}"

  <path class="scarf" d={course}/>
  <path class="scarf stripes" d={course}/>
}

view Arm(has_cocoa: Bool) {
  <Cut color="sleeve" outline="M0 -7 33 -6V6L0 8Q-9 0 0 -7Z"/>
  <g transform="translate({arm_length - 4.0} 0)">
    if has_cocoa {
      <path class="steam" d="M12 -17q-5 -6 0 -11t0 -11"/>
      <Cut color="stripe" outline="M4 -13H21L19 7H6Z"/>
      <path class="tweed" d="M4 -13H21v3H4Z"/>
    }
    <Cut color="wool" outline={paper.disc(8.0, 6)}/>
  </g>
}

view Breath(share: F64) {
  <g
    opacity={1.0 - share * share}
    transform="translate({30.0 + 16.0 * share} {16.0 - 8.0 * share}) scale({0.7 + 0.6 * share})"
  >
    <Cut color="white" outline="M0 0q2 -8 9 -6 6 -7 12 0 8 2 3 9 -4 6 -11 2 -8 3 -13 -5Z"/>
  </g>
}

view Bubble(remark: Str, speaker_x: F64, yard: F64) {
  // SVG can't fit a shape to its text, so the text is fitted to the shape.
  half = 4.7 * F64(remark.char_count())
  edge = half + 16.0
  middle = min(speaker_x + half - 30.0, yard - edge - 6.0)
  tail = min(speaker_x - middle, edge - 28.0)

  <g class="bubble" transform="translate({middle} -108)">
    <Cut
      color="note-paper"
      outline="M{-edge} -20 {edge} -22 {edge - 2.0} 19H{tail + 20.0}l-18 15 2 -15H{3.0 - edge}Z"
    />
    <text y="6" textLength={2.0 * half} lengthAdjust="spacingAndGlyphs">{remark}</text>
  </g>
}
