// All that stands still: the sky, the hills, the two houses and the fence.
import ../rules/tower { Side }
import ../session
import ./layout
import ./paper { Cut, wobble }

pub view Scenery() {
  <Heavens/>
  <path class="far-hill" d={paper.ridge(-190.0, 46.0, 2)}/>
  <g class="lifted"><path class="near-hill" d={paper.ridge(-105.0, 26.0, 5)}/></g>
  for i in -22..=22 {
    if i == 0 { continue }
    <Fir
      x={F64(i) * 92.0 + 34.0 * wobble(i + 40)}
      size={(if i.abs() < 7 { 0.62 } else { 1.5 }) + 0.25 * wobble(i + 90)}
    />
  }
  for side in Side.all { <House side={side}/> }
  <g class="lifted"><path class="far-snow" d={paper.ridge(-26.0, 6.0, 1)}/></g>
  <g class="lifted"><path class="near-snow" d={paper.ridge(42.0, 9.0, 4)}/></g>
  <Drifts/>
  <Fence/>

  // Only a tall window reaches this far down.
  <g class="lifted"><path class="far-snow" d={paper.ridge(200.0, 16.0, 7)}/></g>
  <g class="lifted"><path class="near-snow" d={paper.ridge(370.0, 20.0, 3)}/></g>
  <g transform="translate(0 270) scale(2.2)"><Drifts/></g>
}

// Powder glitters, and Wet lies in puddles.
view Drifts() {
  for i in -20..=20 {
    (x, y) = (F64(i) * 71.0 + 25.0 * wobble(i + 60), 62.0 + 58.0 * wobble(i * 5 + 130))
    <g transform="translate({x} {y}) scale({1.0 + 0.3 * wobble(i + 25)})">
      match session.snow {
        :powder => <path class="glitter" d="M0 -8 2 -2 8 0 2 2 0 8 -2 2 -8 0 -2 -2Z"/>
        :packed => {}
        :wet => <path class="puddle" d="M-26 0q4 -6 22 -5t30 4q-2 6 -24 6t-28 -5Z"/>
      }
    </g>
  }
}

view Heavens() {
  <g class="stars">
    for i in 0..150 {
      x = F64(i - 75) * 17.0
      y = -760.0 + 460.0 * wobble(i * 7 + 3)
      <path d={paper.star(5.0 + 2.5 * wobble(i))} transform="translate({x} {y}) rotate({i * 23})"/>
    }
  </g>
  <g class="sun"><Cut color="sunlight" outline={paper.disc(64.0, 3)}/></g>
  <g class="moon"><Cut color="moonlight" outline="M8 -46A47 47 0 1 0 44 18 38 38 0 0 1 8 -46Z"/></g>
  <g class="clouds">
    for i, (x, y) in [(-640, -500), (330, -560), (560, -450), (-1050, -420), (-170, -860)] key i {
      <g transform="translate({x} {y})">
        <Cut color="white" outline="M0 0q4 -30 40 -26 14 -34 54 -24 22 4 28 26 40 -8 50 24Z"/>
      </g>
    }
  </g>
}

view Fir(x: F64, size: F64) {
  <g transform="translate({x} -24) scale({size})">
    <Cut
      color="fir"
      outline="M0 -170 27 -118 15 -120 42 -66 27 -69 56 -8 -55 -6 -28 -68 -43 -64 -16 -119 -28 -116Z"
    />
    <path class="far-snow" d="M0 -172 17 -138 7 -143 0 -133 -8 -143 -18 -137Z"/>
  </g>
}

// It's drawn on the right of the fence, and mirrored for your side.
view House(side: Side) {
  <g
    class="house {side.name}"
    transform="scale({layout.outward(side)} 1) translate(220 {layout.gutter_y})"
  >
    <Cut color="wall" outline="M0 0 400 0 403 240 -3 240Z"/>
    for board in 1..9 {
      <path class="seam" d="M0 {board * 26}l400 {2.0 * wobble(board)}"/>
    }
    <Roof/>
    <g transform="translate(34 42)"><Casement/></g>
    <g transform="translate(160 42)"><Casement/></g>
    <Cut color="trim" outline="M288 240V106q42 -46 84 0V240Z"/>
    <path class="door" d="M295 240V109q35 -38 70 0V240Z"/>
    <circle class="wreath" cx="330" cy="128" r="13"/>
    <circle class="gold" cx="304" cy="172" r="3.5"/>
  </g>
}

view Roof() {
  <path class="smoke" d="M299 -172c-20 -22 20 -30 6 -52s14 -40 30 -26 -6 30 -12 16"/>
  <Cut color="brick" outline="M278 -100 280 -158 318 -157 320 -100Z"/>
  <Cut color="roof-snow" outline="M273 -155q2 -14 26 -13t26 14Z"/>
  <Cut color="slate" outline="M-22 0 44 -118 356 -120 422 0Z"/>
  <Cut
    color="roof-snow"
    outline="M-10 -34 38 -126 200 -131 362 -128 410 -34{paper.scallops(10, 42.0, 26.0)}Z"
  />
  for i in 0..22 {
    <path class="ice" d="M{i * 19 - 6} 9l4 {15.0 + 11.0 * wobble(i + 7)}L{i * 19 + 2} 9Z"/>
  }
  <Cut color="gutter" outline="M-16 8h9v14l18 18V240H2V44L-16 26Z"/>
  <Cut color="gutter" outline="M-32 0H432l-5 11H-27Z"/>
}

view Casement() {
  <Cut color="trim" outline="M-6 -6 78 -7 79 82 -7 82Z"/>
  <path class="glass" d="M0 0H72V76H0Z"/>
  <path class="curtain" d="M0 0H26Q22 34 0 52ZM72 0H46Q50 34 72 52Z"/>
  <path class="trim" d="M34 0h4V24h-4ZM0 22H72v4H0Z"/>
  <Cut color="roof-snow" outline="M-12 84q2 -11 22 -9t40 0 34 9Z"/>
}

// The fence runs toward the viewer, so each picket is larger than the one behind it.
view Fence() {
  <Cut color="rail" outline="M50 -74 -56 38v13L50 -67ZM50 -44 -56 98v13L50 -37Z"/>
  for i in 0..8 {
    near = (F64(i) / 7.0).pow(1.25)
    (x, y) = (46.0 - 96.0 * near, -24.0 + 154.0 * near)
    <g transform="translate({x} {y}) scale({0.58 + 0.52 * near}) rotate({2.0 * wobble(i + 2)})">
      <Cut
        color={if i % 2 == 0 { "picket" } else { "pale-picket" }}
        outline="M-8 0V-104L0 -117 8 -104V0Z"
      />
      <path class="white" d="M-10 -102 0 -120 10 -102 4 -105 -1 -99 -5 -104Z"/>
    </g>
  }
}

// The flakes are moved by the style sheet, so they cost the beat nothing.
pub view Snowfall() {
  <div class="snowfall">
    for i in 0..44 {
      <i
        style.left="{F64(i) * 2.3}%"
        style.width="{6.0 + 2.5 * wobble(i + 11)}px"
        style.animation-duration="{17.0 - 5.0 * wobble(i + 11)}s"
        style.animation-delay="{-11.0 + 11.0 * wobble(i * 3 + 1)}s"
      ></i>
    }
  </div>
}
