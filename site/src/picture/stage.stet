// The whole picture, in layers, so that the browser repaints only the one that moves.
import ../rules/tower { Side }
import ../session
import ./baby { Baby }
import ./camera { Closeup }
import ./glide { glide }
import ./layout
import ./motion { Instant }
import ./notes { DriftingNotes }
import ./people { Neighbor, You }
import ./scenery { Scenery, Snowfall }
import ./snowball { Lane }
import ./snowman { KnottedScarves, Snowman }

var window_size = Window.size()
live sky = camera.sky(session.beat, session.now)
live yard = camera.yard(@sky, @window_size.0, @window_size.1)

const approach_lasts = 900.0

// How much of the way you've come toward the viewer, from 0 to 1.
live approach = glide(session.showing.is_started() and camera.is_near(session.beat), approach_lasts)
live room = camera.room(@window_size.0, @window_size.1)
live nearness = @room * layout.ease(@approach.share)

task follow_window {
  loop {
    await Window.wait_for(["resize"])
    @window_size = Window.size()
  }
}

pub view Stage() {
  live ground = camera.foreground + camera.near_ground * @nearness
  live frame = "{-@yard} {-@sky} {2.0 * @yard} {@sky + @ground}"

  <div class="stage">
    <svg viewBox={@frame} preserveAspectRatio="xMidYMax meet" aria-hidden="true"><Scenery/></svg>
    <Snowfall/>
    <svg viewBox={@frame} preserveAspectRatio="xMidYMax meet"><Action/></svg>
  </div>
}

view Action() {
  live instant = Instant(session.beat, session.now, @yard)

  <Baby/>
  if session.beat.act == :lullaby { <KnottedScarves sway={@instant.sway()}/> }
  for side in Side.all { <Snowman side={side}/> }
  <DriftingNotes/>
  <Lane side={:neighbor} instant={@instant}/>
  <Neighbor instant={@instant}/>
  <Near share={camera.ball_nearness(@instant, @nearness)}>
    <Lane side={:you} instant={@instant}/>
  </Near>
  <Near share={@nearness}><You instant={@instant}/></Near>
}

view Near(share: F64, children: view()) {
  closeup = Closeup(share)

  <g transform="translate({closeup.x} {closeup.y}) scale({closeup.scale})">children()</g>
}
