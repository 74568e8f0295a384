// The whole picture, in layers, so that the browser repaints only the one that moves.
import ../rules/tower { Side }
import ../session
import ./baby { Baby }
import ./camera
import ./motion { Instant }
import ./notes { DriftingNotes }
import ./people { Neighbor, You }
import ./scenery { Scenery, Snowfall }
import ./snowball { Lane }
import ./snowman { KnottedScarves, Snowman }

var window_size = Window.size()
live sky = camera.sky(session.beat, session.now)
live yard = camera.yard(@sky, @window_size.0, @window_size.1)

task follow_window {
  loop {
    await Window.wait_for(["resize"])
    @window_size = Window.size()
  }
}

pub view Stage() {
  live frame = "{-@yard} {-@sky} {2.0 * @yard} {@sky + camera.foreground}"

  <div class="stage">
    <svg viewBox={@frame} preserveAspectRatio="xMidYMax meet" aria-hidden="true"><Scenery/></svg>
    <Snowfall/>
    <svg viewBox={@frame} preserveAspectRatio="xMidYMax meet"><Action/></svg>
  </div>
}

view Action() {
  live instant = Instant(session.beat, session.now, @yard)

  <Baby/>
  if session.beat.act == :lullaby { <KnottedScarves sway={@instant.sway()}/> }
  for side in Side.all { <Snowman side={side}/> }
  <DriftingNotes/>
  for side in Side.all { <Lane side={side} instant={@instant}/> }
  <You instant={@instant}/>
  <Neighbor instant={@instant}/>
}
