// For what moves by the page's frames, since no beat says when it sets off.
import ./layout

// `share` goes to 1 while it's on and back to 0 while it's off, taking `lasts` milliseconds.
pub helper glide(is_on: Bool, lasts: F64) {
  pub var share = 0.0

  task move {
    restart on is_on

    (from, to) = (@share, if is_on { 1.0 } else { 0.0 })
    start = await Window.next_frame()
    while @share != to {
      gone = (await Window.next_frame() - start) / lasts
      @share = if gone >= 1.0 { to } else { layout.between(from, to, gone) }
    }
  }
}
