// What's shown with the lullaby: its tune, stitched in two colors, and a way to hear each half.
import browser
import widgets/toasts
import ./roll_again { RollAgain }
import ./rules/beat { Place, tune_beats }
import ./rules/phrase { slots_per_beat }
import ./rules/tower { Pair, Side }
import ./session
import ./shield { Shield }
import ./snow_choice { SnowChoice }

// Every pair of heads sings the same tune, give or take an octave.
const heads = Pair { level: tower.levels - 1, turns: 16, is_past_gutters: true }

const slot_width = 10

pub view Duet() {
  var is_shielded = true

  <svg
    class="sampler"
    viewBox="0 0 {tune_beats * slots_per_beat * slot_width} 62"
    role="img"
    aria-label="The tune, with your notes on the beats and the neighbor’s in the gaps"
  >
    for place in 0..tune_beats { <Stitches place={place}/> }
  </svg>
  <div class="row choices">
    <div class="segmented" role="group" aria-label="Who sings">
      <Singers label="Your half" soloist={some(Side.you)}/>
      <Singers label="Together" soloist={none}/>
      <Singers label="His half" soloist={some(Side.neighbor)}/>
    </div>
    <button on.click={await copy_link()}>"Copy link"</button>
    <RollAgain/>
    <button class="primary" on.click={session.start_over()}>"Build another"</button>
    <SnowChoice group="duet"/>
  </div>
  if @is_shielded {
    <Shield waits_for_quiet={false} on.lift={@is_shielded = false}/>
  }
}

fn copy_link() {
  if await Clipboard.write(window.location.href) {
    toasts.show("Copied. These two will sing for anyone who opens it.")
  } else {
    toasts.show("That didn’t copy, but the link is in the address bar.")
  }
}

view Stitches(place: Place) {
  for note in phrase.notes(heads, place) key note.slot {
    <rect
      class="wool {note.side.name}"
      class.sounding={session.beat.place == place}
      class.resting={session.soloist is some(side) and side != note.side}
      x={(place * slots_per_beat + note.slot) * slot_width}
      y={46 - 3 * note.pitch}
      width={note.slots * slot_width - 1}
      height="9"
      rx="4.5"
    />
  }
}

view Singers(label: Str, soloist: Side?) {
  <button aria-pressed={session.soloist == soloist} on.click={session.listen_to(soloist)}>
    {label}
  </button>
}
