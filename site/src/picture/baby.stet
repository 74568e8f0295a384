// The neighbor's granddaughter, who watches from his window until the lullaby sends her to sleep.
import ../session
import ./layout
import ./paper { Cut }

pub view Baby() {
  live is_asleep = session.beat.act == :lullaby

  <g
    class="baby neighbor"
    class.asleep={@is_asleep}
    role="img"
    aria-label={if @is_asleep { "A baby, fast asleep" } else { "A baby, wide awake" }}
    transform="translate(290 {layout.gutter_y + 116.0})"
  >
    <path class="white" d="M-19 0q0 -17 19 -17t19 17Z"/>
    <g class="nodding">
      <g transform="translate(0 -26)">
        <Cut color="skin" outline={paper.disc(15.0, 3)}/>
        <circle class="cheek" cx="-9" cy="5" r="4"/>
        <circle class="cheek" cx="8" cy="5" r="4"/>
        <path class="pen fine" d="M0 -14q-5 -7 3 -7"/>
        if @is_asleep {
          <path class="pen fine" d="M-9 -1q3 3 6 0M3 -1q3 3 6 0"/>
        } else {
          <path class="pen" d="M-7 -2v1.5M4 -2v1.5M-2 7h1"/>
        }
      </g>
    </g>
    if @is_asleep {
      <path class="snore" d="M-30 -68h8l-8 9h8M-58 -88h11l-11 12h11"/>
    }
  </g>
}
