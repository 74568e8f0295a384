// The choice of snow, which stands beside each button that starts a new snowman.
import ./preferences
import ./rules/snow { Snow }

table hint(snow: Snow) -> Str {
  :powder => "gentlest"
  :packed => "middling"
  :wet    => "hardest"
}

// The duet and the pause can both show one, so each has a `group` of its own.
pub view SnowChoice(group: HtmlName) {
  <fieldset class="snow-choice">
    <legend>"Snow for a new snowman"</legend>
    for snow in Snow.all {
      <label>
        <input
          type="radio"
          name={group}
          value={snow.name}
          checked={preferences.snow == snow}
          on.change={preferences.set_snow(snow)}
        />
        <span>"{snow.title} " <small>{hint(snow)}</small></span>
      </label>
    }
  </fieldset>
}
