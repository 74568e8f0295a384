// A snowman, written short enough to go in a link, as in "32-28-9-20-16".
import ./snow { Snow }
import ./tower { Tower }

fn write(built: Tower) -> Text { built.balls.map(turns => "{turns}").join("-") }

// Links are older than the other snows, so one that names none is in Packed.
pub fn address(built: Tower) -> Href {
  (balls, snow) = (write(built), built.snow.name)
  match (built.is_finished(), built.snow) {
    (true, :packed) => "?snowman={balls}"
    (true, _) => "?snowman={balls}&snow={snow}"
    (false, :packed) => "?unfinished={balls}"
    (false, _) => "?unfinished={balls}&snow={snow}"
  }
}

pub fn parse_snow(name: Str?) -> Snow? { Snow.from_name(name else return Snow.packed) }

// Reads a finished snowman.
pub fn parse(text: Str, snow: Snow) -> Tower? {
  claim if result is some(found) { found.is_finished() and found.snow == snow }

  built = try parse_any_height(text, snow)
  if built.is_finished() { built } else { none }
}

// Refuses any snowman that couldn't have been built by playing.
pub fn parse_any_height(text: Str, snow: Snow) -> Tower? {
  claim if result is some(found) { found.snow == snow }

  var built = Tower(snow)
  for part in text.split('-') {
    turns = try part.to_int()
    if built.is_finished() { return none }
    if not tower.fewest_turns <= turns <= tower.turns_of_snow(built.balls.size) { return none }
    built = built.topped_with(turns)
  }

  built
}
