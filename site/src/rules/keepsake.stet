// A snowman, written short enough to go in a link, as in "32-28-9-20-16".
import ./tower { Tower }

pub fn write(built: Tower) -> Text { built.balls.map(turns => "{turns}").join("-") }

// Reads a finished snowman.
pub fn parse(text: Str) -> Tower? {
  claim if result is some(found) { found.is_finished() }

  built = try parse_any_height(text)
  if built.is_finished() { built } else { none }
}

// Refuses any snowman that couldn't have been built by playing.
pub fn parse_any_height(text: Str) -> Tower? {
  var built = Tower(:packed)
  for part in text.split('-') {
    turns = try part.to_int()
    if built.is_finished() { return none }
    if not tower.fewest_turns <= turns <= tower.turns_of_snow(built.balls.size) { return none }
    built = built.topped_with(turns)
  }

  built
}
