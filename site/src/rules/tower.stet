// The two snowmen. The neighbor's follows from yours, so only yours is kept.
import ./pace { Turns }
import ./snow { Snow }

pub const levels = 5
pub const fewest_turns = 5
pub const gutter_height = 275

pub type Level = Int where 0 <= it < levels
pub type Side = you | neighbor

// Each ball leaves less snow for the next, so a snowman that's rolled without a fault tapers.
pub fn turns_of_snow(level: Level) -> Turns { pace.most_turns - 4 * level }

// How many turns this side's ball gets, when yours gets `yours`.
pub fn Side.turns(self, yours: Turns) -> Int {
  if self == :you { yours } else { yours + 1 }
}

pub fn Side.diameter(self, yours: Turns) -> Int { 42 + 3 * @turns(yours) }

// The neighbor's ball is always the larger, but never by as much as a tenth.
pub proof fn neighbor_is_slightly_better(yours: Turns) {
  claim Side.neighbor.turns(yours) == Side.you.turns(yours) + 1
  claim Side.neighbor.diameter(yours) > Side.you.diameter(yours)
  claim Side.neighbor.diameter(yours) * 10 < Side.you.diameter(yours) * 11
}

// One of your balls, together with the neighbor's answer to it.
pub data Pair { level: Level, turns: Turns, is_past_gutters: Bool }

pub fn Pair.is_heads(self) -> Bool { @level == levels - 1 }

// The snow that it's all rolled in, and the turns that each finished ball made, from the ground up.
pub type Tower { pub readonly snow: Snow, pub readonly balls: List<Turns> }
  claim @balls.size <= levels
  claim every turns in @balls { turns >= fewest_turns }

pub fn Tower.new(snow: Snow) -> Tower { Tower { snow, balls: [] } }

pub fn Tower.is_finished(self) -> Bool { @balls.size == levels }

pub fn Tower.newest(self) -> Turns { @balls[@balls.size - 1] }

pub fn Tower.topped_with(self, turns: Turns) -> Tower {
  require not @is_finished() and turns >= fewest_turns
  claim result.balls == @balls + [turns] and result.snow == @snow

  Tower { snow: @snow, balls: copy @balls + [turns] }
}

pub fn Tower.without_newest(self) -> Tower {
  require not @balls.is_empty()
  claim result.balls + [@newest()] == @balls and result.snow == @snow

  Tower { snow: @snow, balls: @balls[..@balls.size - 1] }
}

// A ball that has come off leaves no trace.
pub proof fn forgets_the_old_ball(built: Tower, turns: Turns) {
  require not built.is_finished() and turns >= fewest_turns
  claim built.topped_with(turns).without_newest() == built
}

// The height of one side's lowest `count` balls.
pub fn Tower.height(self, side: Side, count: Size) -> Int {
  require count <= @balls.size

  @balls[..count].sum(turns => side.diameter(turns))
}

pub fn Tower.pair(self, level: Level) -> Pair {
  require level < @balls.size
  claim result.level == level and result.turns == @balls[level]
  claim result.is_past_gutters == (@height(:you, level + 1) > gutter_height)
  claim if result.is_heads() { result.is_past_gutters }

  Pair { level, turns: @balls[level], is_past_gutters: @height(:you, level + 1) > gutter_height }
}

pub fn Tower.pairs(self) -> List<Pair> {
  claim result.size == @balls.size and every level, pair in result { pair == @pair(level) }

  List.filled_by(@balls.size, level => @pair(level))
}

// However badly the game goes, both snowmen end up taller than the gutters.
pub proof fn finishes_past_gutters(tower: Tower, side: Side) {
  require tower.is_finished()
  claim tower.height(side, levels) > gutter_height
}
