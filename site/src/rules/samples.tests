// Snowmen for the other tests to use.
import ./pace { Turns }
import ./tower { Tower }

pub fn tower_of(balls: [Turns]) -> Tower {
  var built = Tower()
  for turns in balls { built = built.topped_with(turns) }

  built
}

// The turn at which a generated player would lose each ball, if the snow lasted that long.
pub type Loss = Int where 5 <= it <= 32
pub data Knack { losses: [Loss; 5] }

pub fn Knack.built(self) -> Tower {
  tower_of(List.filled_by(5, level => Turns(min(@losses[level], tower.turns_of_snow(level)))))
}
