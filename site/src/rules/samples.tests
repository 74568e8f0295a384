// Snowmen and games for the other tests to use.
import ./beat { Beat }
import ./form { Form }
import ./judge { Judge }
import ./pace { Turns }
import ./snow { Snow }
import ./tower { Tower }

pub fn tower_of(balls: [Turns], snow: Snow = :packed) -> Tower {
  var built = Tower(snow)
  for turns in balls { built = built.topped_with(turns) }

  built
}

// The turn at which a generated player would lose each ball, if the snow lasted that long.
pub type Loss = Int where 5 <= it <= 32
pub data Knack { losses: [Loss; 5], snow: Snow }

pub fn Knack.built(self) -> Tower {
  tower_of(
    List.filled_by(5, level => Turns(min(@losses[level], tower.turns_of_snow(level)))),
    snow: @snow,
  )
}

pub fn form_after_misses(count: Int) -> Form {
  var listener = Judge(:packed)
  for turn in 0..count { listener.listen_for(1000 * turn) }

  listener.charge_unpressed(1000 * count)
  listener.form
}

// The beats of a game whose balls stop at these turns, up to the first beat of the lullaby.
pub fn beats_of(balls: [Int], snow: Snow) -> List<Beat> {
  var beats = List<Beat>(), current = Beat(snow)
  while current.act != :lullaby {
    is_over = current.act == :roll and current.turns == balls[current.tower.balls.size]
    current = current.next(:start, form_after_misses(if is_over { 5 } else { 0 }))
    beats.push(current)
  }

  beats
}
