// What the neighbor makes of a warm-up: a headphone delay, and a snow to go with it.
import ./snow { Snow }

const most_lag = 400
const lag_step = 10
const steady_presses = 9

// How many milliseconds later sound reaches the ear than the browser reports.
pub type Lag = Int where 0 <= it <= most_lag

// How long after a knock its press came.
pub type Lateness = Int where -250 <= it < 550

pub data Offer { lag: Lag, snow: Snow }

// How near the delay the latenesses have to be for him to suggest this snow.
pub table spread(snow: Snow) -> Int {
  :wet    => 30
  :packed => 60
  :powder => 150
}

spec fn count_near(latenesses: [Lateness], lag: Int, distance: Int) -> Int {
  latenesses.count(late => (late - lag).abs() <= distance)
}

// If there are two in the middle, this is the lower.
fn middle(latenesses: [Lateness]) -> Lateness {
  require not latenesses.is_empty()
  claim latenesses.has(result)
  claim 2 * latenesses.count(late => late < result) < latenesses.size
  claim 2 * latenesses.count(late => late <= result) >= latenesses.size

  latenesses.sorted()[(latenesses.size - 1) / 2]
}

fn nearest_lag(late: Lateness) -> Lag {
  claim result % 10 == 0
  claim if late < 0 {
    result == 0
  } else if late > 400 {
    result == 400
  } else {
    -5 <= late - result < 5
  }

  ((late + lag_step / 2).floor_div(lag_step) * lag_step).clamp(0, most_lag)
}

fn snow_for(latenesses: [Lateness], lag: Lag) -> Snow? {
  claim result
    == if count_near(latenesses, lag, 30) >= 9 {
      some(Snow.wet)
    } else if count_near(latenesses, lag, 60) >= 9 {
      some(Snow.packed)
    } else if count_near(latenesses, lag, 150) >= 9 {
      some(Snow.powder)
    } else {
      none
    }

  [Snow.wet, :packed, :powder].first_where(
    snow => latenesses.count(late => (late - lag).abs() <= spread(snow)) >= steady_presses
  )
}

// It's none if he couldn't tell.
pub fn offer_for(latenesses: [Lateness]) -> Offer? {
  claim if latenesses.is_empty() {
    result is none
  } else {
    lag = nearest_lag(middle(latenesses))
    result == snow_for(latenesses, lag).map(snow => Offer { lag, snow })
  }

  // He never offers settings with which fewer than nine of those presses would have been hits.
  claim if result is some(found) { count_near(latenesses, found.lag, found.snow.leeway) >= 9 }

  if latenesses.is_empty() { return none }
  lag = nearest_lag(middle(latenesses))
  Offer { lag, snow: try snow_for(latenesses, lag) }
}
