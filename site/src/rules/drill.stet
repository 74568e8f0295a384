// The knocks of a warm-up, and the presses that go with them. It knows nothing of the game. Its
// times are those at which the browser says that things reach the ear.
import ./busy_page { Ticks }
import ./offer { Lateness }

pub const knocks = 16
pub const listening_knocks = 4
pub const gap = 800

// A press belongs to a knock from this long before it, until it belongs to the next.
const early_reach = 250

// The answer comes this long after the last knock, so that a leftover press can't accept it.
const thinking_time = 2000

pub type Knock = Int where 0 <= it < knocks

pub type Drill { first_knock: Int, pub readonly presses: List<Int> = [], ticks: Ticks }

pub fn Drill.new(first_knock: Int) -> Drill { Drill { first_knock, ticks: Ticks(first_knock) } }

pub fn Drill.knock_at(self, knock: Knock) -> Int {
  claim result == @first_knock + 800 * knock

  @first_knock + gap * knock
}

pub fn Drill.knocks_left(self, heard: Int) -> Int {
  claim 0 <= result <= 16
  claim every knock in 0..16 { (@knock_at(knock) > heard) == (knock >= 16 - result) }

  (knocks - 1 - (heard - @first_knock).floor_div(gap)).clamp(0, knocks)
}

pub fn Drill.press(edit self, heard: Int) {
  claim identical(self, Drill { ..old self, presses: @presses })
  claim @presses == old @presses + [heard]

  @presses.push(heard)
}

// A knock gives a lateness just when it has exactly one press.
fn Drill.lateness(self, knock: Knock) -> Lateness? {
  spec due = @knock_at(knock)
  claim (result is not none) == (@presses.count(press => -250 <= press - due < 550) == 1)
  claim if result is some(late) { @presses.has(due + late) }

  from = @knock_at(knock) - early_reach
  [only] = @presses.filter(press => from <= press < from + gap) else return none
  only - @knock_at(knock)
}

pub fn Drill.latenesses(self) -> List<Lateness> {
  claim result == range_list(4, 16).filter_map(knock => @lateness(knock))

  var found = List<Lateness>()
  for knock in listening_knocks..knocks {
    if @lateness(knock) is some(late) { found.push(late) }
  }

  found
}

// Returns whether it's time for his answer, which waits for every press in the last knock's reach.
pub fn Drill.tick(edit self, heard: Int) -> Bool {
  spec last = old @first_knock + 15 * 800
  claim result == (heard >= last + 2000 and old @ticks.heard[0] >= last + 550)
  claim @ticks == (old @ticks).after(heard)
  claim identical(self, Drill { ..old self, ticks: @ticks })

  last_knock = @knock_at(knocks - 1)
  has_every_press = @ticks.handed_over_until(heard) - last_knock >= gap - early_reach
  @ticks = @ticks.after(heard)
  has_every_press and heard - last_knock >= thinking_time
}
