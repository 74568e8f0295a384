// A busy page runs its timers before it hands over the presses that were made meanwhile. So
// anything that acts on there having been no press first waits three ticks for one.

// Every timer that keeps such a wait goes at this pace.
pub const tick = 40ms
pub const ticks_to_hand_over = 3

// What was being heard at each of the latest ticks, oldest first.
pub type Ticks { pub readonly heard: [Int; ticks_to_hand_over] }

pub fn Ticks.new(start: Int) -> Ticks { Ticks { heard: [start; ticks_to_hand_over] } }

// What's heard steps back if the speaker's delay grows, and takes the earlier ticks with it.
pub fn Ticks.after(self, heard: Int) -> Ticks {
  claim result.heard[2] == heard
    and every i in 0..2 { result.heard[i] == min(@heard[i + 1], heard) }

  Ticks { heard: [min(@heard[1], heard), min(@heard[2], heard), heard] }
}

// At a new tick, every press that was made before this time has been handed over.
pub fn Ticks.handed_over_until(self, heard: Int) -> Int { min(heard, @heard[0]) }
