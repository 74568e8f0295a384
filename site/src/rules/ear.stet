// What the player is hearing. Presses and frames are timed by the page's clock and sounds by the
// speaker's, and a sound takes a while to come out, especially through wireless headphones.

// The speaker's clock moves in jerks. A jump of up to `jitter` is smoothed, a `nudge` at a time.
const jitter = 40
const nudge = 2

// At `page_time`, the speaker had made its sound up to `made`, which comes out `delay` later.
pub data Reading { page_time: Int, made: Int, delay: Int }

// `lead` is how far the time that's being heard is ahead of the page's clock.
pub type Ear { lead: Int }

pub fn Ear.new() -> Ear { Ear { lead: 0 } }

pub fn Ear.heard_at(self, page_time: Int) -> Int { page_time + @lead }

pub fn Ear.follow(edit self, reading: Reading) {
  spec coming_out = reading.made - reading.delay
  spec old_error = (old @heard_at(reading.page_time) - coming_out).abs()

  // The estimate is never more than 40 ms from a reading, and each reading draws it closer.
  claim (@heard_at(reading.page_time) - coming_out).abs() <= min(40, max(old_error - 1, 0))

  error = reading.made - reading.delay - @heard_at(reading.page_time)
  @lead += if error.abs() > jitter { error } else { error.clamp(-nudge, nudge) }
}

test "a jerky clock is smoothed, but a change of headphones is followed at once" {
  var listener = Ear()
  listener.follow(Reading { page_time: 9000, made: 1000, delay: 30 })
  expect listener.heard_at(9100) == 1070
  listener.follow(Reading { page_time: 9200, made: 1220, delay: 30 })
  expect listener.heard_at(9200) == 1172
  listener.follow(Reading { page_time: 9300, made: 1300, delay: 250 })
  expect listener.heard_at(9300) == 1050
}
