// A game in progress. Sound has to be sent before it's heard, so beats are planned a little ahead,
// and are kept until they have gone past the ear.
import ./beat { Beat, Prompt }
import ./judge { Judge, Ruling }

// A beat is planned this long before the speaker needs it.
const lookahead = 200

// After an interruption, the first beat is given this long to be synthesized.
const head_start = 120

// A beat is kept this long after it ends, while its notes drift away in the picture.
const memory = 2000

pub type Game { beats: List<Beat>, pub readonly judge: Judge, prompt: Prompt }
  claim @beats.size > 0
  claim every crunch in @judge.crunches { crunch <= @beats[@beats.size - 1].at }

pub fn Game.new(take first: Beat) -> Game {
  Game { beats: [first], judge: Judge(), prompt: :start }
}

// The beat that's sounding at this time.
pub fn Game.beat_at(self, heard: Int) -> Beat {
  @beats.last_where(planned => planned.at <= heard) else @beats[0]
}

pub fn Game.recent_beats(self) -> [Beat] { @beats }

pub fn Game.last_planned(self) -> read Beat { @beats[@beats.size - 1] }

// Whether a ball has been asked for, even if its count can't be heard yet.
pub fn Game.is_starting(self) -> Bool { @prompt == :start or @last_planned().act is :count(_) }

// Moves the game on, and returns the next beat if it's time to send it. The ear has reached
// `heard`, and it's too late to send a sound for any time before `made`.
pub fn Game.advance(edit self, heard: Int, made: Int) -> Beat? {
  // Even if the page has stalled, no beat is planned for a time at which it couldn't be heard.
  claim if result is some(planned) { planned.at >= made }

  // If it hasn't stalled, each beat begins exactly as the one before it ends.
  spec due = old @last_planned().ends_at()
  claim if result is some(planned) and due >= made { planned.at == due }

  has_stalled = @last_planned().ends_at() < made
  if has_stalled { @interrupt() }
  @judge.pass_time(heard)
  if @beats.size > 1 and @beats[1].at <= heard - memory { @beats.remove(0) }
  if @last_planned().ends_at() > made + lookahead { return none }

  var next = @last_planned().next(@prompt, @judge.form)
  if has_stalled { next.put_off_until(made + head_start) }
  if next.act == :roll { @judge.listen_for(next.at) }
  if next.act == :count(1) and next.turns == 0 { @judge.start_ball() }
  @prompt = :carry_on
  @beats.push(next)
  next
}

// A press starts the next ball if the game is waiting for that, and otherwise it's judged.
pub fn Game.press(edit self, heard: Int) -> Ruling? {
  claim (old @judge).is_fair(heard, result)
  claim @judge.form == (old @judge).form_after_press(heard, result)

  // A press on the beat is never refused, and no crunch is judged twice or closed before its time.
  claim every crunch in old @judge.crunches {
    if -130 <= heard - crunch <= 130 { result == Ruling { crunch_at: crunch, verdict: :hit } }
  }

  claim @judge.keeps_crunches_from(old @judge, heard + 351)

  if @beat_at(heard).act == :wait and @last_planned().act == :wait { @prompt = :start }
  @judge.press(heard)
}

// An interruption costs the player nothing, and a rolling ball is counted in again after it.
pub fn Game.interrupt(edit self) {
  claim identical(@judge.form, old @judge.form)

  @judge.forgive()
  if @prompt != :start { @prompt = :count_again }
}
