// Judges presses against the crunches. Its times are those at which things reach the player's ear.

// A press this close to a crunch is on the beat.
pub const leeway = 130

// A press that's further off, but within these, still belongs to that crunch and fumbles it.
const early_reach = 350
const late_reach = 260

const fumbles_for_help = 2
const fumbles_to_lose = 5
const hits_to_recover = 3

pub type Verdict = hit | early | late | missed

// `offset` is how long after the crunch the press came. It's none if they're too far apart.
pub fn verdict_on(offset: Int) -> Verdict? {
  claim (result == some(Verdict.hit)) == (-130 <= offset <= 130)
  claim if result == some(Verdict.early) { offset < 0 }
  claim if result == some(Verdict.late) { offset > 0 }

  if offset < -early_reach or offset > late_reach { return none }
  if offset < -leeway { :early } else if offset > leeway { :late } else { :hit }
}

// How the player is doing. `fumbles` counts this ball's since the player last recovered, and
// `streak` the hits in a row. Each stops counting where more would make no difference.
pub type Form {
  pub readonly fumbles: Int = 0,
  pub readonly streak: Int = 0,
  pub readonly needs_help: Bool = false,
}
  claim 0 <= @fumbles <= fumbles_to_lose and 0 <= @streak <= hits_to_recover
  // Nobody who keeps fumbling is left alone, and nobody who has recovered is nagged.
  claim if @fumbles >= 2 { @needs_help }
  claim if @streak >= 3 { not @needs_help and @fumbles == 0 }

pub fn Form.has_lost_the_beat(self) -> Bool {
  claim result == (@fumbles >= 5)
  claim if result { @needs_help }

  @fumbles == fumbles_to_lose
}

fn Form.note(edit self, verdict: Verdict) {
  claim @streak == if verdict == :hit { min(old @streak + 1, 3) } else { 0 }
  claim if old @needs_help { @needs_help == (@streak < 3) } else { @needs_help == (@fumbles >= 2) }
  claim if verdict != :hit { @fumbles == min(old @fumbles + 1, 5) }
  claim if verdict == :hit { @fumbles <= old @fumbles }

  if verdict == :hit {
    @streak = min(@streak + 1, hits_to_recover)
    if @streak == hits_to_recover { self = Form { streak: hits_to_recover } }
  } else {
    @streak = 0
    @fumbles = min(@fumbles + 1, fumbles_to_lose)
    if @fumbles >= fumbles_for_help { @needs_help = true }
  }
}

pub data Ruling { crunch_at: Int, verdict: Verdict }

// `crunches` are those that still await a verdict, oldest first. `stray_press` is the latest press
// that belonged to none of them.
pub type Judge {
  crunches: List<Int> = [],
  stray_press: Int? = none,
  pub readonly form: Form = Form {},
  pub readonly latest: Ruling? = none,
}

pub fn Judge.new() -> Judge { Judge {} }

pub fn Judge.listen_for(edit self, crunch_at: Int) {
  @crunches.push(crunch_at)

  // A very early press may come before its crunch has been planned.
  if @stray_press.take() is some(at) { _ = @press(at) }
}

// Drops the crunches that are still open, which the player had no fair chance at.
pub fn Judge.forgive(edit self) {
  claim identical(@form, old @form)

  @crunches.clear()
}

// A new ball starts with no fumbles, but the neighbor goes on helping until the player recovers.
pub fn Judge.start_ball(edit self) {
  claim @form.needs_help == old @form.needs_help

  @form = Form { ..@form, fumbles: 0 }
  @latest = none
}

// Counts each crunch that has gone by without a press.
pub fn Judge.pass_time(edit self, now: Int) {
  while @crunches.first() is some(crunch_at) and now - crunch_at > late_reach { @rule(:missed) }
}

// Only the first press near a crunch counts, so drumming on the key gets nowhere.
pub fn Judge.press(edit self, at: Int) -> Ruling? {
  @pass_time(at)
  if @crunches.first() is some(crunch_at) and verdict_on(at - crunch_at) is some(verdict) {
    @rule(verdict)
    return @latest
  }

  @stray_press = at
  none
}

fn Judge.rule(edit self, verdict: Verdict) {
  @latest = Ruling { crunch_at: @crunches.remove(0), verdict }
  @form.note(verdict)
}
