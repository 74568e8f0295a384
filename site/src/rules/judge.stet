// Judges presses against the crunches. Its times are those at which things reach the player's ear.
import ./snow { Snow }

// A press that's beyond the snow's leeway, but within these, belongs to a crunch and fumbles it.
const early_reach = 350
pub const late_reach = 260

const fumbles_for_help = 2
const fumbles_to_lose = 5
const hits_to_recover = 3

pub type Verdict = hit | early | late | missed
pub type Fumble = Verdict where it != :hit

// `offset` is how long after the crunch the press came. It's none if they're too far apart.
pub fn verdict_on(snow: Snow, offset: Int) -> Verdict? {
  claim (result == some(Verdict.hit)) == (-snow.leeway <= offset <= snow.leeway)
  claim (result is none) == (offset < -350 or offset > 260)
  claim if result == some(Verdict.early) { offset < 0 }
  claim if result == some(Verdict.late) { offset > 0 }

  if offset < -early_reach or offset > late_reach { return none }
  if offset < -snow.leeway { :early } else if offset > snow.leeway { :late } else { :hit }
}

// How the player is doing. `fumbles` counts this ball's since the player last recovered, and
// `streak` the hits in a row. Each stops counting where more would make no difference.
pub type Form {
  pub readonly fumbles: Int = 0,
  pub readonly streak: Int = 0,
  pub readonly needs_help: Bool = false,
  pub readonly latest_fumble: Fumble? = none,
}
  claim 0 <= @fumbles <= fumbles_to_lose and 0 <= @streak <= hits_to_recover
  // Nobody who keeps fumbling is left alone, and nobody who has recovered is nagged.
  claim if @fumbles >= 2 { @needs_help }
  claim if @streak >= 3 { not @needs_help and @fumbles == 0 }
  claim if @needs_help { @latest_fumble is not none }

pub fn Form.has_lost_the_beat(self) -> Bool {
  claim result == (@fumbles >= 5)
  claim if result { @needs_help }

  @fumbles == fumbles_to_lose
}

pub fn Form.after(self, verdict: Verdict) -> Form {
  claim result.streak == if verdict == :hit { min(@streak + 1, 3) } else { 0 }
  claim result.needs_help == if @needs_help { result.streak < 3 } else { result.fumbles >= 2 }
  claim if verdict != :hit { result.fumbles == min(@fumbles + 1, 5) }
  claim result.latest_fumble == if verdict == :hit { @latest_fumble } else { some(verdict) }

  // Only the third hit in a row wipes out the fumbles.
  claim if verdict == :hit {
    result.fumbles == if @streak >= 2 { 0 } else { @fumbles }
  }

  if verdict == :hit {
    streak = min(@streak + 1, hits_to_recover)
    if streak == hits_to_recover {
      Form { streak, latest_fumble: @latest_fumble }
    } else {
      Form { ..self, streak }
    }
  } else {
    fumbles = min(@fumbles + 1, fumbles_to_lose)
    Form { fumbles, needs_help: @needs_help or fumbles >= fumbles_for_help, latest_fumble: verdict }
  }
}

// A slow page may plan a beat only once the next verdict is in too. By then, help that has just
// started or ended still has, and a beat that has just been lost still is.
pub proof fn outlasts_the_next_verdict(before: Form, verdict: Verdict, next: Verdict) {
  spec now = before.after(verdict)
  spec later = now.after(next)
  claim if now.needs_help != before.needs_help { later.needs_help == now.needs_help }
  claim if now.has_lost_the_beat() and not before.has_lost_the_beat() { later.has_lost_the_beat() }
}

// The rule about losing a ball, told from its verdicts alone.
spec fn ends_in_hits(verdicts: [Verdict], count: Int) -> Bool {
  verdicts.size >= count and every i in verdicts.size - count..verdicts.size { verdicts[i] == :hit }
}

spec fn fumbles_since_recovery(verdicts: [Verdict]) -> Int {
  if verdicts.is_empty() or ends_in_hits(verdicts, 3) { return 0 }
  earlier = fumbles_since_recovery(verdicts[..verdicts.size - 1])
  if ends_in_hits(verdicts, 1) { earlier } else { earlier + 1 }
}

spec fn Form.after_all(self, verdicts: [Verdict]) -> Form {
  latest = verdicts.last() else return self
  @after_all(verdicts[..verdicts.size - 1]).after(latest)
}

// However a ball goes, its beat is lost exactly when there have been five fumbles since the last
// three hits in a row.
pub proof fn is_lost_at_five_fumbles(start: Form, verdicts: [Verdict]) {
  require start.fumbles == 0

  spec form = start.after_all(verdicts)
  claim form.has_lost_the_beat() == (fumbles_since_recovery(verdicts) >= 5)
  claim form.fumbles == min(fumbles_since_recovery(verdicts), 5)
  claim every count in 1..=3 {
    if ends_in_hits(verdicts, count) { form.streak >= count }
  }

  claim if form.fumbles > 0 { ends_in_hits(verdicts, form.streak) }

  if verdicts.size > 0 {
    is_lost_at_five_fumbles(start, verdicts[..verdicts.size - 1])
  }
}

pub data Ruling { crunch_at: Int, verdict: Verdict }

// `crunches` are those that still await a verdict, oldest first. `stray_press` is the latest press
// that belonged to none of them.
pub type Judge {
  pub readonly snow: Snow,
  pub readonly crunches: List<Int> = [],
  pub readonly stray_press: Int? = none,
  pub readonly form: Form = Form {},
  pub readonly latest: Ruling? = none,
}
  // Crunches are so far apart that no press is in reach of two.
  claim every later in 0..@crunches.size {
    every earlier in 0..later { @crunches[later] - @crunches[earlier] >= 700 }
  }
  // No press is passed over by a crunch that it's in reach of.
  claim if @stray_press is some(at) {
    every crunch in @crunches { at - crunch < -350 }
  }

// The form once each crunch that's out of reach by `now` has been counted as missed.
pub spec fn Judge.form_by(self, now: Int) -> Form {
  @form.after_misses(@crunches.count(crunch => now - crunch > 260))
}

spec fn Form.after_misses(self, count: Int) -> Form {
  if count <= 0 { self } else { @after_misses(count - 1).after(:missed) }
}

// The crunch that's in reach of a press gets the verdict on it, and no other crunch does.
pub spec fn Judge.is_fair(self, at: Int, outcome: Ruling?) -> Bool {
  ruling = outcome else return every crunch in @crunches { not -350 <= at - crunch <= 260 }
  offset = at - ruling.crunch_at
  @crunches.has(ruling.crunch_at) and match ruling.verdict {
    :early => -350 <= offset < -@snow.leeway
    :hit => -@snow.leeway <= offset <= @snow.leeway
    :late => @snow.leeway < offset <= 260
    :missed => false
  }
}

// A press adds its own verdict to the form, once, after any crunches that had gone by.
pub spec fn Judge.form_after_press(self, at: Int, outcome: Ruling?) -> Form {
  if outcome is some(ruling) { @form_by(at).after(ruling.verdict) } else { @form_by(at) }
}

// Of the crunches that `earlier` had open, just those at `time` or later are open still.
pub spec fn Judge.keeps_crunches_from(self, earlier: Judge, time: Int) -> Bool {
  gone = earlier.crunches.size - @crunches.size
  gone >= 0
    and @crunches == earlier.crunches[gone..]
    and every i, crunch in earlier.crunches { (i < gone) == (crunch < time) }
}

// A new crunch awaits its verdict, unless the stray press was already within its reach.
pub spec fn Judge.has_taken_on(self, crunch_at: Int, stray_press: Int?, earlier: Form) -> Bool {
  if stray_press is some(at) and at - crunch_at >= -350 {
    ruling = @latest else return false
    @crunches.is_empty()
      and ruling.crunch_at == crunch_at
      and (ruling.verdict == :hit) == (-@snow.leeway <= at - crunch_at <= @snow.leeway)
      and @form == earlier.after(ruling.verdict)
  } else {
    @crunches.has(crunch_at) and @form == earlier
  }
}

pub fn Judge.new(snow: Snow) -> Judge { Judge { snow } }

// A judge with nothing to listen for yet, who remembers how the player was doing.
pub fn Judge.afresh(self, snow: Snow) -> Judge { Judge { snow, form: @form } }

pub fn Judge.listen_for(edit self, crunch_at: Int) {
  proved require every crunch in @crunches { crunch_at - crunch >= 700 }
  claim @has_taken_on(crunch_at, old @stray_press, old @form)
  claim @crunches == old @crunches + [crunch_at] or @crunches == old @crunches

  prove if @stray_press is some(at) and @crunches.size > 0 { at < @crunches[0] < crunch_at - 350 }
  @crunches.push(crunch_at)

  // A very early press may come before its crunch has been planned.
  if @stray_press.take() is some(at) { _ = @press(at) }
}

// Drops the crunches that are still open, which the player had no fair chance at.
pub fn Judge.forgive(edit self) {
  claim identical(@form, old @form)
  claim @crunches.is_empty()

  @crunches.clear()
}

// A new ball starts with no fumbles, but the neighbor goes on helping until the player recovers.
pub fn Judge.start_ball(edit self) {
  claim @form.fumbles == 0
  claim @form.needs_help == old @form.needs_help and @form.streak == old @form.streak
  claim @form.latest_fumble == old @form.latest_fumble

  @form = Form { ..@form, fumbles: 0 }
  @latest = none
}

// Counts each crunch that has gone by without a press.
pub fn Judge.pass_time(edit self, now: Int) {
  claim @keeps_crunches_from(old self, now - 260)
  claim @form == old @form_by(now)
  claim @stray_press == old @stray_press

  while @crunches.first() is some(crunch_at) and now - crunch_at > late_reach { @rule(:missed) }
}

// Only the first press near a crunch counts, so drumming on the key gets nowhere.
pub fn Judge.press(edit self, at: Int) -> Ruling? {
  claim (old self).is_fair(at, result)
  claim @form == (old self).form_after_press(at, result)
  claim @keeps_crunches_from(old self, at + 351)
  claim if result is none { @stray_press == at } else { @latest == result }

  @pass_time(at)
  if @crunches.first() is some(crunch_at) and verdict_on(@snow, at - crunch_at) is some(verdict) {
    @rule(verdict)
    return @latest
  }

  @stray_press = at
  none
}

fn Judge.rule(edit self, verdict: Verdict) {
  @latest = Ruling { crunch_at: @crunches.remove(0), verdict }
  @form = @form.after(verdict)
}
