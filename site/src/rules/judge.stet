// Judges presses against the crunches. Its times are those at which things reach the player's ear.
import ./snow { Snow }

// A press that's beyond the snow's leeway, but within these, belongs to a crunch and fumbles it.
const early_reach = 350
pub const late_reach = 260

// Out of reach, a press is still called late until this long after its crunch. From then on it
// could as well be early for the next.
const late_limit = 350

const fumbles_for_help = 2
const fumbles_to_lose = 5
const hits_to_recover = 3

pub type Verdict = hit | early | late | missed
pub type Fumble = Verdict where it != :hit

// `offset` is how long after the crunch the press came. It's none if they're too far apart.
pub fn verdict_on(snow: Snow, offset: Int) -> Verdict? {
  claim (result == some(Verdict.hit)) == (-snow.leeway <= offset <= snow.leeway)
  claim (result is none) == (offset < -350 or offset > 260)
  claim if result == some(Verdict.early) { offset < 0 }
  claim if result == some(Verdict.late) { offset > 0 }

  if offset < -early_reach or offset > late_reach { return none }
  if offset < -snow.leeway { :early } else if offset > snow.leeway { :late } else { :hit }
}

// How the player is doing. `fumbles` counts this ball's since the player last recovered, and
// `streak` the hits in a row. Each stops counting where more would make no difference.
pub type Form {
  pub readonly fumbles: Int = 0,
  pub readonly streak: Int = 0,
  pub readonly needs_help: Bool = false,
}
  claim 0 <= @fumbles <= fumbles_to_lose and 0 <= @streak <= hits_to_recover
  // Nobody who keeps fumbling is left alone, and nobody who has recovered is nagged.
  claim if @fumbles >= 2 { @needs_help }
  claim if @streak >= 3 { not @needs_help and @fumbles == 0 }

pub fn Form.has_lost_the_beat(self) -> Bool {
  claim result == (@fumbles >= 5)
  claim if result { @needs_help }

  @fumbles == fumbles_to_lose
}

pub fn Form.after(self, verdict: Verdict) -> Form {
  claim result.streak == if verdict == :hit { min(@streak + 1, 3) } else { 0 }
  claim result.needs_help == if @needs_help { result.streak < 3 } else { result.fumbles >= 2 }
  claim if verdict != :hit { result.fumbles == min(@fumbles + 1, 5) }

  // Only the third hit in a row wipes out the fumbles.
  claim if verdict == :hit {
    result.fumbles == if @streak >= 2 { 0 } else { @fumbles }
  }

  if verdict == :hit {
    streak = min(@streak + 1, hits_to_recover)
    if streak == hits_to_recover { Form { streak } } else { Form { ..self, streak } }
  } else {
    fumbles = min(@fumbles + 1, fumbles_to_lose)
    Form { fumbles, needs_help: @needs_help or fumbles >= fumbles_for_help }
  }
}

// A slow page may plan a beat only once the next verdict is in too. By then, help that has just
// started or ended still has, and a beat that has just been lost still is.
pub proof fn outlasts_the_next_verdict(before: Form, verdict: Verdict, next: Verdict) {
  spec now = before.after(verdict)
  spec later = now.after(next)
  claim if now.needs_help != before.needs_help { later.needs_help == now.needs_help }
  claim if now.has_lost_the_beat() and not before.has_lost_the_beat() { later.has_lost_the_beat() }
}

// The rule about losing a ball, told from its verdicts alone.
spec fn ends_in_hits(verdicts: [Verdict], count: Int) -> Bool {
  verdicts.size >= count and every i in verdicts.size - count..verdicts.size { verdicts[i] == :hit }
}

spec fn fumbles_since_recovery(verdicts: [Verdict]) -> Int {
  if verdicts.is_empty() or ends_in_hits(verdicts, 3) { return 0 }
  earlier = fumbles_since_recovery(verdicts[..verdicts.size - 1])
  if ends_in_hits(verdicts, 1) { earlier } else { earlier + 1 }
}

spec fn Form.after_all(self, verdicts: [Verdict]) -> Form {
  latest = verdicts.last() else return self
  @after_all(verdicts[..verdicts.size - 1]).after(latest)
}

// However a ball goes, its beat is lost exactly when there have been five fumbles since the last
// three hits in a row.
pub proof fn is_lost_at_five_fumbles(start: Form, verdicts: [Verdict]) {
  require start.fumbles == 0

  spec form = start.after_all(verdicts)
  claim form.has_lost_the_beat() == (fumbles_since_recovery(verdicts) >= 5)
  claim form.fumbles == min(fumbles_since_recovery(verdicts), 5)
  claim every count in 1..=3 {
    if ends_in_hits(verdicts, count) { form.streak >= count }
  }

  claim if form.fumbles > 0 { ends_in_hits(verdicts, form.streak) }

  if verdicts.size > 0 {
    is_lost_at_five_fumbles(start, verdicts[..verdicts.size - 1])
  }
}

pub data Ruling { crunch_at: Int, verdict: Verdict }

// `crunches` are those that still await a verdict, oldest first. `stray_press` is the latest press
// that belonged to none of them. `latest` and `latest_fumble` are what the player has been told.
// A crunch that goes out of reach is a fumble at once, but is `in_doubt` until it's known whether
// that was late or missed.
pub type Judge {
  pub readonly snow: Snow,
  pub readonly crunches: List<Int> = [],
  pub readonly stray_press: Int? = none,
  pub readonly form: Form = Form {},
  pub readonly in_doubt: Int? = none,
  pub readonly latest: Ruling? = none,
  pub readonly latest_fumble: Fumble? = none,
}
  // Crunches are so far apart that no press is in reach of two.
  claim every later in 0..@crunches.size {
    every earlier in 0..later { @crunches[later] - @crunches[earlier] >= 700 }
  }
  // No press is passed over by a crunch that it's in reach of.
  claim if @stray_press is some(at) {
    every crunch in @crunches { at - crunch < -350 }
  }
  claim if @in_doubt is some(doubted) {
    every crunch in @crunches { crunch - doubted >= 700 }
  }
  claim if @in_doubt is some(doubted) and @stray_press is some(at) { at < doubted }
  // He always has advice to give when he helps.
  claim if @form.needs_help { @latest_fumble is not none }
  claim if @form.fumbles > 0 { @latest_fumble is not none or @in_doubt is not none }

// The form once each crunch that's out of reach by `now` has been counted as missed.
pub spec fn Judge.form_by(self, now: Int) -> Form {
  @form.after_misses(@crunches.count(crunch => now - crunch > 260))
}

spec fn Form.after_misses(self, count: Int) -> Form {
  if count <= 0 { self } else { @after_misses(count - 1).after(:missed) }
}

// The crunch that's in reach of a press gets the verdict on it, and no other crunch does.
pub spec fn Judge.is_fair(self, at: Int, outcome: Ruling?) -> Bool {
  ruling = outcome else return every crunch in @crunches { not -350 <= at - crunch <= 260 }
  offset = at - ruling.crunch_at
  @crunches.has(ruling.crunch_at) and match ruling.verdict {
    :early => -350 <= offset < -@snow.leeway
    :hit => -@snow.leeway <= offset <= @snow.leeway
    :late => @snow.leeway < offset <= 260
    :missed => false
  }
}

// A press adds its own verdict to the form, once, after any crunches that had gone by.
pub spec fn Judge.form_after_press(self, at: Int, outcome: Ruling?) -> Form {
  if outcome is some(ruling) { @form_by(at).after(ruling.verdict) } else { @form_by(at) }
}

// Whether some crunch has had no press for 350 ms by `time`, and has yet to be called missed.
pub spec fn Judge.has_miss_by(self, time: Int) -> Bool {
  (@in_doubt is some(doubted) and time - doubted >= 350)
    or any crunch in @crunches { time - crunch >= 350 }
}

// Since `earlier`, the page has called no crunch missed that was under 350 ms old at `time`.
pub spec fn Judge.has_waited_until(self, earlier: Judge, time: Int) -> Bool {
  told = @latest else return true
  @latest == earlier.latest or told.verdict != :missed or time - told.crunch_at >= 350
}

// A press that's under 350 ms after its crunch is late at worst. Any before that crunch were
// missed.
pub spec fn Judge.fumble_after_press(self, at: Int, outcome: Ruling?) -> Verdict? {
  if outcome is some(ruling) and ruling.verdict != :hit { return ruling.verdict }
  if @in_doubt is some(doubted) and 0 <= at - doubted < 350 { return :late }
  if any crunch in @crunches { 260 < at - crunch < 350 } { return :late }
  if @has_miss_by(at) { :missed } else { @latest_fumble }
}

// The page and the neighbor both say that this crunch was late, and it can get no other word.
pub spec fn Judge.has_called_late(self, crunch_at: Int) -> Bool {
  @latest == Ruling { crunch_at, verdict: :late }
    and @latest_fumble == :late
    and @in_doubt is none
    and not @crunches.has(crunch_at)
}

// The last of the crunches that have gone since `earlier` is in doubt, and none before it is.
spec fn Judge.has_put_in_doubt(self, earlier: Judge) -> Bool {
  gone = earlier.crunches.size - @crunches.size
  is_told_the_same = @latest == earlier.latest and @latest_fumble == earlier.latest_fumble
  if gone <= 0 { return @in_doubt == earlier.in_doubt and is_told_the_same }
  newest = earlier.crunches[gone - 1]
  before = if gone > 1 { some(earlier.crunches[gone - 2]) } else { earlier.in_doubt }
  @in_doubt == newest
    and if before is some(crunch_at) {
      @latest == Ruling { crunch_at, verdict: :missed } and @latest_fumble == :missed
    } else {
      is_told_the_same
    }
}

// Of the crunches that `earlier` had open, just those at `time` or later are open still.
pub spec fn Judge.keeps_crunches_from(self, earlier: Judge, time: Int) -> Bool {
  gone = earlier.crunches.size - @crunches.size
  gone >= 0
    and @crunches == earlier.crunches[gone..]
    and every i, crunch in earlier.crunches { (i < gone) == (crunch < time) }
}

// A new crunch awaits its verdict, unless the stray press was already within its reach.
pub spec fn Judge.has_taken_on(self, crunch_at: Int, stray_press: Int?, earlier: Form) -> Bool {
  if stray_press is some(at) and at - crunch_at >= -350 {
    ruling = @latest else return false
    @crunches.is_empty()
      and ruling.crunch_at == crunch_at
      and (ruling.verdict == :hit) == (-@snow.leeway <= at - crunch_at <= @snow.leeway)
      and @form == earlier.after(ruling.verdict)
  } else {
    @crunches.has(crunch_at) and @form == earlier
  }
}

pub fn Judge.new(snow: Snow) -> Judge { Judge { snow } }

// A judge with nothing to listen for yet, who remembers how the player was doing. By the time that
// a ball can come off, no late press is still to come.
pub fn Judge.afresh(self, snow: Snow) -> Judge {
  Judge {
    snow,
    form: @form,
    latest_fumble: if @in_doubt is none { @latest_fumble } else { :missed },
  }
}

pub fn Judge.listen_for(edit self, crunch_at: Int) {
  proved require every crunch in @crunches { crunch_at - crunch >= 700 }
  proved require if @in_doubt is some(doubted) { crunch_at - doubted >= 700 }
  claim @has_taken_on(crunch_at, old @stray_press, old @form)
  claim @crunches == old @crunches + [crunch_at] or @crunches == old @crunches

  prove if @stray_press is some(at) and @crunches.size > 0 { at < @crunches[0] < crunch_at - 350 }
  @crunches.push(crunch_at)

  // A very early press may come before its crunch has been planned.
  if @stray_press.take() is some(at) { _ = @press(at) }
}

// Drops the crunches that are still open, which the player had no fair chance at.
pub fn Judge.forgive(edit self) {
  claim identical(@form, old @form)
  claim @crunches.is_empty()

  @crunches.clear()
}

// A new ball starts with no fumbles, but the neighbor goes on helping until the player recovers.
pub fn Judge.start_ball(edit self) {
  claim @form.fumbles == 0
  claim @form.needs_help == old @form.needs_help and @form.streak == old @form.streak
  claim @latest_fumble == old @latest_fumble

  @form = Form { ..@form, fumbles: 0 }
  @latest = none
}

// Counts each crunch that has gone by without a press.
pub fn Judge.pass_time(edit self, now: Int) {
  claim @keeps_crunches_from(old self, now - 260)
  claim @form == old @form_by(now)
  claim @stray_press == old @stray_press

  // The newest of them is left in doubt, and any before it are called missed.
  claim @has_put_in_doubt(old self)

  while @crunches.first() is some(crunch_at) and now - crunch_at > late_reach {
    @settle(:missed)
    @in_doubt = @crunches.remove(0)
    @form = @form.after(:missed)
  }
}

// Every press that was made before `time` has been handed over.
pub fn Judge.rule_out_presses(edit self, time: Int) {
  if @in_doubt is some(doubted) and time - doubted >= late_limit { @settle(:missed) }
}

// A press that comes after the crunch that's in doubt shows what kind of fumble that was.
pub fn Judge.note_press(edit self, at: Int) {
  @rule_out_presses(at)
  if @in_doubt is some(doubted) and at >= doubted { @settle(:late) }
}

fn Judge.settle(edit self, fumble: Fumble) {
  @tell(Ruling { crunch_at: @in_doubt else return, verdict: fumble })
  @in_doubt = none
}

// Only the first press near a crunch counts, so drumming on the key gets nowhere.
pub fn Judge.press(edit self, at: Int) -> Ruling? {
  claim (old self).is_fair(at, result)
  claim @form == (old self).form_after_press(at, result)
  claim @latest_fumble == (old self).fumble_after_press(at, result)
  claim @keeps_crunches_from(old self, at + 351)
  claim if result is none { @stray_press == at } else { @latest == result }

  @pass_time(at)
  @note_press(at)
  if @crunches.first() is some(crunch_at) and verdict_on(@snow, at - crunch_at) is some(verdict) {
    @tell(Ruling { crunch_at: @crunches.remove(0), verdict })
    @form = @form.after(verdict)
    return @latest
  }

  @stray_press = at
  none
}

fn Judge.tell(edit self, ruling: Ruling) {
  @latest = ruling
  if ruling.verdict != :hit { @latest_fumble = ruling.verdict }
}
