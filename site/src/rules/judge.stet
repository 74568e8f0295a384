// Judges presses against the crunches. Its times are those at which things reach the player's ear.
import ./form { Form }
import ./snow { Snow }
import ./verdict { Fumble, Ruling, Verdict, late_reach, verdict_on }

part judge_specs

// Out of reach, a press is still called late until this long after its crunch. From then on it
// could as well be early for the next.
const late_limit = 350

// `crunches` are those that still await a verdict, oldest first. `stray_press` is the latest press
// that belonged to none of them. `latest` and `latest_fumble` are what the player has been told.
// A crunch that goes out of reach is a fumble at once, but is `in_doubt` until it's known whether
// that was late or missed.
pub type Judge {
  pub readonly snow: Snow,
  pub readonly crunches: List<Int> = [],
  pub readonly stray_press: Int? = none,
  pub readonly form: Form = Form(),
  pub readonly in_doubt: Int? = none,
  pub readonly latest: Ruling? = none,
  pub readonly latest_fumble: Fumble? = none,
}
  // Crunches are so far apart that no press is in reach of two.
  claim every later in 0..@crunches.size {
    every earlier in 0..later { @crunches[later] - @crunches[earlier] >= 700 }
  }
  // No press is passed over by a crunch that it's in reach of.
  claim if @stray_press is some(at) {
    every crunch in @crunches { at - crunch < -350 }
  }
  claim if @in_doubt is some(doubted) {
    every crunch in @crunches { crunch - doubted >= 700 }
  }
  claim if @in_doubt is some(doubted) and @stray_press is some(at) { at < doubted }
  // He always has advice to give when he helps.
  claim if @form.needs_help { @latest_fumble is not none }
  claim if @form.fumbles > 0 { @latest_fumble is not none or @in_doubt is not none }

pub fn Judge.new(snow: Snow) -> Judge { Judge { snow } }

// A judge with nothing to listen for yet, who remembers how the player was doing. By the time that
// a ball can come off, no late press is still to come.
pub fn Judge.afresh(self, snow: Snow) -> Judge {
  Judge {
    snow,
    form: @form,
    latest_fumble: if @in_doubt is none { @latest_fumble } else { :missed },
  }
}

pub fn Judge.listen_for(edit self, crunch_at: Int) {
  proved require every crunch in @crunches { crunch_at - crunch >= 700 }
  proved require if @in_doubt is some(doubted) { crunch_at - doubted >= 700 }
  claim @has_taken_on(crunch_at, old @stray_press, old @form)
  claim @crunches == old @crunches + [crunch_at] or @crunches == old @crunches

  prove if @stray_press is some(at) and @crunches.size > 0 { at < @crunches[0] < crunch_at - 350 }
  @crunches.push(crunch_at)

  // A very early press may come before its crunch has been planned.
  if @stray_press.take() is some(at) { _ = @press(at) }
}

// Drops the crunches that are still open, which the player had no fair chance at.
pub fn Judge.forgive(edit self) {
  claim identical(@form, old @form)
  claim @crunches.is_empty()

  @crunches.clear()
}

pub fn Judge.start_ball(edit self) {
  claim @form.fumbles == 0
  claim @form.needs_help == old @form.needs_help and @form.streak == old @form.streak
  claim @latest_fumble == old @latest_fumble

  @form = @form.for_new_ball()
  @latest = none
}

// Counts each crunch that has gone by without a press.
pub fn Judge.pass_time(edit self, now: Int) {
  claim @keeps_crunches_from(old self, now - 260)
  claim @form == old @form_by(now)
  claim @stray_press == old @stray_press

  // The newest of them is left in doubt, and any before it are called missed.
  claim @has_put_in_doubt(old self)

  while @crunches.first() is some(crunch_at) and now - crunch_at > late_reach {
    @settle(:missed)
    @in_doubt = @crunches.remove(0)
    @form = @form.after(:missed)
  }
}

// Every press that was made before `time` has been handed over.
pub fn Judge.rule_out_presses(edit self, time: Int) {
  if @in_doubt is some(doubted) and time - doubted >= late_limit { @settle(:missed) }
}

// A press that comes after the crunch that's in doubt shows what kind of fumble that was.
pub fn Judge.note_press(edit self, at: Int) {
  @rule_out_presses(at)
  if @in_doubt is some(doubted) and at >= doubted { @settle(:late) }
}

fn Judge.settle(edit self, fumble: Fumble) {
  @tell(Ruling { crunch_at: @in_doubt else return, verdict: fumble })
  @in_doubt = none
}

// Only the first press near a crunch counts, so drumming on the key gets nowhere.
pub fn Judge.press(edit self, at: Int) -> Ruling? {
  claim (old self).is_fair(at, result)
  claim @form == (old self).form_after_press(at, result)
  claim @latest_fumble == (old self).fumble_after_press(at, result)
  claim @keeps_crunches_from(old self, at + 351)
  claim if result is none { @stray_press == at } else { @latest == result }

  @pass_time(at)
  @note_press(at)
  if @crunches.first() is some(crunch_at) and verdict_on(@snow, at - crunch_at) is some(verdict) {
    @tell(Ruling { crunch_at: @crunches.remove(0), verdict })
    @form = @form.after(verdict)
    return @latest
  }

  @stray_press = at
  none
}

fn Judge.tell(edit self, ruling: Ruling) {
  @latest = ruling
  if ruling.verdict != :hit { @latest_fumble = ruling.verdict }
}
