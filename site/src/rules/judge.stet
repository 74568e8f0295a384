// Judges presses against the crunches. Its times are those at which things reach the player's ear.
//
// A crunch is open from when it's planned, by `listen_for`, until one of three things closes it.
// 1. `press`: the first press in its reach is a hit, or is early or late. That goes into the form
//    and the report together.
// 2. `charge_unpressed`: it goes out of reach with no press. The form has its fumble at once, but
//    the report is in doubt. A press soon afterward makes it late, and `note_quiet_until` missed.
// 3. `forgive`: the game is interrupted, and it counts for nothing.
import ./form { Form }
import ./report { Report }
import ./snow { Snow }
import ./verdict { Ruling, Verdict, late_reach, verdict_on }

part judge_specs

// `crunches` are those that are open, oldest first. `unmatched_press` is the latest press that
// belonged to none of them, which is kept since its crunch may be yet to be planned.
pub type Judge {
  pub readonly snow: Snow,
  pub readonly crunches: List<Int> = [],
  pub readonly unmatched_press: Int? = none,
  pub readonly form: Form = Form(),
  pub readonly report: Report = Report(),
}
  // Crunches are so far apart that no press is in reach of two.
  claim every later in 0..@crunches.size {
    every earlier in 0..later { @crunches[later] - @crunches[earlier] >= 700 }
  }
  // No press is passed over by a crunch that it's in reach of.
  claim if @unmatched_press is some(at) {
    every crunch in @crunches { at - crunch < -350 }
  }
  claim if @report.in_doubt is some(doubted) {
    every crunch in @crunches { crunch - doubted >= 700 }
  }
  claim if @report.in_doubt is some(doubted) and @unmatched_press is some(at) { at < doubted }
  // He always has advice to give when he helps.
  claim if @form.needs_help { @report.latest_fumble is not none }
  claim if @form.fumbles > 0 {
    @report.latest_fumble is not none or @report.in_doubt is not none
  }

pub fn Judge.new(snow: Snow) -> Judge { Judge { snow } }

pub fn Judge.listen_for(edit self, crunch_at: Int) {
  proved require every crunch in @crunches { crunch_at - crunch >= 700 }
  proved require if @report.in_doubt is some(doubted) { crunch_at - doubted >= 700 }
  claim @has_taken_on(crunch_at, old @unmatched_press, old @form)
  claim @crunches == old @crunches + [crunch_at] or @crunches == old @crunches

  prove if @unmatched_press is some(at) and @crunches.size > 0 {
    at < @crunches[0] < crunch_at - 350
  }

  @crunches.push(crunch_at)
  if @unmatched_press.take() is some(at) { _ = @press(at) }
}

// Only the first press near a crunch counts, so drumming on the key gets nowhere.
pub fn Judge.press(edit self, at: Int) -> Ruling? {
  claim (old self).is_fair(at, result)
  claim @form == (old self).form_after_press(at, result)
  claim @report.latest_fumble == (old self).fumble_after_press(at, result)
  claim @keeps_crunches_from(old self, at + 351)
  claim if result is none { @unmatched_press == at } else { @report.latest == result }

  @charge_unpressed(at)
  @report.note_press(at)
  if @crunches.first() is some(crunch_at) and verdict_on(@snow, at - crunch_at) is some(verdict) {
    @report.tell(Ruling { crunch_at: @crunches.remove(0), verdict })
    @form = @form.after(verdict)
    return @report.latest
  }

  @unmatched_press = at
  none
}

// Charges a fumble for each crunch that's out of reach by `now`.
pub fn Judge.charge_unpressed(edit self, now: Int) {
  claim @keeps_crunches_from(old self, now - 260)
  claim @form == old @form_by(now)
  claim @unmatched_press == old @unmatched_press

  // The newest of them is left in doubt, and any before it are called missed.
  claim @has_put_in_doubt(old self)

  while @crunches.first() is some(crunch_at) and now - crunch_at > late_reach {
    @report.put_in_doubt(@crunches.remove(0))
    @form = @form.after_fumble()
  }
}

// These two judge nothing, and can only end the report's doubt.
pub fn Judge.note_press(edit self, at: Int) { @report.note_press(at) }
pub fn Judge.note_quiet_until(edit self, time: Int) { @report.note_quiet_until(time) }

// Drops the crunches that are still open, which the player had no fair chance at.
pub fn Judge.forgive(edit self) {
  claim identical(@form, old @form)
  claim @crunches.is_empty()

  @crunches.clear()
}

pub fn Judge.start_ball(edit self) {
  claim @form.fumbles == 0
  claim @form.needs_help == old @form.needs_help and @form.streak == old @form.streak
  claim @report.latest_fumble == old @report.latest_fumble

  @form = @form.for_new_ball()
  @report.start_ball()
}

// A judge with nothing to listen for yet, who remembers how the player was doing.
pub fn Judge.afresh(self, snow: Snow) -> Judge {
  Judge { snow, form: @form, report: @report.afresh() }
}
