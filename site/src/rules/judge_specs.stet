// The words that claims use for what a judge should do. They have their own numbers, and none of
// them runs.
part of judge

// The form once each crunch that's out of reach by `now` has been charged its fumble.
pub spec fn Judge.form_by(self, now: Int) -> Form {
  @form.after_fumbles(@crunches.count(crunch => now - crunch > 260))
}

// The crunch that's in reach of a press gets the verdict on it, and no other crunch does.
pub spec fn Judge.is_fair(self, at: Int, outcome: Ruling?) -> Bool {
  ruling = outcome else return every crunch in @crunches { not -350 <= at - crunch <= 260 }
  offset = at - ruling.crunch_at
  @crunches.has(ruling.crunch_at) and match ruling.verdict {
    :early => -350 <= offset < -@snow.leeway
    :hit => -@snow.leeway <= offset <= @snow.leeway
    :late => @snow.leeway < offset <= 260
    :missed => false
  }
}

// A press adds its own verdict to the form, once, after any crunches that had gone by.
pub spec fn Judge.form_after_press(self, at: Int, outcome: Ruling?) -> Form {
  if outcome is some(ruling) { @form_by(at).after(ruling.verdict) } else { @form_by(at) }
}

// Whether some crunch has had no press for 350 ms by `time`, and has yet to be called missed.
pub spec fn Judge.has_miss_by(self, time: Int) -> Bool {
  (@report.in_doubt is some(doubted) and time - doubted >= 350)
    or any crunch in @crunches { time - crunch >= 350 }
}

// Since `earlier`, the page has called no crunch missed that was under 350 ms old at `time`.
pub spec fn Judge.has_waited_until(self, earlier: Judge, time: Int) -> Bool {
  told = @report.latest else return true
  @report.latest == earlier.report.latest or told.verdict != :missed or time - told.crunch_at >= 350
}

// A press that's under 350 ms after its crunch is late at worst. Any before that crunch were
// missed.
pub spec fn Judge.fumble_after_press(self, at: Int, outcome: Ruling?) -> Verdict? {
  if outcome is some(ruling) and ruling.verdict != :hit { return ruling.verdict }
  if @report.in_doubt is some(doubted) and 0 <= at - doubted < 350 { return :late }
  if any crunch in @crunches { 260 < at - crunch < 350 } { return :late }
  if @has_miss_by(at) { :missed } else { @report.latest_fumble }
}

// The page and the neighbor both say that this crunch was late, and it can get no other word.
pub spec fn Judge.has_called_late(self, crunch_at: Int) -> Bool {
  @report.latest == Ruling { crunch_at, verdict: :late }
    and @report.latest_fumble == :late
    and @report.in_doubt is none
    and not @crunches.has(crunch_at)
}

// The last of the crunches that have gone since `earlier` is in doubt, and none before it is.
spec fn Judge.has_put_in_doubt(self, earlier: Judge) -> Bool {
  gone = earlier.crunches.size - @crunches.size
  is_told_the_same = @report.latest == earlier.report.latest
    and @report.latest_fumble == earlier.report.latest_fumble
  if gone <= 0 {
    return @report.in_doubt == earlier.report.in_doubt and is_told_the_same
  }

  newest = earlier.crunches[gone - 1]
  before = if gone > 1 { some(earlier.crunches[gone - 2]) } else { earlier.report.in_doubt }
  @report.in_doubt == newest
    and if before is some(crunch_at) {
      @report.latest == Ruling { crunch_at, verdict: :missed } and @report.latest_fumble == :missed
    } else {
      is_told_the_same
    }
}

// Of the crunches that `earlier` had open, just those at `time` or later are open still.
pub spec fn Judge.keeps_crunches_from(self, earlier: Judge, time: Int) -> Bool {
  gone = earlier.crunches.size - @crunches.size
  gone >= 0
    and @crunches == earlier.crunches[gone..]
    and every i, crunch in earlier.crunches { (i < gone) == (crunch < time) }
}

// A new crunch awaits its verdict, unless the unmatched press was already within its reach.
pub spec fn Judge.has_taken_on(self, crunch_at: Int, unmatched_press: Int?, earlier: Form) -> Bool {
  if unmatched_press is some(at) and at - crunch_at >= -350 {
    ruling = @report.latest else return false
    @crunches.is_empty()
      and ruling.crunch_at == crunch_at
      and (ruling.verdict == :hit) == (-@snow.leeway <= at - crunch_at <= @snow.leeway)
      and @form == earlier.after(ruling.verdict)
  } else {
    @crunches.has(crunch_at) and @form == earlier
  }
}
