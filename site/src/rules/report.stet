// What the player is told about each crunch. If one gets no press, its word has to wait.
import ./verdict { Fumble, Ruling }

// Out of reach, a press is still called late until this long after its crunch. From then on it
// could as well be early for the next.
const late_limit = 350

// The page shows `latest`, and the neighbor's advice goes by `latest_fumble`. A crunch is
// `in_doubt` from when it goes out of reach with no press, until it's called late or missed.
pub type Report {
  pub readonly latest: Ruling? = none,
  pub readonly latest_fumble: Fumble? = none,
  pub readonly in_doubt: Int? = none,
}

pub fn Report.new() -> Report { Report {} }

pub fn Report.tell(edit self, ruling: Ruling) {
  @latest = ruling
  if ruling.verdict != :hit { @latest_fumble = ruling.verdict }
}

// If an earlier crunch is still in doubt, its time for a late press is long past.
pub fn Report.put_in_doubt(edit self, crunch_at: Int) {
  @end_doubt(:missed)
  @in_doubt = crunch_at
}

// The first press after the crunch shows which kind of fumble it was.
pub fn Report.note_press(edit self, at: Int) {
  doubted = @in_doubt else return
  if at >= doubted {
    @end_doubt(if at - doubted < late_limit { :late } else { :missed })
  }
}

// No press that was made before `time` is still to come.
pub fn Report.note_quiet_until(edit self, time: Int) {
  if @in_doubt is some(doubted) and time - doubted >= late_limit { @end_doubt(:missed) }
}

fn Report.end_doubt(edit self, fumble: Fumble) {
  if @in_doubt.take() is some(crunch_at) { @tell(Ruling { crunch_at, verdict: fumble }) }
}

// The page's word goes, but the neighbor's advice stays.
pub fn Report.start_ball(edit self) { @latest = none }

// Only his advice outlasts a ball that's taken off. By then, no late press is still to come.
pub fn Report.afresh(self) -> Report {
  Report { latest_fumble: if @in_doubt is none { @latest_fumble } else { :missed } }
}
