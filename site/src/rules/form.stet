// How the player is doing, which decides when the neighbor helps and when a ball is lost.
import ./verdict { Verdict }

const fumbles_for_help = 2
const fumbles_to_lose = 5
const hits_to_recover = 3

// `fumbles` counts this ball's since the player last recovered, and `streak` the hits in a row.
// Each stops counting where more would make no difference.
pub type Form {
  pub readonly fumbles: Int = 0,
  pub readonly streak: Int = 0,
  pub readonly needs_help: Bool = false,
}
  claim 0 <= @fumbles <= fumbles_to_lose and 0 <= @streak <= hits_to_recover
  // Nobody who keeps fumbling is left alone, and nobody who has recovered is nagged.
  claim if @fumbles >= 2 { @needs_help }
  claim if @streak >= 3 { not @needs_help and @fumbles == 0 }

pub fn Form.new() -> Form { Form {} }

pub fn Form.has_lost_the_beat(self) -> Bool {
  claim result == (@fumbles >= 5)
  claim if result { @needs_help }

  @fumbles == fumbles_to_lose
}

pub fn Form.after(self, verdict: Verdict) -> Form {
  claim result.streak == if verdict == :hit { min(@streak + 1, 3) } else { 0 }
  claim result.needs_help == if @needs_help { result.streak < 3 } else { result.fumbles >= 2 }
  claim if verdict != :hit { result.fumbles == min(@fumbles + 1, 5) }

  // Only the third hit in a row wipes out the fumbles.
  claim if verdict == :hit {
    result.fumbles == if @streak >= 2 { 0 } else { @fumbles }
  }

  if verdict != :hit { return @after_fumble() }
  streak = min(@streak + 1, hits_to_recover)
  if streak == hits_to_recover { Form { streak } } else { Form { ..self, streak } }
}

// Every kind of fumble costs the same, so one can be charged before its kind is known.
pub fn Form.after_fumble(self) -> Form {
  fumbles = min(@fumbles + 1, fumbles_to_lose)
  Form { fumbles, needs_help: @needs_help or fumbles >= fumbles_for_help }
}

// A new ball starts with no fumbles, but the neighbor goes on helping until the player recovers.
pub fn Form.for_new_ball(self) -> Form { Form { ..self, fumbles: 0 } }

pub spec fn Form.after_fumbles(self, count: Int) -> Form {
  if count <= 0 { self } else { @after_fumbles(count - 1).after(:missed) }
}

// A slow page may plan a beat only once the next verdict is in too. By then, help that has just
// started or ended still has, and a beat that has just been lost still is.
pub proof fn outlasts_the_next_verdict(before: Form, verdict: Verdict, next: Verdict) {
  spec now = before.after(verdict)
  spec later = now.after(next)
  claim if now.needs_help != before.needs_help { later.needs_help == now.needs_help }
  claim if now.has_lost_the_beat() and not before.has_lost_the_beat() { later.has_lost_the_beat() }
}

// The rule about losing a ball, told from its verdicts alone.
spec fn ends_in_hits(verdicts: [Verdict], count: Int) -> Bool {
  verdicts.size >= count and every i in verdicts.size - count..verdicts.size { verdicts[i] == :hit }
}

spec fn fumbles_since_recovery(verdicts: [Verdict]) -> Int {
  if verdicts.is_empty() or ends_in_hits(verdicts, 3) { return 0 }
  earlier = fumbles_since_recovery(verdicts[..verdicts.size - 1])
  if ends_in_hits(verdicts, 1) { earlier } else { earlier + 1 }
}

spec fn Form.after_all(self, verdicts: [Verdict]) -> Form {
  latest = verdicts.last() else return self
  @after_all(verdicts[..verdicts.size - 1]).after(latest)
}

// However a ball goes, its beat is lost exactly when there have been five fumbles since the last
// three hits in a row.
pub proof fn is_lost_at_five_fumbles(start: Form, verdicts: [Verdict]) {
  require start.fumbles == 0

  spec form = start.after_all(verdicts)
  claim form.has_lost_the_beat() == (fumbles_since_recovery(verdicts) >= 5)
  claim form.fumbles == min(fumbles_since_recovery(verdicts), 5)
  claim every count in 1..=3 {
    if ends_in_hits(verdicts, count) { form.streak >= count }
  }

  claim if form.fumbles > 0 { ends_in_hits(verdicts, form.streak) }

  if verdicts.size > 0 {
    is_lost_at_five_fumbles(start, verdicts[..verdicts.size - 1])
  }
}
