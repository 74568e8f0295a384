// What a press earns, by how far it is from its crunch.
import ./snow { Snow }

// A press that's beyond the snow's leeway, but within these, belongs to a crunch and fumbles it.
const early_reach = 350
pub const late_reach = 260

pub type Verdict = hit | early | late | missed
pub type Fumble = Verdict where it != :hit
pub data Ruling { crunch_at: Int, verdict: Verdict }

// `offset` is how long after the crunch the press came. It's none if they're too far apart.
pub fn verdict_on(snow: Snow, offset: Int) -> Verdict? {
  claim (result == some(Verdict.hit)) == (-snow.leeway <= offset <= snow.leeway)
  claim (result is none) == (offset < -350 or offset > 260)
  claim if result == some(Verdict.early) { offset < 0 }
  claim if result == some(Verdict.late) { offset > 0 }

  if offset < -early_reach or offset > late_reach { return none }
  if offset < -snow.leeway { :early } else if offset > snow.leeway { :late } else { :hit }
}
