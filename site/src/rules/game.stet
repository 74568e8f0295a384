// A game in progress. Sound has to be sent before it's heard, so beats are planned a little ahead,
// and are kept until they have gone past the ear.
import ./beat { Beat, Prompt }
import ./busy_page { Ticks }
import ./form { Form }
import ./judge { Judge }
import ./snow { Snow }
import ./verdict { Ruling, late_reach, verdict_on }

part game_ticks

// A beat is planned this long before the speaker needs it.
const lookahead = 200

// After an interruption, the first beat is given this long to be synthesized.
const head_start = 120

// A beat is kept this long after it ends, while its notes drift away in the picture.
const memory = 2000

// A tick is a call of `advance`.
pub type Game { beats: List<Beat>, pub readonly judge: Judge, prompt: Prompt, ticks: Ticks }
  claim @beats.size > 0
  claim every crunch in @judge.crunches {
    last = @beats[@beats.size - 1]
    (crunch == last.at and last.act == :roll) or crunch <= last.at - 700
  }
  claim if @judge.report.in_doubt is some(crunch) { crunch <= @beats[@beats.size - 1].at }
  // No two beats overlap, whatever stalls and pauses there have been.
  claim every later in 0..@beats.size {
    every earlier in 0..later {
      @beats[earlier].at + @beats[earlier].length <= @beats[later].at
    }
  }
  claim if @prompt == :start { not @beats[@beats.size - 1].act.is_followed() }
  // The whole game is rolled and judged in one snow.
  claim every planned in @beats { planned.tower.snow == @judge.snow }

pub fn Game.new(take first: Beat) -> Game {
  require not first.act.is_followed()
  claim result.judge.snow == first.tower.snow

  Game { ticks: Ticks(first.at), judge: Judge(first.tower.snow), beats: [first], prompt: :start }
}

// The beat that's sounding at this time.
pub fn Game.beat_at(self, heard: Int) -> Beat {
  claim every planned in @beats {
    if planned.at <= heard < planned.at + planned.length { result == planned }
  }

  @beats.last_where(planned => planned.at <= heard) else @beats[0]
}

pub fn Game.recent_beats(self) -> [Beat] { @beats }

pub fn Game.last_planned(self) -> read Beat { @beats[@beats.size - 1] }

// Whether a ball has been asked for, even if its count can't be heard yet.
pub fn Game.is_starting(self) -> Bool { @prompt == :start or @last_planned().act is :count(_) }

// Whether a press is off the beat. What's left of an interrupted beat has none to be off.
pub fn Game.is_fumbled_at(self, heard: Int) -> Bool {
  is_counting_again = @prompt == :count_again or @last_planned().act == :count(1)
  not is_counting_again and @beat_at(heard).is_fumbled_at(heard)
}

// When the neighbor knocks, if that's on the beat that's sounding or, as things stand, on the next.
pub fn Game.knock_at(self, heard: Int) -> Int? {
  claim every planned in @beats {
    if planned.is_tapped and planned.at <= heard < planned.at + planned.length {
      result == some(planned.at)
    }
  }

  current = @beat_at(heard)
  if current.is_tapped { return current.at }
  next = @beats.first_where(planned => planned.at > heard)
    else @last_planned().next(@prompt, @judge.form)
  if next.is_tapped { next.at } else { none }
}

// Moves the game on, and returns the next beat if it's time to send it. The ear has reached
// `heard`, and it's too late to send a sound for any time before `made`. The claims here are
// about its timing, and game_ticks.stet has those about the beat, the judging and the words.
pub fn Game.advance(edit self, heard: Int, made: Int) -> Beat? {
  claim @judge.snow == old @judge.snow
  claim @ticks == (old @ticks).after(heard)

  // Even if the page has stalled, no beat is planned for a time at which it couldn't be heard.
  claim if result is some(planned) { planned.at >= made }

  // If it hasn't stalled, each beat begins exactly as the one before it ends.
  spec due = old @last_planned().ends_at()
  claim if result is some(planned) and due >= made { planned.at == due }

  // A beat is planned as soon as the speaker will need it within 200 ms, and is then kept.
  claim (result is none) == (due > made + 200)
  claim @last_planned() == (result else old @last_planned())

  // So a page whose ticks are up to 200 ms apart can't stall, which would forgive its fumbles.
  claim @last_planned().at + @last_planned().length > made + 200

  has_stalled = @last_planned().ends_at() < made
  if has_stalled { @interrupt() }
  @close_unpressed(heard)
  @ticks = @ticks.after(heard)
  if @beats.size > 1 and @beats[1].at <= heard - memory { @beats.remove(0) }
  if @last_planned().ends_at() > made + lookahead { return none }

  var next = @last_planned().next(@prompt, @judge.form)
  if has_stalled { next.put_off_until(made + head_start) }
  if next.act == :roll { @judge.listen_for(next.at) }
  if next.act == :count(1) and next.turns == 0 { @judge.start_ball() }
  @prompt = :carry_on
  @beats.push(next)
  next
}

// A crunch that's out of reach stays open until any press that would hit it has been handed over,
// and isn't called missed until any that would be late has been too.
fn Game.close_unpressed(edit self, heard: Int) {
  handed_over = @ticks.handed_over_until(heard)
  @judge.charge_unpressed(min(heard, handed_over + late_reach - @judge.snow.leeway))
  @judge.note_quiet_until(handed_over)
}

// A press starts the next ball if the game is waiting for that, and otherwise it's judged.
pub fn Game.press(edit self, heard: Int) -> Ruling? {
  claim (old @judge).is_fair(heard, result)
  claim @judge.form == (old @judge).form_after_press(heard, result)

  // A press on the beat is never refused, and no crunch is judged twice or closed before its time.
  claim every crunch in old @judge.crunches {
    if (heard - crunch).abs() <= @judge.snow.leeway {
      result == Ruling { crunch_at: crunch, verdict: :hit }
    }
  }

  claim @judge.keeps_crunches_from(old @judge, heard + 351)

  // Any other first press that's less than 350 ms after its crunch is called late.
  claim every crunch in old @judge.crunches {
    if @judge.snow.leeway < heard - crunch < 350 { @judge.has_called_late(crunch) }
  }

  claim if old @judge.report.in_doubt is some(crunch) and 0 <= heard - crunch < 350 {
    @judge.has_called_late(crunch)
  }

  claim @judge.report.latest_fumble == (old @judge).fumble_after_press(heard, result)
  claim @judge.has_waited_until(old @judge, heard)

  // The first press in reach of a beat that isn't planned yet is kept for it.
  spec kept = old @judge.unmatched_press
  spec has_one = kept is some(at) and -350 <= at - old @last_planned().ends_at() <= 260
  claim @judge.unmatched_press == if result is none and not has_one { some(heard) } else { kept }

  // A press asks for the next ball whenever the game can be heard to be waiting for one.
  claim if @beat_at(heard).act == :wait and @last_planned().act == :wait { @prompt == :start }

  // No press moves a beat, or calls off a count.
  claim @beats == old @beats and @ticks == old @ticks
  claim if @last_planned().act != :wait { @prompt == old @prompt }

  if @beat_at(heard).act == :wait and @last_planned().act == :wait { @prompt = :start }
  if @has_early_press() { none } else { @judge.press(heard) }
}

// A press in a pause, or with no sound, isn't judged. It may still show that a crunch wasn't
// missed.
pub fn Game.note_press(edit self, heard: Int) {
  claim identical(@judge.form, old @judge.form) and @judge.crunches == old @judge.crunches
  claim @judge.has_waited_until(old @judge, heard)
  claim if old @judge.report.in_doubt is some(crunch) and heard >= crunch {
    if heard - crunch < 350 {
      @judge.has_called_late(crunch)
    } else {
      @judge.report.latest_fumble == :missed
    }
  } else {
    @judge == old @judge
  }

  @judge.note_press(heard)
}

// Whether a press is already waiting for the beat that will be planned next.
fn Game.has_early_press(self) -> Bool {
  at = @judge.unmatched_press else return false
  verdict_on(@judge.snow, at - @last_planned().ends_at()) is not none
}

// An interruption costs the player nothing, and a rolling ball is counted in again after it.
pub fn Game.interrupt(edit self) {
  claim identical(@judge.form, old @judge.form)
  claim @judge.report.latest_fumble == old @judge.report.latest_fumble
    and @judge.report.in_doubt == old @judge.report.in_doubt
  claim @judge.crunches.is_empty() and @beats == old @beats
  claim if @last_planned().act.is_followed() { @prompt == :count_again }
  claim (@prompt == :start) == (old @prompt == :start)

  @judge.forgive()
  if @prompt != :start { @prompt = :count_again }
}

// Whether the newest ball may come off, which is while the game can be heard to have stopped for
// the next one, or for good.
pub fn Game.can_roll_again(self, heard: Int) -> Bool {
  spec acts = (@beat_at(heard).act, @last_planned().act)
  spec is_waiting = acts is (:wait, :wait) and @prompt != :start
  claim result
    == ((is_waiting or acts is (:lullaby, :lullaby)) and @last_planned().tower.balls.size > 0)

  last = @last_planned()
  is_at_rest = last.act == :lullaby or (last.act == :wait and not @is_starting())
  is_at_rest and @beat_at(heard).act == last.act and not last.tower.balls.is_empty()
}

// The game that goes on without the newest pair of balls, and has asked for another. A snowman has
// one snow, so the `chosen` one is only for yards that are left empty.
pub fn Game.rolled_again(self, chosen: Snow) -> Game {
  require not @last_planned().tower.balls.is_empty()

  // Just the newest ball comes off, and those beneath keep their sizes and their snow.
  spec before = @last_planned().tower
  spec left = result.last_planned().tower
  claim left.balls + [before.newest()] == before.balls
  claim left.snow == if left.balls.is_empty() { chosen } else { before.snow }

  // No beat has the old ball in it, and only how you were doing tells this game from a link's.
  claim result.beats == [Beat.partway(left)] and result.prompt == :start
  claim result.ticks == Game(Beat.partway(left)).ticks
  claim result.judge.crunches.is_empty() and result.judge.unmatched_press is none
  claim result.judge.report.latest is none and result.judge.form == @judge.form
  claim result.judge.report.in_doubt is none
  claim if @judge.report.in_doubt is none {
    result.judge.report.latest_fumble == @judge.report.latest_fumble
  }

  // Asking twice can't cost a second ball.
  claim every heard: Int { not result.can_roll_again(heard) }

  built = @last_planned().tower
  first = if built.balls.size == 1 { Beat(chosen) } else { Beat.partway(built.without_newest()) }
  Game { ..Game(first), judge: @judge.afresh(first.tower.snow) }
}
