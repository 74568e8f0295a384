// A game in progress. Sound has to be sent before it's heard, so beats are planned a little ahead,
// and are kept until they have gone past the ear.
import ./beat { Beat, Prompt }
import ./form { Form }
import ./judge { Judge }
import ./snow { Snow }
import ./verdict { Ruling, late_reach, verdict_on }

// A beat is planned this long before the speaker needs it.
const lookahead = 200

// After an interruption, the first beat is given this long to be synthesized.
const head_start = 120

// A beat is kept this long after it ends, while its notes drift away in the picture.
const memory = 2000

// A tick is a call of `advance`. `ticks` has what was being heard at the last three, oldest first.
pub type Game { beats: List<Beat>, pub readonly judge: Judge, prompt: Prompt, ticks: [Int; 3] }
  claim @beats.size > 0
  claim every crunch in @judge.crunches {
    last = @beats[@beats.size - 1]
    (crunch == last.at and last.act == :roll) or crunch <= last.at - 700
  }
  claim if @judge.report.in_doubt is some(crunch) { crunch <= @beats[@beats.size - 1].at }
  // No two beats overlap, whatever stalls and pauses there have been.
  claim every later in 0..@beats.size {
    every earlier in 0..later {
      @beats[earlier].at + @beats[earlier].length <= @beats[later].at
    }
  }
  claim if @prompt == :start { not @beats[@beats.size - 1].act.is_followed() }
  // The whole game is rolled and judged in one snow.
  claim every planned in @beats { planned.tower.snow == @judge.snow }

pub fn Game.new(take first: Beat) -> Game {
  require not first.act.is_followed()
  claim result.judge.snow == first.tower.snow

  Game { ticks: [first.at; 3], judge: Judge(first.tower.snow), beats: [first], prompt: :start }
}

// The beat that's sounding at this time.
pub fn Game.beat_at(self, heard: Int) -> Beat {
  claim every planned in @beats {
    if planned.at <= heard < planned.at + planned.length { result == planned }
  }

  @beats.last_where(planned => planned.at <= heard) else @beats[0]
}

pub fn Game.recent_beats(self) -> [Beat] { @beats }

pub fn Game.last_planned(self) -> read Beat { @beats[@beats.size - 1] }

// Whether a ball has been asked for, even if its count can't be heard yet.
pub fn Game.is_starting(self) -> Bool { @prompt == :start or @last_planned().act is :count(_) }

// Whether a press is off the beat. What's left of an interrupted beat has none to be off.
pub fn Game.is_fumbled_at(self, heard: Int) -> Bool {
  is_counting_again = @prompt == :count_again or @last_planned().act == :count(1)
  not is_counting_again and @beat_at(heard).is_fumbled_at(heard)
}

// When the neighbor knocks, if that's on the beat that's sounding or, as things stand, on the next.
pub fn Game.knock_at(self, heard: Int) -> Int? {
  claim every planned in @beats {
    if planned.is_tapped and planned.at <= heard < planned.at + planned.length {
      result == some(planned.at)
    }
  }

  current = @beat_at(heard)
  if current.is_tapped { return current.at }
  next = @beats.first_where(planned => planned.at > heard)
    else @last_planned().next(@prompt, @judge.form)
  if next.is_tapped { next.at } else { none }
}

// The brief's rules for the beat that comes after `last`, for a player in this form.
spec fn follows(planned: Beat, last: Beat, form: Form) -> Bool {
  is_lost = form.fumbles >= 5 and last.turns >= 5
  stops = last.act == :roll and (is_lost or last.turns == 32 - 4 * last.tower.balls.size)
  balls = if last.act == :lift { last.tower.balls + [last.turns] } else { last.tower.balls }
  grows_smoothly = match planned.act {
    :roll =>
      planned.turns == last.turns + 1 and planned.length == last.length + last.tower.snow.slowing
    :count(_) | :lift => planned.turns == last.turns
    else => true
  }

  planned.is_tapped == (form.needs_help and planned.act is :count(_) | :roll)
    and (planned.act == :lift) == stops
    and planned.tower.balls == balls
    and planned.tower.snow == last.tower.snow
    and grows_smoothly
}

// Moves the game on, and returns the next beat if it's time to send it. The ear has reached
// `heard`, and it's too late to send a sound for any time before `made`.
pub fn Game.advance(edit self, heard: Int, made: Int) -> Beat? {
  claim @judge.snow == old @judge.snow

  // Even if the page has stalled, no beat is planned for a time at which it couldn't be heard.
  claim if result is some(planned) { planned.at >= made }

  // If it hasn't stalled, each beat begins exactly as the one before it ends.
  spec due = old @last_planned().ends_at()
  claim if result is some(planned) and due >= made { planned.at == due }

  // A beat is planned as soon as the speaker will need it within 200 ms, and is then kept.
  spec last = old @last_planned()
  claim (result is none) == (due > made + 200)
  claim @last_planned() == (result else last)

  // A crunch has gone by if it's out of reach now, and was too old for a hit three ticks ago.
  spec judged = min(heard, old @ticks[0] + 260 - old @judge.snow.leeway)
  claim @ticks[2] == heard and every i in 0..2 { @ticks[i] == min((old @ticks)[i + 1], heard) }

  // The beat follows from every verdict so far, and from each crunch that has gone by unanswered.
  // After a stall those aren't held against the player.
  spec form = if due < made { old @judge.form } else { (old @judge).form_by(judged) }
  claim if result is some(planned) { follows(planned, last, form) }

  // An interrupted ball is counted in again before its next turn, and no other ball is.
  spec is_interrupted = due < made or old @prompt == :count_again
  claim if result is some(planned) and last.act.is_followed() and planned.act != :lift {
    (planned.act == :count(1)) == is_interrupted
  }

  claim if result is none and last.act.is_followed() { (@prompt == :count_again) == is_interrupted }
  claim if result is not none { @prompt == :carry_on }

  // A ball that has been asked for starts with the next beat, and no other ball does.
  claim if last.act == :wait {
    (@prompt == :start or result?.act == :count(1)) == (old @prompt == :start)
  }

  // The judge listens for each turn's crunch at the time that's sent to the speaker.
  claim if result is some(planned) and planned.act == :roll {
    @judge.has_taken_on(planned.at, old @judge.unmatched_press, form)
  }

  // It listens for nothing else, and drops no crunch that can still be pressed.
  claim every crunch in @judge.crunches {
    (due >= made and (old @judge.crunches).has(crunch) and judged - crunch <= 260)
      or (result is some(planned) and planned.act == :roll and crunch == planned.at)
  }

  claim every crunch in old @judge.crunches {
    if due >= made and judged - crunch <= 260 { @judge.crunches.has(crunch) }
  }

  // No press is made up, and one that's waiting for a turn is kept until that's planned.
  claim @judge.unmatched_press == old @judge.unmatched_press
    or (@judge.unmatched_press is none and result is some(planned) and planned.act == :roll)

  // Apart from verdicts, only the start of a ball changes the form, by clearing its fumbles.
  claim if result is some(planned) and planned.act == :count(1) and planned.turns == 0 {
    @judge.form.fumbles == 0
      and @judge.form.streak == form.streak
      and @judge.form.needs_help == form.needs_help
  } else if result?.act != :roll {
    @judge.form == form
  }

  // Nobody who has pressed is told that they missed. That word waits until the crunch was 350 ms
  // old three ticks ago, or at a press that has come already.
  spec heard_from = max(old @ticks[0], old @judge.unmatched_press else old @ticks[0])
  claim @judge.has_waited_until(old @judge, heard_from)

  // The latest fumble changes only for such a miss, or for a press that was waiting for this turn.
  spec quiet_until = min(heard, old @ticks[0])
  spec is_missed = if due < made {
    old @judge.report.in_doubt is some(doubted) and quiet_until - doubted >= 350
  } else {
    (old @judge).has_miss_by(quiet_until)
  }

  claim if result?.act == :roll
      and @judge.crunches.is_empty()
      and @judge.report.latest?.verdict != :hit {
    @judge.report.latest is some(told) and @judge.report.latest_fumble == told.verdict
  } else if is_missed {
    @judge.report.latest_fumble == :missed
  } else {
    @judge.report.latest_fumble == old @judge.report.latest_fumble
  }

  // With up to 200 ms of delay, and ticks that average up to 55 ms apart, every earlier crunch has
  // its verdict before a beat is planned.
  claim if result is some(planned) and made - heard <= 200 and heard - old @ticks[0] <= 165 {
    every crunch in @judge.crunches { crunch == planned.at }
  }

  // With ticks up to 200 ms apart, only the latest crunch can still lack its verdict, so the beat
  // is one turn behind at most. This allows 40 ms of error in each estimate of what's heard.
  claim if result is some(planned)
      and made - heard <= 200 + 40
      and heard - old @ticks[0] <= 600 + 80 {
    every crunch in @judge.crunches { crunch == planned.at or crunch == last.at }
  }

  // Nor can such a page stall, which would forgive the fumbles that should bring help.
  claim @last_planned().at + @last_planned().length > made + 200

  has_stalled = @last_planned().ends_at() < made
  if has_stalled { @interrupt() }
  @call_misses(heard)
  if @beats.size > 1 and @beats[1].at <= heard - memory { @beats.remove(0) }
  if @last_planned().ends_at() > made + lookahead { return none }

  var next = @last_planned().next(@prompt, @judge.form)
  if has_stalled { next.put_off_until(made + head_start) }
  if next.act == :roll { @judge.listen_for(next.at) }
  if next.act == :count(1) and next.turns == 0 { @judge.start_ball() }
  @prompt = :carry_on
  @beats.push(next)
  next
}

// A busy page runs its timers before it hands over the presses that were made meanwhile. So a
// crunch stays open for three ticks after the last moment at which it could be hit, and isn't
// called missed until three ticks after the last at which a press would be late.
fn Game.call_misses(edit self, heard: Int) {
  @judge.charge_unpressed(min(heard, @ticks[0] + late_reach - @judge.snow.leeway))
  @judge.note_quiet_until(min(heard, @ticks[0]))

  // What's heard steps back if the speaker's delay grows.
  @ticks = [min(@ticks[1], heard), min(@ticks[2], heard), heard]
}

// A press starts the next ball if the game is waiting for that, and otherwise it's judged.
pub fn Game.press(edit self, heard: Int) -> Ruling? {
  claim (old @judge).is_fair(heard, result)
  claim @judge.form == (old @judge).form_after_press(heard, result)

  // A press on the beat is never refused, and no crunch is judged twice or closed before its time.
  claim every crunch in old @judge.crunches {
    if (heard - crunch).abs() <= @judge.snow.leeway {
      result == Ruling { crunch_at: crunch, verdict: :hit }
    }
  }

  claim @judge.keeps_crunches_from(old @judge, heard + 351)

  // Any other first press that's less than 350 ms after its crunch is called late.
  claim every crunch in old @judge.crunches {
    if @judge.snow.leeway < heard - crunch < 350 { @judge.has_called_late(crunch) }
  }

  claim if old @judge.report.in_doubt is some(crunch) and 0 <= heard - crunch < 350 {
    @judge.has_called_late(crunch)
  }

  claim @judge.report.latest_fumble == (old @judge).fumble_after_press(heard, result)
  claim @judge.has_waited_until(old @judge, heard)

  // The first press in reach of a beat that isn't planned yet is kept for it.
  spec kept = old @judge.unmatched_press
  spec has_one = kept is some(at) and -350 <= at - old @last_planned().ends_at() <= 260
  claim @judge.unmatched_press == if result is none and not has_one { some(heard) } else { kept }

  // A press asks for the next ball whenever the game can be heard to be waiting for one.
  claim if @beat_at(heard).act == :wait and @last_planned().act == :wait { @prompt == :start }

  // No press moves a beat, or calls off a count.
  claim @beats == old @beats and @ticks == old @ticks
  claim if @last_planned().act != :wait { @prompt == old @prompt }

  if @beat_at(heard).act == :wait and @last_planned().act == :wait { @prompt = :start }
  if @has_early_press() { none } else { @judge.press(heard) }
}

// A press in a pause, or with no sound, isn't judged. It may still show that a crunch wasn't
// missed.
pub fn Game.note_press(edit self, heard: Int) {
  claim identical(@judge.form, old @judge.form) and @judge.crunches == old @judge.crunches
  claim @judge.has_waited_until(old @judge, heard)
  claim if old @judge.report.in_doubt is some(crunch) and heard >= crunch {
    if heard - crunch < 350 {
      @judge.has_called_late(crunch)
    } else {
      @judge.report.latest_fumble == :missed
    }
  } else {
    @judge == old @judge
  }

  @judge.note_press(heard)
}

// Whether a press is already waiting for the beat that will be planned next.
fn Game.has_early_press(self) -> Bool {
  at = @judge.unmatched_press else return false
  verdict_on(@judge.snow, at - @last_planned().ends_at()) is not none
}

// An interruption costs the player nothing, and a rolling ball is counted in again after it.
pub fn Game.interrupt(edit self) {
  claim identical(@judge.form, old @judge.form)
  claim @judge.report.latest_fumble == old @judge.report.latest_fumble
    and @judge.report.in_doubt == old @judge.report.in_doubt
  claim @judge.crunches.is_empty() and @beats == old @beats
  claim if @last_planned().act.is_followed() { @prompt == :count_again }
  claim (@prompt == :start) == (old @prompt == :start)

  @judge.forgive()
  if @prompt != :start { @prompt = :count_again }
}

// Whether the newest ball may come off, which is while the game can be heard to have stopped for
// the next one, or for good.
pub fn Game.can_roll_again(self, heard: Int) -> Bool {
  spec acts = (@beat_at(heard).act, @last_planned().act)
  spec is_waiting = acts is (:wait, :wait) and @prompt != :start
  claim result
    == ((is_waiting or acts is (:lullaby, :lullaby)) and @last_planned().tower.balls.size > 0)

  last = @last_planned()
  is_at_rest = last.act == :lullaby or (last.act == :wait and not @is_starting())
  is_at_rest and @beat_at(heard).act == last.act and not last.tower.balls.is_empty()
}

// The game that goes on without the newest pair of balls, and has asked for another. A snowman has
// one snow, so the `chosen` one is only for yards that are left empty.
pub fn Game.rolled_again(self, chosen: Snow) -> Game {
  require not @last_planned().tower.balls.is_empty()

  // Just the newest ball comes off, and those beneath keep their sizes and their snow.
  spec before = @last_planned().tower
  spec left = result.last_planned().tower
  claim left.balls + [before.newest()] == before.balls
  claim left.snow == if left.balls.is_empty() { chosen } else { before.snow }

  // No beat has the old ball in it, and only how you were doing tells this game from a link's.
  claim result.beats == [Beat.partway(left)] and result.prompt == :start
  claim result.ticks == Game(Beat.partway(left)).ticks
  claim result.judge.crunches.is_empty() and result.judge.unmatched_press is none
  claim result.judge.report.latest is none and result.judge.form == @judge.form
  claim result.judge.report.in_doubt is none
  claim if @judge.report.in_doubt is none {
    result.judge.report.latest_fumble == @judge.report.latest_fumble
  }

  // Asking twice can't cost a second ball.
  claim every heard: Int { not result.can_roll_again(heard) }

  built = @last_planned().tower
  first = if built.balls.size == 1 { Beat(chosen) } else { Beat.partway(built.without_newest()) }
  Game { ..Game(first), judge: @judge.afresh(first.tower.snow) }
}

// For the claims below, which can only speak of a call that may overflow by way of an optional.
fn Game.after_tick(self, heard: Int, made: Int) -> Game? {
  var later = self
  _ = later.advance(heard, made)
  later
}

// The next tick counts in a ball of no turns and no fumbles, and he knocks if he was helping.
pub proof fn counts_in_again(game: Game, chosen: Snow, heard: Int, made: Int, later: Game) {
  require not game.last_planned().tower.balls.is_empty() and made >= 0
  require game.rolled_again(chosen).after_tick(heard, made) == some(later)

  spec pat = later.last_planned()
  claim pat.act == :count(1) and pat.turns == 0 and later.judge.form.fumbles == 0
  claim pat.is_tapped == game.judge.form.needs_help
  claim not later.can_roll_again(heard)
}

// However long the page is held up after a press on the beat, its crunch is still open three ticks
// later, so the press is a hit. If the sound runs dry meanwhile, the crunch is forgiven instead.
pub proof fn waits_for_a_hit(pressed: Int, games: [Game; 5], heard: [Int; 4], made: [Int; 4]) {
  // The first tick is the last one before the press.
  require heard[0] <= pressed
  require every i in 0..4 { games[i].after_tick(heard[i], made[i]) == some(games[i + 1]) }
  require every i in 1..4 { made[i] <= games[i].last_planned().ends_at() }
  claim every crunch in games[1].judge.crunches {
    if (pressed - crunch).abs() <= games[0].judge.snow.leeway {
      games[4].judge.crunches.has(crunch)
    }
  }
}
