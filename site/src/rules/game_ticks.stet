// What's proved of a tick, besides the timing that `Game.advance` claims itself. In each proof, a
// tick takes `game` to `later`, and `next` is the beat that it planned, if any.
part of game

// A claim can only speak of a call that may overflow by way of an optional.
fn Game.after_tick(self, heard: Int, made: Int) -> (Game, Beat?)? {
  var later = self
  next = later.advance(heard, made)
  (later, next)
}

// The page has stalled if the speaker has already gone past the time for the next beat.
spec fn Game.is_stalled(self, made: Int) -> Bool { @last_planned().ends_at() < made }

// A crunch has gone by if it's out of reach now, and was too old for a hit three ticks ago. Those
// are just the ones that are out of reach at this time.
spec fn Game.judged_until(self, heard: Int) -> Int {
  min(heard, @ticks.heard[0] + 260 - @judge.snow.leeway)
}

spec fn Game.can_still_press(self, crunch: Int, heard: Int, made: Int) -> Bool {
  not @is_stalled(made) and @judged_until(heard) - crunch <= 260
}

// The form has every verdict so far, and each crunch that has gone by unanswered. After a stall
// those aren't held against the player.
spec fn Game.form_at_tick(self, heard: Int, made: Int) -> Form {
  if @is_stalled(made) { @judge.form } else { @judge.form_by(@judged_until(heard)) }
}

// The brief's rules for the beat that comes after `last`, for a player in this form.
spec fn follows(planned: Beat, last: Beat, form: Form) -> Bool {
  is_lost = form.fumbles >= 5 and last.turns >= 5
  stops = last.act == :roll and (is_lost or last.turns == 32 - 4 * last.tower.balls.size)
  balls = if last.act == :lift { last.tower.balls + [last.turns] } else { last.tower.balls }
  grows_smoothly = match planned.act {
    :roll =>
      planned.turns == last.turns + 1 and planned.length == last.length + last.tower.snow.slowing
    :count(_) | :lift => planned.turns == last.turns
    else => true
  }

  planned.is_tapped == (form.needs_help and planned.act is :count(_) | :roll)
    and (planned.act == :lift) == stops
    and planned.tower.balls == balls
    and planned.tower.snow == last.tower.snow
    and grows_smoothly
}

// Which beat comes next.
pub proof fn plans_by_the_rules(game: Game, heard: Int, made: Int, later: Game, next: Beat?) {
  require game.after_tick(heard, made) == some((later, next))

  spec last = game.last_planned()
  claim if next is some(planned) { follows(planned, last, game.form_at_tick(heard, made)) }

  // An interrupted ball is counted in again before its next turn, and no other ball is.
  spec is_interrupted = game.is_stalled(made) or game.prompt == :count_again
  claim if next is some(planned) and last.act.is_followed() and planned.act != :lift {
    (planned.act == :count(1)) == is_interrupted
  }

  claim if next is none and last.act.is_followed() {
    (later.prompt == :count_again) == is_interrupted
  }

  claim if next is not none { later.prompt == :carry_on }

  // A ball that has been asked for starts with the next beat, and no other ball does.
  claim if last.act == :wait {
    (later.prompt == :start or next?.act == :count(1)) == (game.prompt == :start)
  }
}

// Which crunches are open, and what has been charged for the others.
pub proof fn judges_fairly(game: Game, heard: Int, made: Int, later: Game, next: Beat?) {
  require game.after_tick(heard, made) == some((later, next))

  // The judge listens for each turn's crunch at the time that's sent to the speaker.
  spec form = game.form_at_tick(heard, made)
  claim if next is some(planned) and planned.act == :roll {
    later.judge.has_taken_on(planned.at, game.judge.unmatched_press, form)
  }

  // It listens for nothing else, and drops no crunch that can still be pressed.
  claim every crunch in later.judge.crunches {
    (game.judge.crunches.has(crunch) and game.can_still_press(crunch, heard, made))
      or (next is some(planned) and planned.act == :roll and crunch == planned.at)
  }

  claim every crunch in game.judge.crunches {
    if game.can_still_press(crunch, heard, made) { later.judge.crunches.has(crunch) }
  }

  // No press is made up, and one that's waiting for a turn is kept until that's planned.
  claim later.judge.unmatched_press == game.judge.unmatched_press
    or (later.judge.unmatched_press is none and next is some(planned) and planned.act == :roll)

  // Apart from verdicts, only the start of a ball changes the form, by clearing its fumbles.
  claim if next is some(planned) and planned.act == :count(1) and planned.turns == 0 {
    later.judge.form.fumbles == 0
      and later.judge.form.streak == form.streak
      and later.judge.form.needs_help == form.needs_help
  } else if next?.act != :roll {
    later.judge.form == form
  }
}

// What the player is told.
pub proof fn reports_truly(game: Game, heard: Int, made: Int, later: Game, next: Beat?) {
  require game.after_tick(heard, made) == some((later, next))

  // Nobody who has pressed is told that they missed. That word waits until the crunch was 350 ms
  // old three ticks ago, or at a press that has come already.
  spec heard_from = max(game.ticks.heard[0], game.judge.unmatched_press else game.ticks.heard[0])
  claim later.judge.has_waited_until(game.judge, heard_from)

  // The latest fumble changes only for such a miss, or for a press that was waiting for this turn.
  spec quiet_until = min(heard, game.ticks.heard[0])
  spec is_missed = if game.is_stalled(made) {
    game.judge.report.in_doubt is some(doubted) and quiet_until - doubted >= 350
  } else {
    game.judge.has_miss_by(quiet_until)
  }

  spec told = later.judge.report
  claim if next?.act == :roll and later.judge.crunches.is_empty() and told.latest?.verdict != :hit {
    told.latest is some(ruling) and told.latest_fumble == ruling.verdict
  } else if is_missed {
    told.latest_fumble == :missed
  } else {
    told.latest_fumble == game.judge.report.latest_fumble
  }
}

// How far the beats can be behind the verdicts, which is how late the neighbor's help can be.
pub proof fn keeps_up_with_verdicts(game: Game, heard: Int, made: Int, later: Game, next: Beat?) {
  require game.after_tick(heard, made) == some((later, next))

  // With up to 200 ms of delay, and ticks that average up to 55 ms apart, every earlier crunch has
  // its verdict before a beat is planned.
  claim if next is some(planned) and made - heard <= 200 and heard - game.ticks.heard[0] <= 165 {
    every crunch in later.judge.crunches { crunch == planned.at }
  }

  // With ticks up to 200 ms apart, only the latest crunch can still lack its verdict, so the beat
  // is one turn behind at most. This allows 40 ms of error in each estimate of what's heard.
  claim if next is some(planned)
      and made - heard <= 200 + 40
      and heard - game.ticks.heard[0] <= 600 + 80 {
    every crunch in later.judge.crunches {
      crunch == planned.at or crunch == game.last_planned().at
    }
  }
}

// However long the page is held up after a press on the beat, its crunch is still open three ticks
// later, so the press is a hit. If the sound runs dry meanwhile, the crunch is forgiven instead.
pub proof fn waits_for_a_hit(
  pressed: Int,
  games: [Game; 5],
  heard: [Int; 4],
  made: [Int; 4],
  next: [Beat?; 4],
) {
  // The first tick is the last one before the press.
  require heard[0] <= pressed
  require every i in 0..4 {
    games[i].after_tick(heard[i], made[i]) == some((games[i + 1], next[i]))
  }

  require every i in 1..4 { made[i] <= games[i].last_planned().ends_at() }
  claim every crunch in games[1].judge.crunches {
    if (pressed - crunch).abs() <= games[0].judge.snow.leeway {
      games[4].judge.crunches.has(crunch)
    }
  }
}

// Once a ball has come off, the next tick counts in a ball of no turns and no fumbles, and he
// knocks if he was helping.
pub proof fn counts_in_again(
  game: Game,
  chosen: Snow,
  heard: Int,
  made: Int,
  later: Game,
  next: Beat?,
) {
  require not game.last_planned().tower.balls.is_empty() and made >= 0
  require game.rolled_again(chosen).after_tick(heard, made) == some((later, next))

  spec pat = later.last_planned()
  claim pat.act == :count(1) and pat.turns == 0 and later.judge.form.fumbles == 0
  claim pat.is_tapped == game.judge.form.needs_help
  claim not later.can_roll_again(heard)
}
