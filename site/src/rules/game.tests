import ./beat { Act }
import ./samples
import ./snow { Snow }
import ./verdict { Verdict }

// Plays a game in steps of 10 ms, with a speaker that's heard `delay` late.
pub data Trial { game: Game, now: Int = 0, delay: Int, sent: List<Beat> = [] }

pub fn Trial.new(snow: Snow, delay: Int = 40) -> Trial { Trial { game: Game(Beat(snow)), delay } }

pub fn Trial.run_until(edit self, time: Int) {
  while @now < time {
    @now = min(@now + 10, time)
    if @game.advance(@now, @now + @delay) is some(planned) { @sent.push(planned) }
  }
}

// Runs until another beat has been sent, which is before it's heard.
fn Trial.await_beat(edit self) -> Beat {
  count = @sent.size
  while @sent.size == count { @run_until(@now + 10) }

  @sent[count]
}

fn Trial.press_at(edit self, time: Int) {
  @run_until(time)
  _ = @game.press(time)
}

// Rolls one ball, pressing on the turns that `keeps` picks, until it's on the snowman.
pub fn Trial.roll(edit self, keeps: fn(Int) -> Bool) {
  @press_at(@game.last_planned().at)
  loop {
    planned = @await_beat()
    if planned.act is :wait | :lullaby { return }
    if planned.act == :roll and keeps(planned.turns) { @press_at(planned.at) }
  }
}

fn Trial.balls(self) -> List<Int> { @game.last_planned().tower.balls.map(turns => Int(turns)) }

fn Trial.tapped_turns(self) -> List<Int> {
  @sent.filter(sent => sent.is_tapped).map(sent => Int(sent.turns))
}

test "four even pats lead into turns that each take the snow's own step longer" {
  (snow, times) = each(
    (Snow.powder, [0, 760, 1520, 2280, 3040, 3806, 4578, 5356]),
    (:packed, [0, 700, 1400, 2100, 2800, 3514, 4242, 4984]),
    (:wet, [0, 800, 1600, 2400, 3200, 4016, 4848, 5696]),
  )
  var trial = Trial(snow)
  trial.run_until(times[7] + 500)
  expect trial.sent.map(sent => sent.at - trial.sent[0].at) == times
}

test "a player who keeps the beat uses all the snow, and ends at the lullaby" {
  var trial = Trial(each(Snow.all), delay: each(0, 40, 400))
  for _ in 0..5 { trial.roll(_ => true) }

  expect trial.balls() == [32, 28, 24, 20, 16]
  expect trial.tapped_turns() == []
  expect trial.game.last_planned().act == :lullaby
}

test "a player who never finds the beat still gets a whole snowman" {
  var trial = Trial(each(Snow.all))
  for _ in 0..5 { trial.roll(_ => false) }

  expect trial.balls() == [5, 5, 5, 5, 5]
  expect trial.game.last_planned().act == :lullaby
}

test "a player who keeps to the pats' pace loses the ball" {
  // In Packed the presses are 0, 14, 42 and 84 ms early, and from the fifth they're fumbles.
  (snow, hits) = each((Snow.powder, 8), (:packed, 4), (:wet, 3))
  var trial = Trial(snow)
  first_pat = trial.await_beat().at
  for turn in 0..hits + 9 { trial.press_at(first_pat + (4 + turn) * snow.first_length) }

  expect trial.balls() == [hits + 5]
}

test "a well-chosen steady pace can roll a head whole" {
  (snow, gap) = each((Snow.powder, 800), (:packed, 770))
  var trial = Trial(snow)
  trial.game = Game(Beat.partway(samples.tower_of([32, 28, 24, 20], snow: snow)))
  first_crunch = trial.await_beat().at + 4 * snow.first_length
  for turn in 0..16 { trial.press_at(first_crunch + turn * gap) }

  trial.run_until(trial.now + 4000)
  expect trial.balls() == [32, 28, 24, 20, 16]
}

test "drumming on the key loses the ball at once" {
  snow = each(Snow.all)
  var trial = Trial(snow)

  // Up to this gap, the first press in reach of a crunch is always too early.
  widest = 350 - snow.leeway
  gap = each(50, 120, min(200, widest), widest)
  while trial.balls().is_empty() { trial.press_at(trial.now + gap) }

  expect trial.balls() == [5]
}

test "slower drumming can hit Powder by luck, but never rolls half of the ball" {
  var trial = Trial(:powder)
  trial.run_until(each(0..200))
  while trial.balls().is_empty() { trial.press_at(trial.now + 200) }

  expect trial.balls()[0] < 16
}

test "only the first press counts, even if a busy page plans its crunch late" {
  snow = each(Snow.all)
  var trial = Trial(snow)
  crunch_at = trial.await_beat().at + 4 * snow.first_length
  trial.press_at(crunch_at - 300)
  _ = trial.game.press(crunch_at - 100)
  trial.now = crunch_at - 100
  trial.run_until(crunch_at)
  expect trial.game.judge.report.latest == Ruling { crunch_at, verdict: :early }
}

test "a page that's always slow still calls the misses" {
  (snow, turns) = each((Snow.powder, 6), (:packed, 6), (:wet, 5))
  var game = Game(Beat(snow))
  for now in 0..12_000 by 190 { _ = game.advance(now, now + 40) }

  // The fifth miss is called once the sixth turn has been planned, unless the turns are long.
  expect game.last_planned().tower.balls == [turns]
}

// Its ticks are `gaps` apart, over and over, and it hands each press over `backlog` ticks late.
type Gap = Int where 1 <= it <= 200

data SlowPage { snow: Snow, gaps: [Gap; 5], delay: Int, backlog: Int }
  where 0 <= delay <= 200 and 0 <= backlog <= 3

// The turns of the first ball, for a player who earns these verdicts and then stops pressing.
fn SlowPage.roll(self, verdicts: [Verdict]) -> List<Beat> {
  offsets = verdicts.map(verdict => match verdict {
    :hit => some(@snow.leeway)
    :early => some(-350)
    :late => some(260)
    :missed => none
  })

  @play(offsets, _ => {})
}

// The same for presses this long after each crunch. `watch` sees the game after every change.
fn SlowPage.play(self, offsets: [Int?], watch: fn(Game)) -> List<Beat> {
  var game = Game(Beat(@snow)), turns = List<Beat>(), ticks: List<Int> = [0, 0, 0, 0]
  first = game.advance(0, @delay) else panic("the count starts at once")
  var presses = Deque<Int>(), crunch = first.at + 4 * @snow.first_length
  for i, offset in offsets {
    if offset is some(after) { presses.push_back(crunch + after) }
    crunch += @snow.first_length + @snow.slowing * (i + 1)
  }

  while game.last_planned().act != :lift {
    now = ticks[ticks.size - 1] + @gaps[ticks.size % 5]
    ticks.push(now)
    while presses.first() is some(at) and at <= ticks[ticks.size - 1 - @backlog] {
      _ = game.press(at)
      _ = presses.pop_front()
      watch(game)
    }

    if game.advance(now, now + @delay) is some(planned) and planned.act == :roll {
      turns.push(planned)
    }

    watch(game)
  }

  turns
}

fn expect_one_turn_late_at_most(page: SlowPage, verdicts: [Verdict]) {
  turns = page.roll(verdicts)

  // By the brief's rules, is_helped[n] is whether he should knock on turn n.
  var is_helped: List<Bool> = [false, false], fumbles = 0, streak = 0, last_turn = 0
  while fumbles < 5 and last_turn < 32 {
    is_hit = verdicts.get(last_turn) == some(Verdict.hit)
    streak = if is_hit { streak + 1 } else { 0 }
    fumbles = if streak >= 3 { 0 } else if is_hit { fumbles } else { fumbles + 1 }
    is_helped.push(fumbles >= 2)
    last_turn += 1
  }

  expect last_turn <= turns.size <= last_turn + 1
  for turn in turns {
    expect turn.is_tapped == is_helped[turn.turns] or turn.is_tapped == is_helped[turn.turns - 1]
  }
}

fn hits(count: Size) -> List<Verdict> { List.filled(count, Verdict.hit) }

test "on a slow page, the knocks start and end, and a lost ball stops, one turn late at most" (
  page: SlowPage,
  runs: [(Verdict, Bool); 6],
) {
  var verdicts = List<Verdict>()
  for (verdict, recovers) in runs {
    verdicts += [verdict, verdict] + hits(if recovers { 3 } else { 1 })
  }

  expect_one_turn_late_at_most(page, verdicts)
}

test "help is one turn late at most on the slowest pages of all" {
  gap: Gap = each(150, 199, 200)
  page = SlowPage { snow: each(Snow.all), gaps: [gap; 5], delay: 200, backlog: each(0..=3) }
  fumble = each(Verdict.early, Verdict.late, Verdict.missed)
  recovery = [fumble, fumble, :hit, :hit, :hit]
  loss = List.filled(5, fumble)
  expect_one_turn_late_at_most(page, hits(each(0..4)) + recovery + loss + hits(3))
}

type Lateness = Int where 0 <= it < 350

fn expect_no_word_of_a_miss(page: SlowPage, lates: [Lateness]) {
  _ = page.play(List.filled_by(32, turn => some(Int(lates[turn % lates.size]))), game => {
    expect game.judge.report.latest?.verdict is none | some(:hit | :late)
    expect game.judge.report.latest_fumble is none | some(:late)
  })
}

test "whoever presses less than 350 ms after each crunch is at no moment told of a miss" (
  page: SlowPage,
  lates: [Lateness; 4],
) {
  expect_no_word_of_a_miss(page, lates)
}

test "nor is one who presses at an edge of that time, on the quickest or the slowest page" {
  gap: Gap = each(1, 40, 200)
  page = SlowPage { snow: each(Snow.all), gaps: [gap; 5], delay: each(0, 200), backlog: each(0, 3) }
  expect_no_word_of_a_miss(page, [each(260, 261, 349)])
}

test "from 350 ms on, a press is taken for a miss, or for an early one at the next crunch" {
  (snow, late, word) = each(
    (Snow.packed, 349, Verdict.late),
    (:packed, 350, :missed),
    (:packed, 400, :early),
    (:wet, 400, :missed),
  )
  var trial = Trial(snow)
  crunch_at = trial.await_beat().at + 4 * snow.first_length
  trial.press_at(crunch_at + late)
  trial.run_until(crunch_at + snow.first_length)
  expect trial.game.judge.report.latest?.verdict == word
    and trial.game.judge.report.latest_fumble == word
  expect trial.game.judge.form.fumbles == if word == :early { 2 } else { 1 }
}

test "the neighbor taps from the second fumble until the third hit in a row" {
  var trial = Trial(each(Snow.all))
  trial.roll(turn => turn != 6 and turn != 7)
  expect trial.tapped_turns() == [8, 9, 10]
  expect trial.balls() == [32]
}

test "the tapping carries over to the next ball until the player recovers" {
  var trial = Trial(each(Snow.all))
  trial.roll(turn => turn <= 10)
  trial.roll(_ => true)
  expect trial.tapped_turns() == [13, 14, 15, 0, 0, 0, 0, 1, 2, 3]
  expect trial.balls() == [15, 28]
}

test "the next ball waits for a press, even through an interruption" {
  var trial = Trial(each(Snow.all))
  trial.roll(_ => false)
  trial.game.interrupt()
  trial.run_until(60_000)
  expect trial.game.last_planned().act == :wait and trial.balls() == [5]
}

test "after a stall the ball is counted in again at its own pace, with nothing lost" {
  (snow, pat, turn) = each((Snow.powder, 820, 826), (:packed, 840, 854), (:wet, 960, 976))
  var trial = Trial(snow)
  loop {
    planned = trial.await_beat()
    if planned.turns == 10 { break }
    trial.press_at(planned.at)
  }

  trial.now += 5000
  again = List.filled_by(5, _ => trial.await_beat())
  expect again.map(sent => sent.act) == [Act.count(1), :count(2), :count(3), :count(4), :roll]
  expect again.map(sent => Int(sent.length)) == [pat, pat, pat, pat, turn]
  expect trial.game.judge.form.fumbles == 0
}

// Lets the game be heard to come to rest, and takes the newest ball off.
fn Trial.take_off(edit self, chosen: Snow) {
  @run_until(@game.last_planned().at)
  expect @game.can_roll_again(@now)
  @game = @game.rolled_again(chosen)
  @sent.clear()
}

test "at any height, a ball can be rolled again and again, and the last one stays" {
  (snow, level) = (each(Snow.all), each(0..5))
  var trial = Trial(snow)
  for _ in 0..=level { trial.roll(turn => turn <= 4) }

  for (hits, turns) in [(32, 32 - 4 * level), (0, 5), (7, 12)] {
    trial.take_off(snow)
    expect trial.balls() == List.filled(level, 9)
    trial.roll(turn => turn <= hits)
    expect trial.balls() == List.filled(level, 9) + [turns]
  }
}

test "a ball that's rolled again is counted in with no press, and he taps until you recover" {
  var trial = Trial(each(Snow.all))
  trial.roll(_ => false)
  trial.take_off(each(Snow.all))
  expect trial.await_beat().act == :count(1)
  trial.roll(_ => true)
  expect trial.tapped_turns() == [0, 0, 0, 0, 1, 2, 3] and trial.balls() == [32]
}

test "only a first ball is rolled again in the chosen snow" {
  (snow, chosen) = (each(Snow.all), each(Snow.all))
  for (count, expected) in [(1, chosen), (2, snow), (5, snow)] {
    var trial = Trial(snow)
    for _ in 0..count { trial.roll(_ => false) }

    trial.take_off(chosen)
    expect trial.await_beat().length == expected.first_length and trial.game.judge.snow == expected
  }
}

test "no ball can come off until the wait is heard, or once the next has been asked for" {
  var trial = Trial(each(Snow.all), delay: each(0, 400))
  while trial.game.beat_at(trial.now).act != :wait or trial.balls().is_empty() {
    expect not trial.game.can_roll_again(trial.now)
    trial.run_until(trial.now + 10)
  }

  trial.game.interrupt()
  expect trial.game.can_roll_again(trial.now)
  trial.press_at(trial.now)
  while trial.balls().size == 1 {
    expect not trial.game.can_roll_again(trial.now)
    trial.run_until(trial.now + 10)
  }
}

type Mishap = press | interruption | stall(u16) | silence(u16)
type Mishaps = List<Mishap> where it.size <= 30

test "whatever goes wrong, beats never overlap and the game can be finished" (
  snow: Snow,
  mishaps: Mishaps,
) {
  var trial = Trial(snow)
  for mishap in mishaps {
    match mishap {
      :press => trial.press_at(trial.now + 300)
      :interruption => trial.game.interrupt()
      :stall(time) => trial.now += time
      :silence(time) => trial.run_until(trial.now + time)
    }
  }

  for _ in 0..20 { trial.press_at(trial.now + 15_000) }

  expect trial.game.last_planned().act == :lullaby
  expect trial.sent.all(sent => sent.tower.snow == snow)
  for i in 1..trial.sent.size { expect trial.sent[i].at >= trial.sent[i - 1].ends_at() }
}
