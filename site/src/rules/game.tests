import ./beat { Act }

// Plays a game in steps of 10 ms, with a speaker that's heard `delay` late.
pub data Trial { game: Game = Game(Beat()), now: Int = 0, delay: Int = 40, sent: List<Beat> = [] }

pub fn Trial.run_until(edit self, time: Int) {
  while @now < time {
    @now = min(@now + 10, time)
    if @game.advance(@now, @now + @delay) is some(planned) { @sent.push(planned) }
  }
}

// Runs until another beat has been sent, which is before it's heard.
fn Trial.await_beat(edit self) -> Beat {
  count = @sent.size
  while @sent.size == count { @run_until(@now + 10) }

  @sent[count]
}

fn Trial.press_at(edit self, time: Int) {
  @run_until(time)
  _ = @game.press(time)
}

// Rolls one ball, pressing on the turns that `keeps` picks, until it's on the snowman.
pub fn Trial.roll(edit self, keeps: fn(Int) -> Bool) {
  @press_at(@game.last_planned().at)
  loop {
    planned = @await_beat()
    if planned.act is :wait | :lullaby { return }
    if planned.act == :roll and keeps(planned.turns) { @press_at(planned.at) }
  }
}

fn Trial.balls(self) -> List<Int> { @game.last_planned().tower.balls.map(turns => Int(turns)) }

fn Trial.tapped_turns(self) -> List<Int> {
  @sent.filter(sent => sent.is_tapped).map(sent => Int(sent.turns))
}

test "four even pats lead into turns that each take 14 ms longer" {
  var trial = Trial {}
  trial.run_until(5500)
  expect trial.sent.map(sent => sent.at - trial.sent[0].at)
    == [0, 700, 1400, 2100, 2800, 3514, 4242, 4984]
}

test "a player who keeps the beat uses all the snow, and ends at the lullaby" {
  var trial = Trial { delay: each(0, 40, 400) }
  for _ in 0..5 { trial.roll(_ => true) }

  expect trial.balls() == [32, 28, 24, 20, 16]
  expect trial.tapped_turns() == []
  expect trial.game.last_planned().act == :lullaby
}

test "a player who never finds the beat still gets a whole snowman" {
  var trial = Trial {}
  for _ in 0..5 { trial.roll(_ => false) }

  expect trial.balls() == [5, 5, 5, 5, 5]
  expect trial.game.last_planned().act == :lullaby
}

test "a player who won't slow down loses the ball" {
  var trial = Trial {}
  first_crunch = trial.await_beat().at + 2800
  for turn in 0..13 { trial.press_at(first_crunch + turn * 700) }

  // The presses are 0, 14, 42 and 84 ms early, and from the fifth they're fumbles.
  expect trial.balls() == [9]
}

test "drumming on the key loses the ball at once" {
  var trial = Trial {}
  gap = each(50, 120, 200)
  while trial.balls().is_empty() { trial.press_at(trial.now + gap) }

  expect trial.balls() == [5]
}

test "only the first press counts, even if a busy page plans its crunch late" {
  var trial = Trial {}
  crunch_at = trial.await_beat().at + 2800
  trial.press_at(crunch_at - 300)
  _ = trial.game.press(crunch_at - 100)
  trial.now = crunch_at - 100
  trial.run_until(crunch_at)
  expect trial.game.judge.latest == Ruling { crunch_at, verdict: :early }
}

test "a page that's always slow still calls the misses" {
  var game = Game(Beat())
  for now in 0..10_000 by 190 { _ = game.advance(now, now + 40) }

  // The fifth miss is called once the sixth turn has been planned.
  expect game.last_planned().tower.balls == [6]
}

test "the neighbor taps from the second fumble until the third hit in a row" {
  var trial = Trial {}
  trial.roll(turn => turn != 6 and turn != 7)
  expect trial.tapped_turns() == [8, 9, 10]
  expect trial.balls() == [32]
}

test "the tapping carries over to the next ball until the player recovers" {
  var trial = Trial {}
  trial.roll(turn => turn <= 10)
  trial.roll(_ => true)
  expect trial.tapped_turns() == [13, 14, 15, 0, 0, 0, 0, 1, 2, 3]
  expect trial.balls() == [15, 28]
}

test "the next ball waits for a press, even through an interruption" {
  var trial = Trial {}
  trial.roll(_ => false)
  trial.game.interrupt()
  trial.run_until(60_000)
  expect trial.game.last_planned().act == :wait and trial.balls() == [5]
}

test "after a stall the ball is counted in again at its own pace, with nothing lost" {
  var trial = Trial {}
  loop {
    planned = trial.await_beat()
    if planned.turns == 10 { break }
    trial.press_at(planned.at)
  }

  trial.now += 5000
  again = List.filled_by(5, _ => trial.await_beat())
  expect again.map(sent => sent.act) == [Act.count(1), :count(2), :count(3), :count(4), :roll]
  expect again.map(sent => Int(sent.length)) == [840, 840, 840, 840, 854]
  expect trial.game.judge.form.fumbles == 0
}

type Mishap = press | interruption | stall(u16) | silence(u16)
type Mishaps = List<Mishap> where it.size <= 30

test "whatever goes wrong, beats never overlap and the game can be finished" (mishaps: Mishaps) {
  var trial = Trial {}
  for mishap in mishaps {
    match mishap {
      :press => trial.press_at(trial.now + 300)
      :interruption => trial.game.interrupt()
      :stall(time) => trial.now += time
      :silence(time) => trial.run_until(trial.now + time)
    }
  }

  for _ in 0..20 { trial.press_at(trial.now + 15_000) }

  expect trial.game.last_planned().act == :lullaby
  for i in 1..trial.sent.size { expect trial.sent[i].at >= trial.sent[i - 1].ends_at() }
}
