// A speaker for the page tests, and what it has played.
import ./audio/score { Cue }
import ./audio/speaker { Speaker }
import ./rules/ear { Reading }

// The speaker's clock is this far ahead of the page's, so that mixing them up fails a test.
pub const clock_gap = 5000

// A test's way to stop the speaker's clock. `lost` is how long that has stood still in all.
pub port Device {
  stop()
  start()
  lost() -> Int
}

pub data FakeDevice { stopped: Moment? = none, earlier: Int = 0 }

pub FakeDevice is Device {
  fn stop(edit self) { @stopped = Clock.now() }

  fn start(edit self) {
    @earlier = @lost()
    @stopped = none
  }

  fn lost(self) -> Int { @earlier + (Clock.now() - (@stopped else Clock.now())).ms() }
}

// Both clocks have moved on by `busy` when they're read, as if each event were handled that late.
// They move only every `tick`, as if the page could run its timers no more often. It gives no
// sign of the device's stopping, apart from its clock.
pub data FakeSpeaker { delay: Int, busy: Int, tick: Int, opened: Moment }

pub fn FakeSpeaker.new(delay: Int = 30, busy: Int = 0, tick: Int = 1) -> FakeSpeaker {
  FakeSpeaker { delay, busy, tick, opened: Clock.now() }
}

pub FakeSpeaker is Speaker {
  fn wake(self) {}

  fn read_clock(self) -> Reading {
    page_time = (Clock.now() - @opened).ms() / @tick * @tick + @busy
    Reading { page_time, made: page_time + clock_gap - Device.lost(), delay: @delay }
  }

  fn play(self, _cues: List<Cue>) {}

  fn set_gain(self, _gain: F64) {}

  fn hush(self) {}
}

pub fn played() -> List<Cue> { Speaker.play.calls.flat_map(call => call.args.cues) }

// The time from each pat or crunch to the next.
pub fn gaps_in(cues: [Cue]) -> List<Int> {
  beats = cues.filter(cue => cue.sound is :pat | :crunch(_, _))
  List.filled_by(beats.size - 1, i => beats[i + 1].at - beats[i].at)
}

// The turns that these sounds crunch for, and a 0 for each pat.
pub fn turns_in(cues: [Cue]) -> List<Int> {
  cues.filter_map(cue => match cue.sound {
    :pat => some(0)
    :crunch(turns, _) => some(Int(turns))
    else => none
  })
}

// The turn that each knock came with, or 0 for a pat.
pub fn knocked_turns(cues: [Cue]) -> List<Int> {
  cues.filter(cue => cue.sound == :knock).map(knock => {
    [turn] = turns_in(cues.filter(cue => cue.at == knock.at)) else panic("a knock was off the beat")
    turn
  })
}
