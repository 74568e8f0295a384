// Plays cues through Web Audio. It's a port, so that a test can listen in and keep its own time.
import browser
import ../rules/ear { Reading }
import ./score { Cue }
import ./synth
import ./wave

pub port Speaker {
  // A browser only allows sound once there's been a press, so each press calls this.
  wake()
  read_clock() -> Reading
  play(cues: List<Cue>)
  set_gain(gain: F64)

  // Fades out all that has been sent so far, even if it hasn't begun.
  hush()
}

// Sounds go through `bus` and then `volume`. A hush fades the bus out and starts another.
data Output { context: AudioContext, bus: GainNode, volume: GainNode }

var output: Output? = none

// Whether the sound has stopped since it was last woken, if only between two readings.
var has_stopped = false

pub data WebAudio {}

pub WebAudio is Speaker {
  fn wake(self) {
    if speaker.output is none and window.supports("AudioContext") { speaker.output = open() }
    speaker.has_stopped = false
    if speaker.output is some(output) and output.context.state != :running {
      resume(output.context)
    }
  }

  fn read_clock(self) -> Reading {
    page_time = window.performance.now().to_int_clamped()

    // With no Web Audio, the game can still be played by eye.
    context = speaker.output?.context else return Reading { page_time, made: page_time, delay: 0 }
    device = if context.supports("outputLatency") { context.output_latency } else { 0.0 }
    Reading {
      page_time,
      made: ms(context.current_time),
      delay: ms(context.base_latency + device),
      is_stopped: speaker.has_stopped or context.state != :running,
    }
  }

  fn play(self, cues: List<Cue>) {
    if speaker.output is some(output) {
      for cue in cues { schedule(output, cue) }
    }
  }

  fn set_gain(self, gain: F64) {
    if speaker.output is some(output) { output.volume.gain.value = gain }
  }

  fn hush(self) {
    if speaker.output is some(output) {
      output.bus.gain.set_target_at_time(0.0, output.context.current_time, 0.04)
      speaker.output = Output { ..output, bus: new_bus(output.volume) }
    }
  }
}

fn ms(seconds: F64) -> Int { (seconds * 1000.0).to_int_clamped() }

// If the browser refuses, the next press asks again.
action resume(context: AudioContext) {
  overlap if running

  await context.resume() catch _ {}
}

action note_stops(context: AudioContext) {
  skip if running

  loop {
    was_running = context.state == :running
    _ = await context.next_statechange()
    if was_running and context.state != :running { @has_stopped = true }
  }
}

fn open() -> Output {
  context = AudioContext(latency_hint: :interactive)
  note_stops(context)
  volume = GainNode(context)
  volume.connect(context.destination)
  volume.connect(echo(context)).connect(GainNode(context, gain: 0.25)).connect(context.destination)
  Output { context, bus: new_bus(volume), volume }
}

fn new_bus(volume: GainNode) -> GainNode {
  bus = GainNode(volume.context)
  bus.connect(volume)
  bus
}

// A convolver insists on its context's sample rate. That only makes the echo a little shorter.
fn echo(context: AudioContext) -> ConvolverNode {
  ears = [synth.echo(0), synth.echo(1)]
  response = context.create_buffer(2, ears[0].size, context.sample_rate)
  for channel, samples in ears { response.copy_to_channel(samples, channel) }

  ConvolverNode(context, buffer: response)
}

fn schedule(target: Output, cue: Cue) {
  context = target.context
  samples = synth.render(cue.sound)
  buffer = context.create_buffer(1, samples.size, wave.sample_rate)
  buffer.copy_to_channel(samples, 0)
  source = AudioBufferSourceNode(context, buffer: buffer)
  source
    .connect(GainNode(context, gain: cue.gain))
    .connect(StereoPannerNode(context, pan: cue.pan))
    .connect(target.bus)
  source.start(F64(cue.at) / 1000.0)
}
