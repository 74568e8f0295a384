// Runs before the page does. It takes over the page's clock, and gives it an AudioContext that
// renders in step with that clock. The sound is Chromium's own, but no check depends on the
// machine's speed.

const samplesPerMs = 48
const stepMs = 8 // Three of Web Audio's blocks of 128 samples.
const frameMs = 96
const longestMs = 30_000

// The page has been open a while before its sound starts, so mixing up the clocks fails a check.
let now = 5000
let speaker = null
const device = { baseLatency: 0.01, outputLatency: 0.02 }

// How the device answers when it's asked for sound.
let answer = async () => speaker.become("running")

const timers = new Map()
let lastTimer = 0
let shortestTimerMs = 0
const opened = Date.now()
performance.now = () => now
Date.now = () => opened + now
window.setTimeout = (run, delay = 0, ...values) => {
  timers.set(++lastTimer, { at: now + Math.max(delay, shortestTimerMs), run: () => run(...values) })
  return lastTimer
}
window.requestAnimationFrame = draw => setTimeout(() => draw(now), frameMs)
window.clearTimeout = window.cancelAnimationFrame = id => timers.delete(id)
Object.defineProperty(Event.prototype, "timeStamp", { get: () => now })
localStorage.clear()

window.AudioContext = class extends OfflineAudioContext {
  // All that has come out on the left and the right, and the page's time at its first sample.
  tape = [[], []]
  began = null
  #state = "suspended"
  #made = 0
  #outlet = new GainNode(this, { channelCountMode: "explicit" })
  #taps = this.tape.map(() => new AnalyserNode(this, { fftSize: 512 }))

  constructor() {
    super(2, longestMs * samplesPerMs, 1000 * samplesPerMs)
    const splitter = this.#outlet.connect(new ChannelSplitterNode(this))
    this.#taps.forEach((tap, channel) => splitter.connect(tap, channel).connect(super.destination))
    speaker = Object.assign(this, device)
  }

  get destination() { return this.#outlet }

  // Like a strict browser's, it makes no sound until it's resumed.
  get state() { return this.#state }
  resume() { return answer() }

  become(state) {
    this.#state = state
    this.dispatchEvent(new Event("statechange"))
  }

  async renderStep() {
    const size = stepMs * samplesPerMs
    this.began ??= now
    if (this.state !== "running") {
      return this.tape.forEach(channel => channel.push(...Array(size).fill(0)))
    }

    const made = this.#made
    this.#made += size

    // A suspension is rounded up to the end of its block.
    const suspended = super.suspend((made + size - 1) / this.sampleRate)
    if (made === 0) this.startRendering()
    else super.resume()
    await suspended
    const latest = new Float32Array(512)
    this.#taps.forEach((tap, channel) => {
      tap.getFloatTimeDomainData(latest)
      this.tape[channel].push(...latest.subarray(-size))
    })
  }
}

function settle() { return scheduler.postTask(() => {}, { priority: "background" }) }

async function step() {
  await settle()
  await speaker?.renderStep()
  now += stepMs
}

// The sound goes on, but the page is too busy to run its timers.
async function holdUpUntil(time) {
  while (now < time) await step()
}

async function waitUntil(time) {
  while (now < time) {
    await step()
    for (const [id, timer] of [...timers]) {
      if (timer.at <= now && timers.delete(id)) timer.run()
    }
  }

  await settle()
}

function wait(ms) { return waitUntil(now + ms) }

// The samples that were made between two times on the page's clock.
function samples(from, to, channel = 0) {
  const index = time => Math.max(0, Math.round((time - speaker.began) * samplesPerMs))
  return speaker.tape[channel].slice(index(from), index(to))
}

function loudness(from, to, channel = 0) {
  const part = samples(from, to, channel)
  return Math.sqrt(part.reduce((sum, x) => sum + x * x, 0) / part.length)
}

// The page handles the event now, whenever it's stamped.
function send(target, event, stamp = now) {
  target.dispatchEvent(Object.defineProperty(event, "timeStamp", { value: stamp }))
}

function find(selector) { return document.querySelector(selector) }

function pressKey(key, stamp) {
  const event = new KeyboardEvent("keydown", { key, bubbles: true, cancelable: true })
  send(document.activeElement, event, stamp)
}

function button(label) {
  return [...document.querySelectorAll("button")].find(it => it.textContent === label)
}

function click(label) {
  const target = button(label)
  target.focus()
  target.click()
}

function middleOf(element) {
  const { x, y, width, height } = element.getBoundingClientRect()
  return [x + width / 2, y + height / 2]
}

// Taps whatever is on top at this spot.
function tap(spot, stamp) {
  const target = document.elementFromPoint(...spot)
  send(target, new PointerEvent("pointerdown", { bubbles: true }), stamp)
  send(target, new PointerEvent("pointerup", { bubbles: true }), stamp)
  send(target, new MouseEvent("click", { bubbles: true, cancelable: true }), stamp)
}

const checks = []

function check(title, run, query = "", size = null) { checks.push({ title, run, query, size }) }

function expect(isTrue, otherwise) { if (!isTrue) throw new Error(otherwise) }

async function awaitPage() {
  while (!find("main")) {
    expect(new Date() - opened < 20_000, "the page didn't appear")
    await settle()
  }
}

async function runCheck(number) {
  await awaitPage()
  await checks[number].run()
}
