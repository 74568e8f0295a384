// What the checks share. This player knows only the page, and the samples that the speaker has made.

const snowmen = "?snowman=32-28-24-20-16"

// `crunches` says how long after the first pat they come.
const snows = {
  powder: { pat: 760, slowing: 6, leeway: 180, crunches: [3040, 3806, 4578, 5356] },
  packed: { pat: 700, slowing: 14, leeway: 130, crunches: [2800, 3514, 4242, 4984] },
  wet: { pat: 800, slowing: 16, leeway: 90, crunches: [3200, 4016, 4848, 5696] },
}

// Each check has a page of its own, so it can change these.
let { pat, slowing, leeway, crunches } = snows.packed

function checkInEachSnow(title, run) {
  for (const [name, snow] of Object.entries(snows)) {
    check(`${title}, in ${name}`, async () => {
      ({ pat, slowing, leeway, crunches } = snow)
      find(`.snow-choice [value=${name}]`).click()
      await settle()
      await run()
    })
  }
}

const pressSpace = stamp => pressKey(" ", stamp)
const pressPointer = stamp =>
  send(find(".playfield"), new PointerEvent("pointerdown", { bubbles: true }), stamp)
const waysToPress = { key: pressSpace, tap: pressPointer }

function firstSoundAfter(time) {
  const first = samples(time, now).findIndex(x => Math.abs(x) > 0.001)
  expect(first >= 0, "nothing sounded")
  return time + first / samplesPerMs
}

// Starts a silent page, and returns the time at which its first sound was made.
async function start(press = pressSpace) {
  const pressed = now
  press()
  await wait(400)
  return firstSoundAfter(pressed)
}

function verdict() { return find(".sparkle") ? "hit" : find(".verdict")?.textContent }

// A press is stamped `offset` after each crunch is heard, and handled `lateness` after that.
async function expectVerdicts({ delay, begin = start, press = pressSpace, lateness = 0 }) {
  const heard = (await begin()) + delay
  const [inside, outside] = [leeway - 5, leeway + 5]
  const cases = [[inside, "hit"], [-outside, "early"], [-inside, "hit"], [outside, "late"]]
  for (const [turn, [offset, expected]] of cases.entries()) {
    const stamp = heard + crunches[turn] + offset
    await waitUntil(stamp + lateness)
    press(stamp)
    await waitUntil(heard + crunches[turn] + 330)
    expect(verdict() === expected, `a press at ${offset} ms was ${verdict()}`)
  }
}

// The differences between samples hold a sound's treble.
function treble(from, to) {
  return samples(from, to).reduce((sum, x, i, all) => sum + (x - (all[i - 1] ?? x)) ** 2, 0)
}

// Expects a sound to start within 5 ms of each of these times after `first`.
function expectOnsets(first, times) {
  for (const time of times) {
    const at = first + time
    const rise = treble(at, at + 5) / treble(at - 7, at - 2)
    expect(rise > 10, `the treble rose ${rise} times at ${time} ms`)
  }
}

// Expects four pats, this far apart, to be the next sounds after `from`, and then a crunch.
async function expectCount(from, gap) {
  await waitUntil(from + 1500)
  const first = firstSoundAfter(from)
  await waitUntil(first + 4 * gap - 150)
  expect(caption().startsWith("Four pats"), `the count ended early, at "${caption()}"`)
  await wait(400)
  expectOnsets(first, [1, 2, 3, 4].map(count => count * gap))
}

async function leaveWindow() {
  send(window, new Event("blur"))
  await wait(200)
}

function isPaused() { return find("dialog[open]") !== null }

function opacity(element) { return Number(getComputedStyle(element).opacity) }

function caption() { return find(".caption").textContent }

async function awaitCaption(opening) {
  const deadline = now + 10_000
  while (!caption().startsWith(opening)) {
    expect(now < deadline, `it still said "${caption()}"`)
    await wait(100)
  }
}
