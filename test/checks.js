// What built_page.py checks. The player here knows only the samples that the speaker has made.

const snowmen = "?snowman=32-28-24-20-16"

// `crunches` says how long after the first pat they come.
const snows = {
  powder: { pat: 760, slowing: 6, leeway: 180, crunches: [3040, 3806, 4578, 5356] },
  packed: { pat: 700, slowing: 14, leeway: 130, crunches: [2800, 3514, 4242, 4984] },
  wet: { pat: 800, slowing: 16, leeway: 90, crunches: [3200, 4016, 4848, 5696] },
}

// Each check has a page of its own, so it can change these.
let { pat, slowing, leeway, crunches } = snows.packed

function checkInEachSnow(title, run) {
  for (const [name, snow] of Object.entries(snows)) {
    check(`${title}, in ${name}`, async () => {
      ({ pat, slowing, leeway, crunches } = snow)
      find(`.snow-choice [value=${name}]`).click()
      await settle()
      await run()
    }, "", name === "packed" ? "main" : "other snows")
  }
}

const pressSpace = stamp => pressKey(" ", stamp)
const pressPointer = stamp =>
  send(find(".playfield"), new PointerEvent("pointerdown", { bubbles: true }), stamp)

// Starts a silent page, and returns the time at which its first sound was made.
async function start(press = pressSpace) {
  const pressed = now
  press()
  await wait(400)
  const first = samples(pressed, now).findIndex(x => Math.abs(x) > 0.001)
  expect(first >= 0, "nothing sounded")
  return pressed + first / samplesPerMs
}

function verdict() { return find(".sparkle") ? "hit" : find(".verdict")?.textContent }

// A press is stamped `offset` after each crunch is heard, and handled `lateness` after that.
async function expectVerdicts({ delay, begin = start, press = pressSpace, lateness = 0 }) {
  const heard = (await begin()) + delay
  const [inside, outside] = [leeway - 5, leeway + 5]
  const cases = [[inside, "hit"], [-outside, "early"], [-inside, "hit"], [outside, "late"]]
  for (const [turn, [offset, expected]] of cases.entries()) {
    const stamp = heard + crunches[turn] + offset
    await waitUntil(stamp + lateness)
    press(stamp)
    await waitUntil(heard + crunches[turn] + 330)
    expect(verdict() === expected, `a press at ${offset} ms was ${verdict()}`)
  }
}

// The differences between samples hold a sound's treble.
function treble(from, to) {
  return samples(from, to).reduce((sum, x, i, all) => sum + (x - (all[i - 1] ?? x)) ** 2, 0)
}

function strengthAt(hertz, part) {
  const angle = (2 * Math.PI * hertz) / (1000 * samplesPerMs)
  const along = wave => part.reduce((sum, x, i) => sum + x * wave(angle * i), 0)
  return Math.hypot(along(Math.cos), along(Math.sin))
}

async function setVolume(percent) {
  pressKey("Escape")
  await wait(200)
  find("[type=range]").value = percent
  send(find("[type=range]"), new Event("input", { bubbles: true }))
  await wait(2000)
}

checkInEachSnow("each pat and crunch comes out within 5 ms of its time", async () => {
  const first = await start()
  await waitUntil(first + crunches[3] + 116)
  for (const due of [pat, 2 * pat, 3 * pat, ...crunches]) {
    const at = first + due
    const rise = treble(at, at + 5) / treble(at - 7, at - 2)
    expect(rise > 10, `the treble rose ${rise} times at ${due} ms`)
  }
})

checkInEachSnow("presses are judged after both of the delays that the browser reports", () => {
  Object.assign(device, { baseLatency: 0.04, outputLatency: 0.18 })
  return expectVerdicts({ delay: 220 })
})

check("a browser that reports no output latency is judged by its base latency", () => {
  delete device.outputLatency
  return expectVerdicts({ delay: 10 })
})

async function startFromPause(label) {
  pressSpace()
  await wait(100)
  pressKey("Escape")
  await wait(3000)
  return start(() => click(label))
}

// Each of these leaves the focus in its own way.
const waysToStart = {
  "Space": () => start(),
  "Start rolling": () => start(() => click("Start rolling")),
  "Carry on": () => startFromPause("Carry on"),
  "Start over": () => startFromPause("Start over"),
  "Space on a slider": async () => {
    pressSpace()
    await wait(100)
    pressKey("Escape")
    await wait(3000)
    find("[type=range]").focus()
    return start()
  },
  "Space, once the focus has been dropped": () => {
    document.activeElement.blur()
    return start()
  },
}

for (const [way, begin] of Object.entries(waysToStart)) {
  for (const [kind, press] of [["key", pressSpace], ["tap", pressPointer]]) {
    check(`a ${kind} that's handled late is judged by its stamp, after ${way}`, () =>
      expectVerdicts({ delay: 30, lateness: 100, begin, press }))
  }
}

checkInEachSnow("a key that's handled late is judged by its stamp", () =>
  expectVerdicts({ delay: 30, lateness: 100 }))

// Chromium runs a busy page's overdue timers first, and hands over its taps a frame or two later.
checkInEachSnow("a tap on the beat is a hit, though the page was held up from before it", async () => {
  const crunch = (await start()) + 30 + crunches[0]
  await waitUntil(crunch - 50)
  await holdUpUntil(crunch + 370)
  await wait(32)
  pressPointer(crunch)
  await wait(100)
  expect(verdict() === "hit", `it was ${verdict()}`)
})

checkInEachSnow("a tap 340 ms late isn't called missed, though the page was held up", async () => {
  const crunch = (await start()) + 30 + crunches[0]
  await waitUntil(crunch + 300)
  await holdUpUntil(crunch + 450)
  await wait(32)
  expect(verdict() === undefined, `it was ${verdict()} too soon`)
  pressPointer(crunch + 340)
  await wait(40)
  expect(verdict() === "late", `it was ${verdict()}`)
})

check("a pause fades out what has been sent, and the sound comes back after it", async () => {
  const first = await start()
  const singing = loudness(first, now)
  pressKey("Escape")
  await wait(800)
  const share = loudness(now - 200, now) / singing
  expect(share < 0.02, `${share} of the sound was left`)
  click("Carry on")
  await wait(1000)
  expect(loudness(now - 500, now) > singing / 2, "the sound didn't come back")
}, snowmen)

check("the volume scales all that comes out, and 0 is silent", async () => {
  const first = await start()
  const usual = loudness(first - 100, first + 200)
  for (const [percent, expected] of [[45, 0.25], [0, 0]]) {
    await setVolume(percent)
    click("Start over")
    await wait(300)
    const share = loudness(now - 300, now) / usual
    expect(Math.abs(share - expected) < 0.001, `${percent}% gave ${share} of the usual sound`)
  }
})

checkInEachSnow("each sound has its own level, so the swish stays under the crunch", async () => {
  const crunch = (await start()) + crunches[0]
  await waitUntil(crunch + 100)
  const rise = loudness(crunch, crunch + 50) / loudness(crunch - 70, crunch - 20)
  expect(rise > 5, `the crunch was ${rise} times as loud`)
})

check("your half comes from the left, and his from the right", async () => {
  await start()
  for (const [label, near, far] of [["Your half", 0, 1], ["His half", 1, 0]]) {
    click(label)
    await wait(4000)
    const balance = loudness(now - 2000, now, near) / loudness(now - 2000, now, far)
    expect(balance > 1.15, `${label} was ${balance} times as loud on its own side`)
  }
}, snowmen)

check("the tune opens on F sharp, though the device has its own sample rate", async () => {
  const first = await start()
  const opening = samples(first, first + 250)
  for (const astray of [349.23, 392]) {
    expect(strengthAt(369.99, opening) > 5 * strengthAt(astray, opening), `${astray} Hz is strong`)
  }
}, snowmen)

async function leaveWindow() {
  send(window, new Event("blur"))
  await wait(200)
}

function isPaused() { return find("dialog[open]") !== null }

check("leaving the window in mid-roll pauses the game, and coming to it doesn't", async () => {
  await waitUntil((await start()) + crunches[0] + 200)
  for (let times = 0; times < 2; times++) {
    send(window, new Event("focus"))
    await wait(200)
    expect(!isPaused(), "it paused on getting the focus")
    await leaveWindow()
    expect(isPaused(), "it rolled on")
    click("Carry on")
  }
})

for (const [way, spring] of [
  ["leaving the window", leaveWindow],
  ["the device's stop", () => speaker.become("interrupted")],
]) {
  check(`the pause after ${way} is dimmed, and ignores a tap that's handed over late`, async () => {
    await start()
    await spring()
    await wait(300)
    const wet = "dialog label:has([value=wet])"
    const opacity = selector => Number(getComputedStyle(find(selector)).opacity)
    expect(opacity(wet) < 0.5 && opacity(".carry-on") === 1, "it didn't look inactive")
    const tapped = now + 500
    await holdUpUntil(now + 3000)
    await wait(32)
    tap(middleOf(find(wet)), tapped)
    await wait(2100)
    expect(localStorage.length === 0 && opacity(wet) === 1, "it took the tap, or stayed dim")
    tap(middleOf(find(wet)))
    await wait(100)
    expect(find("dialog [value=wet]").checked, "it went on ignoring taps")
  })
}

check("leaving the window just after asking for a ball pauses the game", async () => {
  pressSpace()
  await wait(50)
  await leaveWindow()
  expect(isPaused(), "the ball was left to roll by itself")
})

check("the lullaby goes on when you leave the window", async () => {
  await start()
  await leaveWindow()
  expect(!isPaused(), "it paused")
}, snowmen)

check("if the browser refuses to copy the link, the page says where it is", async () => {
  navigator.clipboard.writeText = navigator.clipboard.write =
    () => Promise.reject(new DOMException("Write permission denied", "NotAllowedError"))
  const first = await start()
  const singing = loudness(first, now)
  await wait(2000)
  click("Copy link")
  await wait(1000)
  const notice = find(".toasts").textContent
  expect(notice.includes("That didn’t copy, but the link is in the address bar."), notice)
  expect(!isPaused() && loudness(now - 500, now) > singing / 2, "the lullaby stopped")
  expect(location.search === snowmen, `the address was ${location.search}`)
}, snowmen)

function caption() { return find(".caption").textContent }

async function awaitCaption(opening) {
  const deadline = now + 10_000
  while (!caption().startsWith(opening)) {
    expect(now < deadline, `it still said "${caption()}"`)
    await wait(100)
  }
}

// Expects four pats, this far apart, to be the next sounds after `from`, and then a crunch.
async function expectCount(from, gap) {
  await waitUntil(from + 1500)
  const first = from + samples(from, now).findIndex(x => Math.abs(x) > 0.001) / samplesPerMs
  await waitUntil(first + 4 * gap - 150)
  expect(caption().startsWith("Four pats"), `the count ended early, at "${caption()}"`)
  await wait(400)
  for (const at of [1, 2, 3, 4].map(count => first + count * gap)) {
    expect(treble(at, at + 5) > 10 * treble(at - 7, at - 2), `nothing began ${at - first} ms in`)
  }
}

checkInEachSnow("the game pauses if the device suspends its sound in mid-roll", async () => {
  const heard = (await start()) + 30
  for (const crunch of crunches) {
    await waitUntil(heard + crunch)
    pressSpace()
  }

  await wait(180)
  speaker.become("suspended")
  await wait(1000)
  expect(isPaused(), `it went on saying "${caption()}"`)
  speaker.become("running")
  await wait(4000)
  expect(isPaused() && loudness(now - 1000, now) < 0.0001, "it carried on by itself")
  click("Carry on")
  await expectCount(now, pat + 4 * slowing)
})

for (const state of ["suspended", "interrupted"]) {
  check(`sound that's ${state} between two ticks of the game's timer pauses it too`, async () => {
    await start()
    speaker.become(state)
    await holdUpUntil(now + 16)
    speaker.become("running")
    await wait(1000)
    expect(isPaused(), "it went on")
  })
}

check("a press that comes just as the sound stops doesn't set it going again", async () => {
  await waitUntil((await start()) + crunches[0] + 200)
  speaker.become("suspended")
  pressSpace()
  await wait(1000)
  expect(isPaused() && speaker.state === "suspended", "it went on")
})

checkInEachSnow("while the device refuses sound the game waits, and each press asks again", async () => {
  await waitUntil((await start()) + crunches[0] + 100)
  const allow = answer
  answer = () => Promise.reject(new DOMException("The device is busy", "InvalidStateError"))
  speaker.become("interrupted")
  await wait(1000)
  expect(isPaused(), "it went on")
  click("Carry on")
  for (let presses = 0; presses < 6; presses++) {
    await wait(800)
    expect(caption().startsWith("Waiting for the sound"), `it said "${caption()}"`)
    pressSpace()
  }

  answer = allow
  pressSpace()

  // The last crunch has to die away.
  await wait(600)
  expect(!isPaused() && verdict() === undefined, `a press was ${verdict()}`)
  await expectCount(now, pat + slowing)
})

check("Space asks for the sound again in the lullaby too", async () => {
  await start()
  const allow = answer
  answer = async () => {}
  speaker.become("interrupted")
  await wait(1000)
  click("Carry on")
  await wait(1000)
  answer = allow
  await start()
}, snowmen)

checkInEachSnow("sound that takes two seconds to start is waited for, and no pat is lost", async () => {
  answer = async () => setTimeout(() => speaker.become("running"), 2000)
  pressSpace()
  await wait(2000)
  await expectCount(now, pat)
  expect(!isPaused(), "it paused")
})

checkInEachSnow("a browser with no Web Audio can be played by eye", async () => {
  delete window.AudioContext
  const pressed = now
  pressSpace()
  for (const crunch of crunches) {
    await waitUntil(pressed + 120 + crunch)
    pressSpace()
    await wait(200)
    expect(!isPaused() && verdict() === "hit", `a press was ${verdict()}`)
  }
})

for (const tick of [150, 200]) {
  checkInEachSnow(`with 200 ms of delay and ${tick} ms ticks, help is one turn late at most`, async () => {
    device.outputLatency = 0.19
    shortestTimerMs = tick
    pressSpace()
    await wait(100)
    await awaitCaption("He’s tapping")
    const turn = find(".you .turns").textContent
    expect(["3", "4"].includes(turn), `the first knock was on turn ${turn}`)
    await awaitCaption("Yours made")
    expect(/^Yours made [56] turns/.test(caption()), caption())
  })
}

function checkWarmUp(title, run, query = "") { check(title, run, query, "warm-up") }

// Returns the times at which the knocks are made.
async function warmUp() {
  const asked = now
  click("Warm up")
  await wait(1200)
  const first = asked + samples(asked, now).findIndex(x => Math.abs(x) > 0.001) / samplesPerMs
  return Array.from({ length: 16 }, (_, knock) => first + 800 * knock)
}

function offer() {
  return [...document.querySelectorAll(".offer dd")].map(it => it.textContent).join(", ")
}

checkWarmUp("a warm-up's knocks come within 5 ms of their times, on a page that stalls", async () => {
  const knocks = await warmUp()
  await holdUpUntil(knocks[6])
  await waitUntil(knocks[15] + 1900)
  for (const at of knocks) {
    expect(treble(at, at + 5) > 10 * treble(at - 7, at - 2), `nothing began at ${at - knocks[0]} ms`)
    expect(loudness(at + 400, at + 790) < loudness(at, at + 50) / 10, "something else sounded")
  }

  expect(loudness(knocks[15] + 1700, now) < 0.0001, "the knocks went on")
})

for (const [kind, press] of [["key", pressSpace], ["tap", pressPointer]]) {
  for (const isFromPause of [false, true]) {
    const from = isFromPause ? "a pause" : "the title card"
    checkWarmUp(`a warm-up from ${from} times a ${kind} by its stamp and both delays`, async () => {
      Object.assign(device, { baseLatency: 0.04, outputLatency: 0.08 })
      if (isFromPause) {
        await start()
        pressKey("Escape")
        await wait(2000)
      }

      const knocks = await warmUp()
      for (const at of knocks.slice(4)) {
        await waitUntil(at + 120 + 200 + 100)
        press(at + 120 + 200)
      }

      await waitUntil(knocks[15] + 120 + 2100)
      expect(offer() === "200 ms, Wet", `he offered "${offer()}"`)
    })
  }
}

checkWarmUp("a press that a held-up page hands over late still counts", async () => {
  const knocks = (await warmUp()).map(at => at + 30)
  for (const at of knocks.slice(7, 15)) {
    await waitUntil(at)
    pressSpace()
  }

  await holdUpUntil(knocks[15] + 2500)
  await wait(32)
  pressSpace(knocks[15])
  await wait(200)
  expect(offer() === "0 ms, Wet", `he offered "${offer()}"`)
})

const waysToCallOff = {
  "Escape": () => pressKey("Escape"),
  "leaving the window": leaveWindow,
  "the device's stop": async () => {
    speaker.become("interrupted")
    await wait(100)
    speaker.become("running")
  },
}

for (const [way, callOff] of Object.entries(waysToCallOff)) {
  checkWarmUp(`after ${way} at the tenth knock, no more are heard, even in a roll`, async () => {
    const knocks = await warmUp()
    await waitUntil(knocks[9] + 30)
    await callOff()
    await wait(2500)
    expect(loudness(now - 900, now) < 0.0001, "the knocks went on")
    expect(find(".title") && localStorage.length === 0, `it said "${caption()}"`)
    await expectVerdicts({ delay: 30, lateness: 100 })
    expect(!find("dialog"), "he answered")
  })
}

checkWarmUp("leaving the window calls off a warm-up from the lullaby too", async () => {
  await start()
  pressKey("Escape")
  await wait(2000)
  await warmUp()
  await leaveWindow()
  expect(find("dialog[aria-label=Paused]"), "it went on")
}, snowmen)

checkWarmUp("a warm-up waits while the device refuses sound, and each press asks again", async () => {
  const allow = answer
  let requests = 0
  answer = () => {
    requests++
    return Promise.reject(new DOMException("The device is busy", "InvalidStateError"))
  }
  pressSpace()
  await wait(100)
  pressKey("Escape")
  await wait(100)
  click("Warm up")
  for (let presses = 0; presses < 3; presses++) {
    await wait(800)
    expect(caption() === "Waiting for the sound. Press to ask for it again.", caption())
    expect(find(".knocks-left").textContent === "16 knocks left", "a knock was counted")
    const before = requests
    pressSpace()
    await settle()
    expect(requests === before + 1 && !find(".press"), "it didn't ask, or it left a mark")
  }

  expect(loudness(speaker.began, now) === 0, "something sounded")
  answer = allow
  const asked = now
  pressSpace()
  await wait(1200)
  const first = asked + samples(asked, now).findIndex(x => Math.abs(x) > 0.001) / samplesPerMs
  await waitUntil(first + 15 * 800 + 100)
  for (let knock = 0; knock < 16; knock++) {
    const at = first + 800 * knock
    expect(treble(at, at + 5) > 10 * treble(at - 7, at - 2), `nothing began at ${at - first} ms`)
  }

  expect(!find(".press"), "the press that brought the sound left a mark")
})

checkWarmUp("a press that comes just as the sound stops doesn't keep a warm-up going", async () => {
  click("Warm up")
  await wait(5000)
  speaker.become("suspended")
  pressSpace()
  await wait(1000)
  expect(speaker.state === "suspended", "the press woke the sound")
  expect(Number(getComputedStyle(button("Start rolling")).opacity) < 0.5, "the card wasn't dimmed")
  expect(localStorage.length === 0, "something was saved")
})

function checkRollAgain(title, run, query = "") { check(title, run, query, "roll again") }

// Each of these leaves the focus in its own way.
const waysToRollAgain = {
  "Roll it again": () => click("Roll it again"),
  "R": () => pressKey("r"),
  "R with Caps Lock on": () => pressKey("R"),
}

for (const [way, ask] of Object.entries(waysToRollAgain)) {
  checkRollAgain(`a key that's handled late is judged by its stamp, after ${way}`, () =>
    expectVerdicts({ delay: 30, lateness: 100, begin: () => start(ask) }), "?unfinished=32-5")
}

checkRollAgain("the balls that come off stop humming, though their notes had been sent", async () => {
  await start()
  await awaitCaption("He’s tapping")
  await awaitCaption("Press when")
  await wait(300)
  const asked = now
  pressKey("r")
  await wait(800)
  const share = loudness(asked + 600, now) / loudness(asked - 300, asked)
  expect(share < 0.05, `${share} of the humming was left`)
})

checkRollAgain("an R that comes just as the sound stops doesn't set it going again", async () => {
  await start()
  speaker.become("suspended")
  pressKey("r")
  await wait(1000)
  expect(isPaused() && speaker.state === "suspended", "it went on")
  expect(location.search === "?unfinished=32-28-24-20", `the address was ${location.search}`)

  // The lullaby has to die away.
  speaker.become("running")
  await wait(3000)
  click("Carry on")
  await expectCount(now, pat)
}, snowmen)

// CSS goes by the real clock, so this sets the lullaby's controls to where they'd be.
function unfoldTo(time) {
  for (const animation of find(".duet").getAnimations()) {
    animation.pause()
    animation.currentTime = time
  }
}

for (const [width, height] of [[390, 800], [360, 640], [844, 390]]) {
  check(`more taps where Hear them sing was leave them singing, at ${width} by ${height}`, async () => {
    const [spot, began] = [middleOf(button("Hear them sing")), now]
    tap(spot)
    for (let time = 100; time <= 1900; time += 100) {
      await waitUntil(began + time)
      unfoldTo(time)
      tap(spot)
      await settle()
      expect(location.search === snowmen, `a tap at ${time} ms left ${location.search}`)
      expect(localStorage.length === 0, `a tap at ${time} ms changed the snow`)
      expect(button("Together").ariaPressed === "true", `a tap at ${time} ms silenced a half`)
    }

    await waitUntil(began + 3000)
    unfoldTo(3000)
    tap(middleOf(button("Roll it again")))
    await wait(100)
    expect(location.search === "?unfinished=32-28-24-20", `the address was ${location.search}`)
  }, snowmen, "roll again", { width, height })
}

checkRollAgain("the lullaby's controls are at rest within two seconds", async () => {
  click("Hear them sing")
  await settle()
  const places = () => JSON.stringify([...find("footer").querySelectorAll("button")].map(middleOf))
  unfoldTo(1800)
  const early = places()
  unfoldTo(60_000)
  expect(places() === early, "they were still moving")
}, snowmen)
