// Checks the warm-up.

// How long after the first each knock comes.
const knockTimes = Array.from({ length: 16 }, (_, knock) => 800 * knock)

// Returns the times at which the knocks are made.
async function warmUp() {
  const asked = now
  click("Warm up")
  await wait(1200)
  const first = firstSoundAfter(asked)
  return knockTimes.map(time => first + time)
}

function offer() {
  return [...document.querySelectorAll(".offer dd")].map(it => it.textContent).join(", ")
}

check("a warm-up's knocks come within 5 ms of their times, on a page that stalls", async () => {
  const knocks = await warmUp()
  await holdUpUntil(knocks[6])
  await waitUntil(knocks[15] + 1900)
  expectOnsets(knocks[0], knockTimes)
  for (const at of knocks) {
    expect(loudness(at + 400, at + 790) < loudness(at, at + 50) / 10, "something else sounded")
  }

  expect(loudness(knocks[15] + 1700, now) < 0.0001, "the knocks went on")
})

for (const [kind, press] of Object.entries(waysToPress)) {
  for (const isFromPause of [false, true]) {
    const from = isFromPause ? "a pause" : "the title card"
    check(`a warm-up from ${from} times a ${kind} by its stamp and both delays`, async () => {
      Object.assign(device, { baseLatency: 0.04, outputLatency: 0.08 })
      if (isFromPause) {
        await start()
        pressKey("Escape")
        await wait(2000)
      }

      const knocks = await warmUp()
      for (const at of knocks.slice(4)) {
        await waitUntil(at + 120 + 200 + 100)
        press(at + 120 + 200)
      }

      await waitUntil(knocks[15] + 120 + 2100)
      expect(offer() === "200 ms, Wet", `he offered "${offer()}"`)
    })
  }
}

check("a press that a held-up page hands over late still counts", async () => {
  const knocks = (await warmUp()).map(at => at + 30)
  for (const at of knocks.slice(7, 15)) {
    await waitUntil(at)
    pressSpace()
  }

  await holdUpUntil(knocks[15] + 2500)
  await wait(32)
  pressSpace(knocks[15])
  await wait(200)
  expect(offer() === "0 ms, Wet", `he offered "${offer()}"`)
})

const waysToCallOff = {
  "Escape": () => pressKey("Escape"),
  "leaving the window": leaveWindow,
  "the device's stop": async () => {
    speaker.become("interrupted")
    await wait(100)
    speaker.become("running")
  },
}

for (const [way, callOff] of Object.entries(waysToCallOff)) {
  check(`after ${way} at the tenth knock, no more are heard, even in a roll`, async () => {
    const knocks = await warmUp()
    await waitUntil(knocks[9] + 30)
    await callOff()
    await wait(2500)
    expect(loudness(now - 900, now) < 0.0001, "the knocks went on")
    expect(find(".title") && localStorage.length === 0, `it said "${caption()}"`)
    await expectVerdicts({ delay: 30, lateness: 100 })
    expect(!find("dialog"), "he answered")
  })
}

check("leaving the window calls off a warm-up from the lullaby too", async () => {
  await start()
  pressKey("Escape")
  await wait(2000)
  await warmUp()
  await leaveWindow()
  expect(find("dialog[aria-label=Paused]"), "it went on")
}, snowmen)

check("a warm-up waits while the device refuses sound, and each press asks again", async () => {
  const allow = answer
  let requests = 0
  answer = () => {
    requests++
    return Promise.reject(new DOMException("The device is busy", "InvalidStateError"))
  }
  pressSpace()
  await wait(100)
  pressKey("Escape")
  await wait(100)
  click("Warm up")
  for (let presses = 0; presses < 3; presses++) {
    await wait(800)
    expect(caption() === "Waiting for the sound. Press to ask for it again.", caption())
    expect(find(".knocks-left").textContent === "16 knocks left", "a knock was counted")
    const before = requests
    pressSpace()
    await settle()
    expect(requests === before + 1 && !find(".press"), "it didn't ask, or it left a mark")
  }

  expect(loudness(speaker.began, now) === 0, "something sounded")
  answer = allow
  const asked = now
  pressSpace()
  await wait(1200)
  const first = firstSoundAfter(asked)
  await waitUntil(first + 15 * 800 + 100)
  expectOnsets(first, knockTimes)
  expect(!find(".press"), "the press that brought the sound left a mark")
})

check("a press that comes just as the sound stops doesn't keep a warm-up going", async () => {
  click("Warm up")
  await wait(5000)
  speaker.become("suspended")
  pressSpace()
  await wait(1000)
  expect(speaker.state === "suspended", "the press woke the sound")
  expect(opacity(button("Start rolling")) < 0.5, "the card wasn't dimmed")
  expect(localStorage.length === 0, "something was saved")
})
