// Checks that a press is timed by its stamp, and judged against what's heard.

checkInEachSnow("presses are judged after both of the delays that the browser reports", () => {
  Object.assign(device, { baseLatency: 0.04, outputLatency: 0.18 })
  return expectVerdicts({ delay: 220 })
})

check("a browser that reports no output latency is judged by its base latency", () => {
  delete device.outputLatency
  return expectVerdicts({ delay: 10 })
})

async function startFromPause(carryOn) {
  pressSpace()
  await wait(100)
  pressKey("Escape")
  await wait(3000)
  return start(carryOn)
}

// Each of these leaves the focus in its own way.
const waysToStart = {
  "Space": () => start(),
  "Start rolling": () => start(() => click("Start rolling")),
  "Carry on": () => startFromPause(() => click("Carry on")),
  "Start over": () => startFromPause(() => click("Start over")),
  "Space on a slider": () => startFromPause(() => {
    find("[type=range]").focus()
    pressSpace()
  }),
  "Space, once the focus has been dropped": () => {
    document.activeElement.blur()
    return start()
  },
}

for (const [way, begin] of Object.entries(waysToStart)) {
  for (const [kind, press] of Object.entries(waysToPress)) {
    check(`a ${kind} that's handled late is judged by its stamp, after ${way}`, () =>
      expectVerdicts({ delay: 30, lateness: 100, begin, press }))
  }
}

checkInEachSnow("a key that's handled late is judged by its stamp", () =>
  expectVerdicts({ delay: 30, lateness: 100 }))
