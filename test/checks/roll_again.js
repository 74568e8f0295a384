// Checks rolling a ball again.

// Each of these leaves the focus in its own way.
const waysToRollAgain = {
  "Roll it again": () => click("Roll it again"),
  "R": () => pressKey("r"),
  "R with Caps Lock on": () => pressKey("R"),
}

for (const [way, ask] of Object.entries(waysToRollAgain)) {
  check(`a key that's handled late is judged by its stamp, after ${way}`, () =>
    expectVerdicts({ delay: 30, lateness: 100, begin: () => start(ask) }), "?unfinished=32-5")
}

check("the balls that come off stop humming, though their notes had been sent", async () => {
  await start()
  await awaitCaption("He’s tapping")
  await awaitCaption("Press when")
  await wait(300)
  const asked = now
  pressKey("r")
  await wait(800)
  const share = loudness(asked + 600, now) / loudness(asked - 300, asked)
  expect(share < 0.05, `${share} of the humming was left`)
})

check("an R that comes just as the sound stops doesn't set it going again", async () => {
  await start()
  speaker.become("suspended")
  pressKey("r")
  await wait(1000)
  expect(isPaused() && speaker.state === "suspended", "it went on")
  expect(location.search === "?unfinished=32-28-24-20", `the address was ${location.search}`)

  // The lullaby has to die away.
  speaker.become("running")
  await wait(3000)
  click("Carry on")
  await expectCount(now, pat)
}, snowmen)
