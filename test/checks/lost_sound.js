// Checks a device that stops, refuses or lacks sound.

checkInEachSnow("the game pauses if the device suspends its sound in mid-roll", async () => {
  const heard = (await start()) + 30
  for (const crunch of crunches) {
    await waitUntil(heard + crunch)
    pressSpace()
  }

  await wait(180)
  speaker.become("suspended")
  await wait(1000)
  expect(isPaused(), `it went on saying "${caption()}"`)
  speaker.become("running")
  await wait(4000)
  expect(isPaused() && loudness(now - 1000, now) < 0.0001, "it carried on by itself")
  click("Carry on")
  await expectCount(now, pat + 4 * slowing)
})

for (const state of ["suspended", "interrupted"]) {
  check(`sound that's ${state} between two ticks of the game's timer pauses it too`, async () => {
    await start()
    speaker.become(state)
    await holdUpUntil(now + 16)
    speaker.become("running")
    await wait(1000)
    expect(isPaused(), "it went on")
  })
}

check("a press that comes just as the sound stops doesn't set it going again", async () => {
  await waitUntil((await start()) + crunches[0] + 200)
  speaker.become("suspended")
  pressSpace()
  await wait(1000)
  expect(isPaused() && speaker.state === "suspended", "it went on")
})

checkInEachSnow("while the device refuses sound the game waits, and each press asks again", async () => {
  await waitUntil((await start()) + crunches[0] + 100)
  const allow = answer
  answer = () => Promise.reject(new DOMException("The device is busy", "InvalidStateError"))
  speaker.become("interrupted")
  await wait(1000)
  expect(isPaused(), "it went on")
  click("Carry on")
  for (let presses = 0; presses < 6; presses++) {
    await wait(800)
    expect(caption().startsWith("Waiting for the sound"), `it said "${caption()}"`)
    pressSpace()
  }

  answer = allow
  pressSpace()

  // The last crunch has to die away.
  await wait(600)
  expect(!isPaused() && verdict() === undefined, `a press was ${verdict()}`)
  await expectCount(now, pat + slowing)
})

check("Space asks for the sound again in the lullaby too", async () => {
  await start()
  const allow = answer
  answer = async () => {}
  speaker.become("interrupted")
  await wait(1000)
  click("Carry on")
  await wait(1000)
  answer = allow
  await start()
}, snowmen)

checkInEachSnow("sound that takes two seconds to start is waited for, and no pat is lost", async () => {
  answer = async () => setTimeout(() => speaker.become("running"), 2000)
  pressSpace()
  await wait(2000)
  await expectCount(now, pat)
  expect(!isPaused(), "it paused")
})

checkInEachSnow("a browser with no Web Audio can be played by eye", async () => {
  delete window.AudioContext
  const pressed = now
  pressSpace()
  for (const crunch of crunches) {
    await waitUntil(pressed + 120 + crunch)
    pressSpace()
    await wait(200)
    expect(!isPaused() && verdict() === "hit", `a press was ${verdict()}`)
  }
})
