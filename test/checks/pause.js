// Checks a pause, and leaving the window.

check("a pause fades out what has been sent, and the sound comes back after it", async () => {
  const first = await start()
  const singing = loudness(first, now)
  pressKey("Escape")
  await wait(800)
  const share = loudness(now - 200, now) / singing
  expect(share < 0.02, `${share} of the sound was left`)
  click("Carry on")
  await wait(1000)
  expect(loudness(now - 500, now) > singing / 2, "the sound didn't come back")
}, snowmen)

check("leaving the window in mid-roll pauses the game, and coming to it doesn't", async () => {
  await waitUntil((await start()) + crunches[0] + 200)
  for (let times = 0; times < 2; times++) {
    send(window, new Event("focus"))
    await wait(200)
    expect(!isPaused(), "it paused on getting the focus")
    await leaveWindow()
    expect(isPaused(), "it rolled on")
    click("Carry on")
  }
})

check("leaving the window just after asking for a ball pauses the game", async () => {
  pressSpace()
  await wait(50)
  await leaveWindow()
  expect(isPaused(), "the ball was left to roll by itself")
})
