// Checks a page that's held up, or whose timer is slow.

// Chromium runs a busy page's overdue timers first, and hands over its taps a frame or two later.
checkInEachSnow("a tap on the beat is a hit, though the page was held up from before it", async () => {
  const crunch = (await start()) + 30 + crunches[0]
  await waitUntil(crunch - 50)
  await holdUpUntil(crunch + 370)
  await wait(32)
  pressPointer(crunch)
  await wait(100)
  expect(verdict() === "hit", `it was ${verdict()}`)
})

checkInEachSnow("a tap 340 ms late isn't called missed, though the page was held up", async () => {
  const crunch = (await start()) + 30 + crunches[0]
  await waitUntil(crunch + 300)
  await holdUpUntil(crunch + 450)
  await wait(32)
  expect(verdict() === undefined, `it was ${verdict()} too soon`)
  pressPointer(crunch + 340)
  await wait(40)
  expect(verdict() === "late", `it was ${verdict()}`)
})

for (const tick of [150, 200]) {
  checkInEachSnow(`with 200 ms of delay and ${tick} ms ticks, help is one turn late at most`, async () => {
    device.outputLatency = 0.19
    shortestTimerMs = tick
    pressSpace()
    await wait(100)
    await awaitCaption("He’s tapping")
    const turn = find(".you .turns").textContent
    expect(["3", "4"].includes(turn), `the first knock was on turn ${turn}`)
    await awaitCaption("Yours made")
    expect(/^Yours made [56] turns/.test(caption()), caption())
  })
}
