// Checks the timing and the level of what comes out.

async function setVolume(percent) {
  pressKey("Escape")
  await wait(200)
  find("[type=range]").value = percent
  send(find("[type=range]"), new Event("input", { bubbles: true }))
  await wait(2000)
}

checkInEachSnow("each pat and crunch comes out within 5 ms of its time", async () => {
  const first = await start()
  await waitUntil(first + crunches[3] + 116)
  expectOnsets(first, [pat, 2 * pat, 3 * pat, ...crunches])
})

check("the volume scales all that comes out, and 0 is silent", async () => {
  const first = await start()
  const usual = loudness(first - 100, first + 200)
  for (const [percent, expected] of [[45, 0.25], [0, 0]]) {
    await setVolume(percent)
    click("Start over")
    await wait(300)
    const share = loudness(now - 300, now) / usual
    expect(Math.abs(share - expected) < 0.001, `${percent}% gave ${share} of the usual sound`)
  }
})

checkInEachSnow("each sound has its own level, so the swish stays under the crunch", async () => {
  const crunch = (await start()) + crunches[0]
  await waitUntil(crunch + 100)
  const rise = loudness(crunch, crunch + 50) / loudness(crunch - 70, crunch - 20)
  expect(rise > 5, `the crunch was ${rise} times as loud`)
})
