// Checks stray taps, on an unasked pause and on the lullaby's controls.

for (const [way, spring] of [
  ["leaving the window", leaveWindow],
  ["the device's stop", () => speaker.become("interrupted")],
]) {
  check(`the pause after ${way} is dimmed, and ignores a tap that's handed over late`, async () => {
    await start()
    await spring()
    await wait(300)
    const wet = "dialog label:has([value=wet])"
    expect(opacity(find(wet)) < 0.5 && opacity(button("Carry on")) === 1, "it didn't look inactive")
    const tapped = now + 500
    await holdUpUntil(now + 3000)
    await wait(32)
    tap(middleOf(find(wet)), tapped)
    await wait(2100)
    expect(localStorage.length === 0 && opacity(find(wet)) === 1, "it took the tap, or stayed dim")
    tap(middleOf(find(wet)))
    await wait(100)
    expect(find("dialog [value=wet]").checked, "it went on ignoring taps")
  })
}

// CSS goes by the real clock, so this sets the lullaby's controls to where they'd be.
function unfoldTo(time) {
  for (const animation of find(".duet").getAnimations()) {
    animation.pause()
    animation.currentTime = time
  }
}

for (const [width, height] of [[390, 800], [360, 640], [844, 390]]) {
  check(`more taps where Hear them sing was leave them singing, at ${width} by ${height}`, async () => {
    const [spot, began] = [middleOf(button("Hear them sing")), now]
    tap(spot)
    for (let time = 100; time <= 1900; time += 100) {
      await waitUntil(began + time)
      unfoldTo(time)
      tap(spot)
      await settle()
      expect(location.search === snowmen, `a tap at ${time} ms left ${location.search}`)
      expect(localStorage.length === 0, `a tap at ${time} ms changed the snow`)
      expect(button("Together").ariaPressed === "true", `a tap at ${time} ms silenced a half`)
    }

    await waitUntil(began + 3000)
    unfoldTo(3000)
    tap(middleOf(button("Roll it again")))
    await wait(100)
    expect(location.search === "?unfinished=32-28-24-20", `the address was ${location.search}`)
  }, snowmen, { width, height })
}

check("the lullaby's controls are at rest within two seconds", async () => {
  click("Hear them sing")
  await settle()
  const places = () => JSON.stringify([...find("footer").querySelectorAll("button")].map(middleOf))
  unfoldTo(1800)
  const early = places()
  unfoldTo(60_000)
  expect(places() === early, "they were still moving")
}, snowmen)
