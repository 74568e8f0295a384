// Checks the lullaby and its link.

check("your half comes from the left, and his from the right", async () => {
  await start()
  for (const [label, near, far] of [["Your half", 0, 1], ["His half", 1, 0]]) {
    click(label)
    await wait(4000)
    const balance = loudness(now - 2000, now, near) / loudness(now - 2000, now, far)
    expect(balance > 1.15, `${label} was ${balance} times as loud on its own side`)
  }
}, snowmen)

function strengthAt(hertz, part) {
  const angle = (2 * Math.PI * hertz) / (1000 * samplesPerMs)
  const along = wave => part.reduce((sum, x, i) => sum + x * wave(angle * i), 0)
  return Math.hypot(along(Math.cos), along(Math.sin))
}

check("the tune opens on F sharp, though the device has its own sample rate", async () => {
  const first = await start()
  const opening = samples(first, first + 250)
  for (const astray of [349.23, 392]) {
    expect(strengthAt(369.99, opening) > 5 * strengthAt(astray, opening), `${astray} Hz is strong`)
  }
}, snowmen)

check("the lullaby goes on when you leave the window", async () => {
  await start()
  await leaveWindow()
  expect(!isPaused(), "it paused")
}, snowmen)

check("if the browser refuses to copy the link, the page says where it is", async () => {
  navigator.clipboard.writeText = navigator.clipboard.write =
    () => Promise.reject(new DOMException("Write permission denied", "NotAllowedError"))
  const first = await start()
  const singing = loudness(first, now)
  await wait(2000)
  click("Copy link")
  await wait(1000)
  const notice = find(".toasts").textContent
  expect(notice.includes("That didn’t copy, but the link is in the address bar."), notice)
  expect(!isPaused() && loudness(now - 500, now) > singing / 2, "the lullaby stopped")
  expect(location.search === snowmen, `the address was ${location.search}`)
}, snowmen)
