# Reviews

## 2027-01-08, of c6a48ba

I played the built page in real time in headless Chromium, with its real audio clock and with keys, clicks and touches sent through DevTools. I read the times of the sounds that it sent. I didn't listen, or use a real phone.

I tried a whole perfect game served from a subfolder; rolling a first ball, a later one and the heads again; Back, Forward, and leaving the site and returning; fifteen odd or broken addresses and three broken saved settings; warm-ups, with a held Enter and double taps on the answer; headphone delays of 200 and 400 ms; suspending the sound in mid-roll; a processor slowed four and six times; and windows from 320 by 568 to 1920 by 1080. No proved rule failed.

### Bug

**1. A tap as the lullaby begins can take both heads off, with no way back.**

- **Input:** on a touch screen of 390 by 800, open `?snowman=32-28-24-20-16`. Tap the middle of **Hear them sing**, and tap the same spot one second later, as someone might who hasn't heard anything yet.
- **Right answer:** the snowmen go on singing, and the address stays. The player never aimed at Roll it again, which at rest is some 75 px higher. TICKET.md says that a tap anywhere else does what it did before, and README.md that no snowman is lost.
- **What it did:** Roll it again, only half visible, was sliding past that spot and took the tap. Both heads came off, and the address became `?unfinished=32-28-24-20`. No history entry was added, so Back has no finished snowman to return to.
- **It also costs a head that you've just rolled.** Open `?unfinished=32-28-24-20`, carry on, and hit all sixteen crunches by tapping at (195, 768). Tap there once more, 0.9 to 1.1 s after "It was a duet all along" appears. The perfect head was gone in three tries of three, and no link to it had been copied.
- **Other windows,** by the time between the two presses on Hear them sing: 1 s at 360 by 640; 0.5 and 0.6 s at 844 by 390, with the button under 20% visible; and 0.8 s there with a mouse. A true double tap, within 0.4 s, did no harm, and nor did any second click that I tried at 1280 by 720 or 1920 by 1080.

### For the owner to decide

1. **Should a later ball be rolled again in the snow that a warm-up has just found?** TICKET.md says so, but the earlier ticket says that a snowman has one snow, and the program keeps to that, as README.md says. At `?unfinished=32-5` in Packed, I warmed up, accepted 200 ms and Wet, and pressed R. The pats were 700 ms apart, which is Packed, and not 800. So a player who needs a gentler snow for a later ball still has to start over.
2. **Should Roll it again have an undo, or stay out from under a resting thumb?** At 390 by 800, I rolled a perfect fourth ball by tapping at (315, 760), in the footer. Once the game said "Press when you’re ready", the button was at that spot. The same tap took the ball off, and `?unfinished=32-28-24-20` became `?unfinished=32-28-24`. The title card invites playing with your eyes shut, and such a player can't see the button come.
3. **Should the bound on late help cover more than 200 ms of delay?** The headphone setting counts toward that limit, and goes up to 400. With 400 and no presses, the first knock was on turn 4 and not 3, and the ball landed with 6 turns and not 5. That's still only one turn late, but nothing promises it.

With the processor slowed six times, a head's roll stalled once and was counted in again. One crunch was sent 6 ms late, one knock 25 ms late, and hums up to 137 ms late. At four times, no crunch or knock was late. I don't count that as a bug.

## 2027-01-08, of 14e2cd1

This review looked where the one above didn't. I played the built page in real time in headless Chromium, with keys, clicks and touches sent through DevTools, and stopped the sound by suspending its AudioContext. I didn't listen, or use a real phone.

These did no harm:

- Fourteen minutes of random input, some 800 steps, mixed with hidden tabs, stalls, lost sound, Back and Forward. There was no error, and the address always matched the snowman.
- Two tabs at once, a setting changed while the page waited in the history, full or blocked storage, and a page frozen in mid-roll.
- Dark mode, forced colors, reduced motion and an Arabic locale.
- Six minutes of lullaby, with no late note and no growth in memory.
- The sound with its echo, which README.md leaves untested. At full volume, at 16 and 48 kHz, three lullabies and a head's roll with knocks peaked at 0.64 of the limit.

### Bugs

**1. When the sound is lost, your next tap on the beat can throw the ball away, or change a saved setting.**

- **Input:** on a touch screen of 390 by 800, start in Packed, and hit the first twenty crunches by tapping at (186, 580). Stop the sound 150 ms before the next crunch is due, and tap that spot on the beat, as before.
- **Right answer:** the ball is counted in again at its own pace, and no setting changes. The ticket in 6fde84c says "Losing the sound never costs me a fumble, and a ball that has turns to come is always counted in again afterwards", and README.md that the game stays paused until you carry on. The player didn't ask for this pause, and had no time to hold the tap back. The title card also invites playing with your eyes shut.
- **What it did:** the pause opened under the finger, and **Start over** took the tap. The ball was gone, and the pats were 700 ms apart, for a new one. Back can't bring back a ball that hadn't landed. That was so in three tries of three, one with the stop 180 ms after the twentieth crunch.
- **Near the middle of the screen it changes the headphone delay.** Tapping at (195, 367), with the stop after eight hits, saved a delay of 200 ms in place of 0. I carried on and pressed on every crunch, and the ball was lost at 13 or 14 turns, in two tries of two. The same play at (195, 700), outside the card, made all 32. A tap at (60, 292) saved a volume of 4 in place of 90.
- **With a mouse,** at 1280 by 720, it's enough to leave the pointer where it clicked Start rolling, at (578, 324). That saved a delay of 120 ms, which was still there when the page was next opened.

**2. Space doesn't carry on from a pause once you've changed a setting.** This one is small.

- **Input:** press Space, hit three crunches, and press Escape. Move the headphone delay, by the mouse or by Shift+Tab twice and an arrow. Press Space.
- **Right answer:** the ball is counted in again. README.md says "Space carries on from any pause".
- **What it did:** nothing, however often I pressed. It's the same after a click on Volume, on a snow, or on the card itself. Escape and Carry on still work.

### For the owner to decide

1. **Should Powder be winnable without slowing down?** SPEC.md says that the skill lies in slowing, and README.md that a player who won't slow down loses the ball, but the test only tries the pats' pace. At `?unfinished=32-28-24-20&snow=powder`, a press every 800 ms from the first crunch made a full head with no fumble. Every 810 ms made a full fourth ball. Drumming every 430 ms made a full first ball of 32 turns, from three of six starting moments. You accepted what README.md says of drumming in Powder, but it speaks only of gaps up to 200 ms.
2. **Should a press that's over 260 ms late be called late?** This is what a player gets whose headphones add that much, before any warm-up. In Packed, pressing 280 or 330 ms after every crunch scuffed each time, yet the page said "missed" and he said "Join in". At 400 ms it said "early", and he said "Slow down". The pause says to raise the delay "if you’re told you’re late", which these players never are.
3. **Should a ball go in the address as soon as it stops rolling?** I rolled a perfect head, paused at "Up it goes", and reloaded. The head was gone, as README.md allows. A phone may reload a hidden tab by itself.
4. **Should a short gap in the sound be forgiven?** In Wet, with a headphone delay of 200, I stopped the clock for 150 ms and for 250 ms without the device saying so. As README.md says, the game didn't pause. Each time, the next press in rhythm was judged early, so that loss of sound did cost a fumble.
5. **Should R work on a keyboard that isn't Latin?** With a Russian layout the key types "к", and does nothing.
6. **Should the title card scroll in a very short window?** At 568 by 270, and at 320 by 256, which is 400% zoom on a desk, its buttons are partly below the edge. At 667 by 331 they fit.
