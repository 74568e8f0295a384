# Reviews

## 2027-01-08, of c6a48ba

I played the built page in real time in headless Chromium, with its real audio clock and with keys, clicks and touches sent through DevTools. I read the times of the sounds that it sent. I didn't listen, or use a real phone.

I tried a whole perfect game served from a subfolder; rolling a first ball, a later one and the heads again; Back, Forward, and leaving the site and returning; fifteen odd or broken addresses and three broken saved settings; warm-ups, with a held Enter and double taps on the answer; headphone delays of 200 and 400 ms; suspending the sound in mid-roll; a processor slowed four and six times; and windows from 320 by 568 to 1920 by 1080. No proved rule failed.

### Bug

**1. A tap as the lullaby begins can take both heads off, with no way back.**

- **Input:** on a touch screen of 390 by 800, open `?snowman=32-28-24-20-16`. Tap the middle of **Hear them sing**, and tap the same spot one second later, as someone might who hasn't heard anything yet.
- **Right answer:** the snowmen go on singing, and the address stays. The player never aimed at Roll it again, which at rest is some 75 px higher. TICKET.md says that a tap anywhere else does what it did before, and README.md that no snowman is lost.
- **What it did:** Roll it again, only half visible, was sliding past that spot and took the tap. Both heads came off, and the address became `?unfinished=32-28-24-20`. No history entry was added, so Back has no finished snowman to return to.
- **It also costs a head that you've just rolled.** Open `?unfinished=32-28-24-20`, carry on, and hit all sixteen crunches by tapping at (195, 768). Tap there once more, 0.9 to 1.1 s after "It was a duet all along" appears. The perfect head was gone in three tries of three, and no link to it had been copied.
- **Other windows,** by the time between the two presses on Hear them sing: 1 s at 360 by 640; 0.5 and 0.6 s at 844 by 390, with the button under 20% visible; and 0.8 s there with a mouse. A true double tap, within 0.4 s, did no harm, and nor did any second click that I tried at 1280 by 720 or 1920 by 1080.

### For the owner to decide

1. **Should a later ball be rolled again in the snow that a warm-up has just found?** TICKET.md says so, but the earlier ticket says that a snowman has one snow, and the program keeps to that, as README.md says. At `?unfinished=32-5` in Packed, I warmed up, accepted 200 ms and Wet, and pressed R. The pats were 700 ms apart, which is Packed, and not 800. So a player who needs a gentler snow for a later ball still has to start over.
2. **Should Roll it again have an undo, or stay out from under a resting thumb?** At 390 by 800, I rolled a perfect fourth ball by tapping at (315, 760), in the footer. Once the game said "Press when you’re ready", the button was at that spot. The same tap took the ball off, and `?unfinished=32-28-24-20` became `?unfinished=32-28-24`. The title card invites playing with your eyes shut, and such a player can't see the button come.
3. **Should the bound on late help cover more than 200 ms of delay?** The headphone setting counts toward that limit, and goes up to 400. With 400 and no presses, the first knock was on turn 4 and not 3, and the ball landed with 6 turns and not 5. That's still only one turn late, but nothing promises it.

With the processor slowed six times, a head's roll stalled once and was counted in again. One crunch was sent 6 ms late, one knock 25 ms late, and hums up to 137 ms late. At four times, no crunch or knock was late. I don't count that as a bug.
