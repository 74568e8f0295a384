/* The pause button, and the cross that takes its place in a warm-up. */
.corner {
  position: absolute;
  top: 0.8rem;
  right: 0.8rem;
  width: 2.6rem;
  height: 2.6rem;
  border: 0;
  background: var(--card-paper);
  box-shadow: 0 3px 0 #2c2a4833;
}

.roll-again { display: grid; text-align: center; user-select: none; -webkit-user-select: none }
.roll-again small { color: inherit; font-size: 0.75rem; font-style: italic; line-height: 1.4 }

/* Between balls it's by the pause button, away from a thumb that has been tapping the beat. */
main > .roll-again {
  position: absolute;
  top: 0.8rem;
  right: 3.9rem;
  padding: 0.2rem 0.3rem 0.1rem;
  border-radius: var(--radius);
  background: var(--card-paper);
  box-shadow: 0 3px 0 #2c2a4833;
}

.snow-choice { display: flex; flex-flow: row nowrap; justify-content: center; gap: 0.3rem; margin: 0; padding: 0; border: 0 }
.snow-choice legend { width: 100%; margin: 0 0 0.15rem; padding: 0; font-size: 0.95rem; font-weight: normal; text-align: center }
.snow-choice label { display: flex; align-items: center; gap: 0.35rem; margin: 0; padding: 0.25rem 0.45rem; border-radius: var(--radius); font-size: 1rem; line-height: 1.15; text-align: start }
.snow-choice label:has(:checked) { background: #f2b84b40 }
.snow-choice small { display: block; font-style: italic }

/* One line leaves more of the window to the snowmen. */
@media (min-width: 640px) {
  footer .snow-choice legend { float: left; align-self: center; width: auto; margin: 0 0.4rem 0 0 }
  footer .snow-choice small { display: inline }
}
