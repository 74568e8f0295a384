@import "stet/look";
@import "./styles/scenery.css";
@import "./styles/figures.css";
@import "./styles/duet.css";
@import "./styles/warm_up.css";

@palette { color: #c4453c; gray: warm }

:root {
  color-scheme: light;
  --font-sans: "Iowan Old Style", "Palatino Linotype", Palatino, Georgia, serif;
  --font-heading: var(--font-sans);
  --font-size: 17px;
  --radius: 4px;
  --ink: #2c2a48;
  --card-paper: #fffaf0;
  --yours: #d2493f;
  --his: #1f7f80;
  --gold: #f2b84b;
}

main {
  position: fixed;
  inset: 0;
  color: var(--ink);
  outline: none;
}

/* The tooth of the paper lies over everything. */
main::after {
  content: "";
  position: absolute;
  inset: 0;
  background: url(./styles/grain.svg);
  pointer-events: none;
  will-change: transform;
}

.playfield {
  display: grid;
  grid-template: minmax(0, 1fr) auto / minmax(0, 1fr);
  height: 100%;
  touch-action: pinch-zoom;
  user-select: none;
  -webkit-user-select: none;
  -webkit-tap-highlight-color: transparent;
}

.playfield > footer {
  position: relative;
  display: grid;
  place-items: center;
  min-height: 5rem;
  padding: 0.6rem 1rem;
  background: var(--card-paper);
  box-shadow: 0 -2px 6px #2c2a4833;
}

.caption {
  margin: 0;
  font-size: clamp(1.1rem, 2.4vw, 1.45rem);
  font-style: italic;
  line-height: 1.3;
  text-align: center;
  text-wrap: balance;
}

.title {
  position: absolute;
  top: 7%;
  left: 50%;
  width: min(33rem, 100% - 2rem);
  padding: 1.6rem 1.8rem 1.8rem;
  translate: -50%;
  rotate: -1.2deg;
  background: var(--card-paper);
  box-shadow: 0 4px 0 #2c2a4826, 0 10px 28px #2c2a4826;
  text-align: center;
}

.title kbd { color: inherit; font: inherit }

.title h1 {
  margin: 0;
  font-size: clamp(1.9rem, 7vw, 3rem);
  line-height: 1.1;
}

.title p {
  margin: 0.8rem 0 1.2rem;
  font-size: 1.15rem;
  line-height: 1.5;
  text-wrap: balance;
}

.invitation { --gap: 0.6rem 1.6rem; justify-content: center }
.invitation .row { --gap: 0.5rem; justify-content: center; align-items: start }
.invitation h1 { font-size: 1.8rem }

:is(.title, .invitation) button {
  min-height: 2.8rem;
  padding-inline: min(1.6rem, 4vw);
  font-size: 1.2rem;
}

.pause {
  position: absolute;
  top: 0.8rem;
  right: 0.8rem;
  width: 2.6rem;
  height: 2.6rem;
  border: 0;
  background: var(--card-paper);
  box-shadow: 0 3px 0 #2c2a4833;
}

.roll-again { display: grid; text-align: center; user-select: none; -webkit-user-select: none }
.roll-again small { color: inherit; font-size: 0.75rem; font-style: italic; line-height: 1.4 }

/* Between balls it's by the pause button, away from a thumb that has been tapping the beat. */
main > .roll-again {
  position: absolute;
  top: 0.8rem;
  right: 3.9rem;
  padding: 0.2rem 0.3rem 0.1rem;
  border-radius: var(--radius);
  background: var(--card-paper);
  box-shadow: 0 3px 0 #2c2a4833;
}

.snow-choice { display: flex; flex-flow: row nowrap; justify-content: center; gap: 0.3rem; margin: 0; padding: 0; border: 0 }
.snow-choice legend { width: 100%; margin: 0 0 0.15rem; padding: 0; font-size: 0.95rem; font-weight: normal; text-align: center }
.snow-choice label { display: flex; align-items: center; gap: 0.35rem; margin: 0; padding: 0.25rem 0.45rem; border-radius: var(--radius); font-size: 1rem; line-height: 1.15; text-align: start }
.snow-choice label:has(:checked) { background: #f2b84b40 }
.snow-choice small { display: block; font-style: italic }
.title .row { justify-content: center }
.title .snow-choice { margin-bottom: 1rem }

.snow-name {
  position: absolute;
  top: 0.8rem;
  left: 0.8rem;
  margin: 0;
  padding: 0.3rem 0.7rem;
  rotate: -1.2deg;
  background: var(--card-paper);
  box-shadow: 0 3px 0 #2c2a4833;
  font-style: italic;
}

.settings { max-width: min(24rem, 100% - 2rem); background: var(--card-paper); color: var(--ink) }
.settings h2 { font-size: 1.6rem }
.settings label { font-size: 1.05rem }

/* The shield covers the window. A dialog that rose into place would confine it meanwhile. */
.shield { position: fixed; inset: 0; user-select: none; -webkit-user-select: none; touch-action: pinch-zoom }
.settings { animation-name: appear }
.settings > * { margin: 0 }
.carry-on { position: relative; z-index: 1 }
:has(~ .shield) :is(label, legend, .roll-again small, button:not(.carry-on)) { opacity: 0.4 }

.toasts { --toasts-inset: 4rem 1rem auto auto }

/* One line leaves more of the window to the snowmen. */
@media (min-width: 640px) {
  footer .snow-choice legend { float: left; align-self: center; width: auto; margin: 0 0.4rem 0 0 }
  footer .snow-choice small { display: inline }
}

@media (max-height: 480px) {
  .playfield > footer { min-height: 2.8rem; padding-block: 0.3rem }
  .title { width: min(24rem, 100% - 2rem); padding: 0.8rem 1rem 1rem }
  .title h1 { font-size: 1.8rem }
  .title p { margin-block: 0.4rem 0.7rem; font-size: 1rem }
}
