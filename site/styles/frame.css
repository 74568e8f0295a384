main {
  position: fixed;
  inset: 0;
  color: var(--ink);
  outline: none;
}

/* The tooth of the paper lies over everything. */
main::after {
  content: "";
  position: absolute;
  inset: 0;
  background: url(./grain.svg);
  pointer-events: none;
  will-change: transform;
}

.playfield {
  display: grid;
  grid-template: minmax(0, 1fr) auto / minmax(0, 1fr);
  height: 100%;
  touch-action: pinch-zoom;
  user-select: none;
  -webkit-user-select: none;
  -webkit-tap-highlight-color: transparent;
}

.playfield > footer {
  position: relative;
  display: grid;
  place-items: center;
  min-height: 5rem;
  padding: 0.6rem 1rem;
  background: var(--card-paper);
  box-shadow: 0 -2px 6px #2c2a4833;
}

.caption {
  margin: 0;
  font-size: clamp(1.1rem, 2.4vw, 1.45rem);
  font-style: italic;
  line-height: 1.3;
  text-align: center;
  text-wrap: balance;
}

.snow-name {
  position: absolute;
  top: 0.8rem;
  left: 0.8rem;
  margin: 0;
  padding: 0.3rem 0.7rem;
  rotate: -1.2deg;
  background: var(--card-paper);
  box-shadow: 0 3px 0 #2c2a4833;
  font-style: italic;
}

.toasts { --toasts-inset: 4rem 1rem auto auto }

@media (max-height: 480px) {
  .playfield > footer { min-height: 2.8rem; padding-block: 0.3rem }
}
