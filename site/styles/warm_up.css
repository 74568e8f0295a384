.warm-up { display: grid; justify-items: center; gap: 0.2rem; width: min(100%, 30rem) }
.warm-up svg { width: 100%; max-height: 14vh; overflow: visible }
.warm-up p { margin: 0 }
.knocks-left { font-variant-numeric: lining-nums }

.to-hear { --paint: var(--his) }
.to-press { --paint: #b07d52 }
.to-hear, .to-press { fill: var(--paint); stroke: var(--paint); stroke-width: 1.5 }
.knocked { fill: none }

.press { fill: var(--yours); transform-box: fill-box; transform-origin: center; animation: land 0.35s ease-out }

@keyframes land {
  from { scale: 3 }
}

.offer { display: flex; gap: 2rem; margin: 0 }
.offer dd { margin: 0; font-size: 1.6rem; font-weight: bold; font-variant-numeric: lining-nums }

.scatter { width: 100% }
.scatter rect { fill: var(--gold); opacity: 0.25 }
.scatter path { fill: none; stroke: var(--ink) }
.scatter circle { fill: var(--yours) }
.scatter text { fill: var(--ink); font-size: 15px; font-style: italic }

@media (max-height: 480px) {
  .answer .stack { --gap: 0.4rem }
  .scatter { max-height: 22vh }
}
