/* A shield covers the window, or in the lullaby just the footer, and dims what it covers. */
.shield { position: fixed; inset: 0; user-select: none; -webkit-user-select: none; touch-action: pinch-zoom }
.duet .shield { position: absolute }
:has(~ .shield) :is(label, legend, .roll-again small, button:not(.carry-on)) { opacity: 0.4 }

/* Carry on stays above it. */
.carry-on { position: relative; z-index: 1 }
