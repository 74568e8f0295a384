@import "stet/look";
@import "./styles/scenery.css";
@import "./styles/figures.css";
@import "./styles/duet.css";
@import "./styles/warm_up.css";
@import "./styles/frame.css";
@import "./styles/controls.css";
@import "./styles/cards.css";
@import "./styles/shield.css";

@palette { color: #c4453c; gray: warm }

:root {
  color-scheme: light;
  --font-sans: "Iowan Old Style", "Palatino Linotype", Palatino, Georgia, serif;
  --font-heading: var(--font-sans);
  --font-size: 17px;
  --radius: 4px;
  --ink: #2c2a48;
  --card-paper: #fffaf0;
  --yours: #d2493f;
  --his: #1f7f80;
  --gold: #f2b84b;
}

/* The dialogs fade in by this, and so do the scarves and snores of the lullaby. */
@keyframes appear {
  from { opacity: 0 }
}
