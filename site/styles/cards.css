.title {
  position: absolute;
  top: 7%;
  left: 50%;
  width: min(33rem, 100% - 2rem);
  padding: 1.6rem 1.8rem 1.8rem;
  translate: -50%;
  rotate: -1.2deg;
  background: var(--card-paper);
  box-shadow: 0 4px 0 #2c2a4826, 0 10px 28px #2c2a4826;
  text-align: center;
}

.title kbd { color: inherit; font: inherit }

.title h1 {
  margin: 0;
  font-size: clamp(1.9rem, 7vw, 3rem);
  line-height: 1.1;
}

.title p {
  margin: 0.8rem 0 1.2rem;
  font-size: 1.15rem;
  line-height: 1.5;
  text-wrap: balance;
}

.title .row { justify-content: center }
.title .snow-choice { margin-bottom: 1rem }

.invitation { --gap: 0.6rem 1.6rem; justify-content: center }
.invitation .row { --gap: 0.5rem; justify-content: center; align-items: start }
.invitation h1 { font-size: 1.8rem }

:is(.title, .invitation) button {
  min-height: 2.8rem;
  padding-inline: min(1.6rem, 4vw);
  font-size: 1.2rem;
}

/* The pause, and a warm-up's answer. A dialog that rose into place would confine its shield meanwhile. */
.settings { max-width: min(24rem, 100% - 2rem); background: var(--card-paper); color: var(--ink); animation-name: appear }
.settings > * { margin: 0 }
.settings h2 { font-size: 1.6rem }
.settings label { font-size: 1.05rem }

@media (max-height: 480px) {
  .title { width: min(24rem, 100% - 2rem); padding: 0.8rem 1rem 1rem }
  .title h1 { font-size: 1.8rem }
  .title p { margin-block: 0.4rem 0.7rem; font-size: 1rem }
}
