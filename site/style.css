@import "stet/look";

@palette { color: #5b8fd9; buttons: ink }

:root {
  --night: #080d1a;
  --soft: #a9b6cf;
  --line: rgb(170 195 240 / 0.18);
  --gold: #f1cf8b;
  --alarm: #ff9b94;
  --font-heading: "Iowan Old Style", "Palatino Linotype", Palatino, Georgia, serif;
  --radius: 12px;
  --masthead: 3.75rem;
  --main-height: 3.4rem;
  --least-flask: min(18rem, 100dvh - 1rem);
}

html, body { background: var(--night); }

.page {
  min-height: 100dvh;
  background: radial-gradient(70rem 45rem at 38% 24rem, #14203c, var(--night) 75%) no-repeat;
  outline: none;
}

/* The flask is as large as the window allows, with the panel beside it. */
.bench {
  display: grid;
  grid-template-columns: minmax(0, max(100dvh - var(--masthead) - 1rem, var(--least-flask))) 21.5rem;
  align-items: center;
  justify-content: center;
  gap: clamp(1rem, 4vw, 4rem);
  padding: 0 1.5rem 1rem;
}

.eyebrow {
  margin: 0;
  color: var(--gold);
  font: 500 0.72rem/1.5 var(--font-sans);
  letter-spacing: 0.14em;
  text-transform: uppercase;
}

/* Stet's own notices are outside the page, and light, so their buttons are left alone. */
:where(.page) button:not(.primary, .ghost, .plain) { background-color: #1d2b4b; }
:where(.page) button:not(.primary, .ghost, .plain):hover, button.ghost:hover { background-color: #27385f; }
button.ghost[aria-pressed="true"] { background-color: #1d2b4b; }
.primary.main { height: var(--main-height); font-size: 1.1rem; }

dialog { border: 1px solid var(--line); background: #0e1730; }
dialog .close { position: absolute; top: 0.75rem; right: 0.75rem; }

/* The layout is for a laptop, and changes on these screens. Each @media rule that's about a screen's
   shape, here or in src/, begins with the name of the one that it's for.

   Upright             taller than it's wide, or up to 34rem wide
   Narrow              up to 42rem wide
   Small laptop        up to 44rem high, where the panel has to be tighter
   Short window        up to 40rem high, where the panel can still be taller than the flask
   Short phone         up to 36rem high and 34rem wide
   Phone on its side   up to 32rem high

   A rule for one height holds at all the lower ones too. */

/* Upright: the panel goes above and below the flask. */
@media (max-aspect-ratio: 1/1), (max-width: 34rem) {
  :root { --masthead: 3.25rem; --main-height: 3.1rem; }
  .bench { grid-template-columns: minmax(0, max(100dvh - 22.5rem, var(--least-flask))); gap: 0.5rem; padding: 0 0.75rem 1rem; }
  .page { background-position: center top; }
}

/* Phone on its side: the masthead and the main button are lower, and the game starts at the top. */
@media (max-height: 32rem) and (min-aspect-ratio: 1/1) {
  :root { --masthead: 2.75rem; --main-height: 2.75rem; }
  .bench { align-items: start; }
}
