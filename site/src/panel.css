.panel { display: grid; gap: 1.5rem; align-content: center; }

h2 { margin: 0.15rem 0 0.4rem; font: 400 2.4rem/1.1 var(--font-heading); }
.advice { margin: 0; color: var(--soft); font-size: 1rem; }

.standing { display: grid; gap: inherit; }

.seeds ol { display: flex; gap: 0.35rem; margin: 0.5rem 0 0; padding: 0; list-style: none; }

.seeds li {
  position: relative;
  flex: 0 1 3.25rem;
  aspect-ratio: 1;
  margin: 0;
  padding: 0.3rem;
  border: 1px solid var(--line);
  border-radius: 0.7rem;
  transition: border-color 0.3s, background-color 0.3s;
}

.seeds button {
  position: absolute;
  inset: 0;
  width: 100%;
  height: 100%;
  min-height: 0;
  border-radius: inherit;
  touch-action: manipulation;
}

.seeds :global(svg), .pips :global(svg) { display: block; width: 100%; height: 100%; }
.seeds .seed-next { border-color: var(--gold); background: rgb(255 255 255 / 0.08); }
.seeds .seed-dropped, .seeds .seed-wasted { border-color: transparent; }
.seed-dropped :global(svg) { opacity: 0.35; }
.seeds li:has(button:hover) { border-color: var(--soft); }

.flecks p { margin: 0; color: var(--soft); }
.flecks b { color: var(--foreground); font: 400 2rem/1.2 var(--font-heading); }
.lost { color: var(--alarm); }

.pips { display: flex; margin-top: 0.35rem; }
.pips span { position: relative; flex: 0 1 1.7rem; min-width: 0; height: 1.7rem; }
.seeds :global(svg), .pips :global(svg) { transition: opacity 0.3s, scale 0.3s; }
.fleck-afloat :global(svg) { opacity: 0.5; scale: 0.7; }
.fleck-lost :global(svg), .seed-wasted :global(svg) { opacity: 0.3; }

.fleck-lost::after, .seed-wasted::after {
  content: "×";
  position: absolute;
  inset: 0;
  display: grid;
  place-content: center;
  color: var(--alarm);
  font-size: 1.4rem;
  pointer-events: none;
}

/* This has room for the longest verdict, so that nothing moves when one appears. The last of that
   room is the space above the cabinet's heading. */
.actions {
  --take-back-room: 5rem;
  position: relative;
  display: grid;
  gap: 0.6rem;
  align-content: start;
  min-height: 18.25rem;
  margin-bottom: -4rem;
}

/* Small laptop: the panel closes up, to fit beside the flask. */
@media (max-height: 44rem) {
  .panel { gap: 0.9rem; }
  h2 { font-size: 1.9rem; }
}

/* Upright, or phone on its side: the seeds and the score share a row. */
@media (max-aspect-ratio: 1/1), (max-width: 34rem), (max-height: 32rem) {
  .panel { gap: 0.5rem; }
  h2 { margin: 0; font-size: 1.6rem; }
  .advice { font-size: 0.88rem; line-height: 1.35; }
  .standing { grid-template-columns: 1fr auto; align-items: center; gap: 0.5rem; min-height: 2.6rem; }
  .standing h3, .pips { display: none; }
  .seeds ol { gap: 0.15rem; margin: 0; }
  .seeds li { flex-basis: 2.6rem; padding: 0.15rem; border-radius: 0.5rem; }
  .flecks p { min-width: 7rem; font-size: 0.85rem; line-height: 1.1; text-align: right; }
  .flecks b { font-size: 1.4rem; }
  .actions { gap: 0.5rem; }
}

/* Upright: the title goes above the flask, and the verdict needs more lines below it. */
@media (max-aspect-ratio: 1/1), (max-width: 34rem) {
  .panel { display: contents; }
  hgroup { order: -1; text-align: center; }
  .actions { min-height: 20.75rem; }
}
