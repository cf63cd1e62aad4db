.welcome { display: grid; gap: 1rem; }
.gems { display: flex; gap: 0.4rem; }
.gems :global(svg) { width: 2.25rem; height: 2.25rem; }

h2 { margin: 0; font: 400 2.7rem/1.08 var(--font-heading); }
p { margin: 0; color: var(--soft); font-size: 1.05rem; }
.unknown { color: var(--alarm); }
button { margin-top: 0.6rem; }
small { color: var(--soft); text-align: center; }

/* Upright, or phone on its side: the words shrink, and the row of gems goes. */
@media (max-aspect-ratio: 1/1), (max-width: 34rem), (max-height: 32rem) {
  .welcome { gap: 0.6rem; padding: 0 0.5rem; text-align: center; }
  .gems { display: none; }
  h2 { font-size: 1.8rem; }
  p { font-size: 0.95rem; }
}

/* Short phone: this lets Play fit under the flask. */
@media (max-height: 36rem) and (max-width: 34rem) {
  .welcome { gap: 0.4rem; }
  button { margin-top: 0; }
}
