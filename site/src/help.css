.help { width: 38rem; }
h2 { margin: 0; font: 400 1.8rem/1.2 var(--font-heading); }
ol { display: grid; gap: 0.5rem; margin: 1rem 0 1.25rem; padding-left: 1.25rem; }
li { margin: 0; }

.reference {
  display: grid;
  grid-template-columns: repeat(auto-fit, minmax(14rem, 1fr));
  gap: 1rem 2rem;
  padding-top: 1.25rem;
  border-top: 1px solid var(--line);
}

ul { display: grid; gap: 0.5rem; margin: 0; padding: 0; list-style: none; }
ul li { display: flex; align-items: center; gap: 0.75rem; line-height: 1.25; }
ul :global(svg) { width: 2.25rem; height: 2.25rem; }
small { display: block; color: var(--soft); }

/* A phone has no keys to press. */
@media (hover: none) {
  .reference :global(dl) { display: none; }
}
