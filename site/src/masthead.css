.masthead {
  display: flex;
  align-items: center;
  justify-content: space-between;
  gap: 0.5rem;
  max-width: 84rem;
  height: var(--masthead);
  margin: 0 auto;
  padding: 0 1.5rem;
}

h1 { margin: 0; font-size: 1.3rem; font-weight: 400; white-space: nowrap; }
h1 a { color: inherit; text-decoration: none; }

nav { display: flex; gap: 0.15rem; }
nav button { color: var(--soft); font-weight: 400; }

/* Narrow: the buttons show only their icons, and keep their words for screen readers. */
@media (max-width: 42rem) {
  .masthead { padding: 0 0.4rem 0 0.75rem; }
  h1 { font-size: 1.05rem; }
  nav { gap: 0; }
  nav button { width: clamp(2rem, 10.5vw, 2.6rem); min-width: 0; padding: 0; }
  nav span { position: absolute; width: 1px; overflow: hidden; clip-path: inset(50%); }
}
