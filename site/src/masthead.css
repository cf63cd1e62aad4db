.masthead {
  display: flex;
  align-items: center;
  justify-content: space-between;
  gap: 0.5rem;
  max-width: 84rem;
  height: var(--masthead);
  margin: 0 auto;
  padding: 0 1.5rem;
}

h1 { margin: 0; font-size: 1.3rem; font-weight: 400; white-space: nowrap; }
h1 a { color: inherit; text-decoration: none; }

nav { display: flex; gap: 0.15rem; }
nav button { color: var(--soft); font-weight: 400; }
