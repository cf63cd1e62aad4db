.cabinet { max-width: 72rem; margin: 0 auto; padding: 1rem 1.5rem 5rem; }

header {
  display: flex;
  align-items: baseline;
  justify-content: space-between;
  margin: 2.5rem 0 1.25rem;
  padding-bottom: 0.5rem;
  border-bottom: 1px solid var(--line);
}

h2 { margin: 0; font: 400 1.6rem/1.2 var(--font-heading); }
p { margin: 0; color: var(--soft); }

ul {
  display: grid;
  grid-template-columns: repeat(auto-fill, minmax(9.5rem, 1fr));
  gap: 1.5rem 1rem;
  margin: 0;
  padding: 0;
  list-style: none;
}

li { position: relative; margin: 0; }

.tile {
  display: grid;
  grid-template-columns: 100%;
  gap: 0;
  width: 100%;
  padding: 0.25rem;
  text-align: center;
}

.tile > :first-child { transition: scale 0.2s; }
.tile:hover > :first-child { scale: 1.04; }
.tile :global(canvas) { display: block; width: 100%; height: auto; }

.unplayed {
  display: grid;
  place-content: center;
  width: 93%;
  aspect-ratio: 1;
  margin: 3.5%;
  border: 4px solid #263754;
  border-radius: 50%;
  background: radial-gradient(#16304d, #0a1428 70%);
  color: #7f97bd;
  font: 400 2.4rem var(--font-heading);
}

.title { margin-top: 0.25rem; font: 400 1.1rem/1.4 var(--font-heading); }
small { color: var(--soft); font-size: 0.75rem; }
.flawless small { color: var(--gold); }

.look { position: absolute; top: -0.25rem; right: -0.25rem; color: var(--soft); }
