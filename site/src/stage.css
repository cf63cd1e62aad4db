.stage { position: relative; display: grid; justify-items: center; scroll-margin-top: 0.5rem; }

canvas {
  width: 100%;
  aspect-ratio: 1;
  user-select: none;
  -webkit-tap-highlight-color: transparent;
}

/* While there are seeds to drop, a touch is a press and not the start of a scroll. */
canvas.armed { cursor: pointer; touch-action: none; }

.banner {
  position: absolute;
  top: 0.5%;
  margin: 0;
  padding: 0.3rem 1.1rem;
  border: 1px solid var(--line);
  border-radius: 2rem;
  background: var(--night);
  font-family: var(--font-heading);
  font-size: 1.1rem;
  pointer-events: none;
}
