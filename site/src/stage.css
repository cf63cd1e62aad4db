.stage {
  position: relative;
  display: grid;
  justify-items: center;
  -webkit-tap-highlight-color: transparent;
}

canvas {
  width: 100%;
  aspect-ratio: 1;
  touch-action: manipulation;
  user-select: none;
}

canvas.pressable { cursor: pointer; }

/* While a press would drop a seed, a touch is a press and not the start of a scroll. */
canvas.armed { touch-action: none; }

/* The liquid begins just over 5% of the way down. On a small flask, a badge shrinks to fit between
   there and the top of the half-rem gap above the canvas. */
.banner {
  position: absolute;
  bottom: 95%;
  display: grid;
  align-content: center;
  height: min(2.4rem, 5% + 0.45rem);
  margin: 0;
  padding: 0 1em;
  border: 1px solid var(--line);
  border-radius: 2rem;
  background: var(--night);
  font-family: var(--font-heading);
  font-size: clamp(0.85rem, 3.8vmin, 1.1rem);
  line-height: 1;
  pointer-events: none;
}

/* Short window: a flask that was centered on the panel would be cut off at the bottom. */
@media (max-height: 40rem) {
  .stage { align-self: start; }
}
