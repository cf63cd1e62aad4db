#drop { margin-right: var(--take-back-room); touch-action: manipulation; user-select: none; }
#drop.armed { touch-action: none; }
#drop :global(svg) { width: 2rem; height: 2rem; padding: 0.2rem; border-radius: 50%; background: var(--night); }

.controls { display: grid; grid-auto-columns: 1fr; grid-auto-flow: column; gap: 0.25rem; }

.controls button, #take-back {
  flex-direction: column;
  gap: 0.3rem;
  height: auto;
  padding: 0.55rem 0;
  color: var(--soft);
  font-size: 0.8rem;
  font-weight: 400;
}

.controls button[aria-pressed="true"] { color: var(--gold); }

#take-back {
  position: absolute;
  top: 0;
  right: 0;
  width: calc(var(--take-back-room) - 0.5rem);
  height: var(--main-height);
  padding: 0;
  touch-action: manipulation;
}
